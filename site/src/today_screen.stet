// The first screen, which tells visitors today's times and the next change.
import icons { Icon }
import time { Date }
import ../../share/calendar
import ../../share/clock
import ../../src/today { Change, Jumuah, Schedule, Slot, Upcoming }
import ../../src/visitors
import ./layout { Shell }

view TodayScreen() at "/" in Shell {
  live day = await Server.visitors.this_day()

  <title>"Today's prayer times"</title>
  <div class="hero">
    <hgroup>
      <h1>{calendar.long_day(@day.date)}</h1>
      <p>
        "It's {clock.text(@day.minute)} at the mosque"
        if @day.schedule?.sunrise is some(sunrise) { " · Sunrise {clock.text(sunrise)}" }
      </p>
    </hgroup>
    if @day.upcoming is some(upcoming) {
      <NextGathering upcoming={upcoming} today={@day.date}/>
    }
  </div>
  if @day.schedule is some(schedule) {
    <Gatherings
      schedule={schedule}
      upcoming={@day.upcoming}
      jumuah={@day.coming_jumuah}
      today={@day.date}
    />
  } else {
    <div class="empty">
      <p>"Today's times haven't been published yet. Please ask at the mosque."</p>
      if @day.coming is some(month) {
        <a href="/timetable/{month}">"See the timetable for {calendar.month_title(month)}"</a>
      }
    </div>
    if @day.coming_jumuah is not none {
      <div class="notes"><ComingJumuah jumuah={@day.coming_jumuah}/></div>
    }
  }
}

view ComingJumuah(jumuah: Jumuah?) {
  if jumuah is some(coming) {
    <div class="card coming-jumuah">
      <Icon name={icons.users}/>
      <div>
        <h2>"Jumu'ah"</h2>
        <p>"{calendar.long_day(coming.date)} at "<strong>{clock.text(coming.time)}</strong></p>
      </div>
    </div>
  }
}

view NextGathering(upcoming: Upcoming, today: Date) {
  <p class="upcoming">
    <span>
      if upcoming.date > today { "Next gathering, tomorrow " } else { "Next gathering " }
    </span>
    <strong>"{upcoming.prayer.title_if(upcoming.is_jumuah)} {clock.text(upcoming.time)} "</strong>
    <span>{wait_text(upcoming.minutes_left)}</span>
  </p>
}

fn wait_text(minutes: Int) -> Text {
  if minutes == 0 { return "now" }
  if minutes < 60 { return "in {minutes} min" }
  if minutes % 60 == 0 { "in {minutes / 60} h" } else { "in {minutes / 60} h {minutes % 60} min" }
}

view Gatherings(schedule: Schedule, upcoming: Upcoming?, jumuah: Jumuah?, today: Date) {
  <ol class="slots" aria-label="Today's gatherings">
    for slot in schedule.slots {
      is_next = upcoming is some(next) and next.prayer == slot.prayer and next.date == today
      <SlotCard slot={slot} is_next={is_next}/>
    }
  </ol>
  <div class="notes">
    <div class="card next-change">
      <Icon name={icons.calendar_clock}/>
      <div>
        <NextChanges
          changes={schedule.next_changes}
          known_until={schedule.known_until}
          today={today}
        />
      </div>
    </div>
    <ComingJumuah jumuah={jumuah}/>
    if not schedule.notice.is_blank() {
      <div class="card">
        <Icon name={icons.megaphone}/>
        <div><h2>"Notice"</h2><p class="notice" dir="auto">{schedule.notice}</p></div>
      </div>
    }
  </div>
}

view SlotCard(slot: Slot, is_next: Bool) {
  // On a phone, words about following, or about Dhuhr under Jumu'ah, need a row to themselves.
  live is_wordy = slot.is_jumuah
    or slot.gathering is some(:following(_))
    or slot.yesterday is some(:following(_))
    or slot.next_change?.to is some(:following(_))

  <li class="card" aria-current={if is_next { "time" }}>
    <h2>{slot.prayer.title_if(slot.is_jumuah)}</h2>
    <span class="arabic" lang="ar" aria-hidden="true">{slot.prayer.arabic_if(slot.is_jumuah)}</span>
    <strong class="gathering"><small>"Gathering "</small>{clock.text(slot.time)}</strong>
    <span class="begins">"Begins {clock.text(slot.begins)}"</span>
    if slot.gathering is some(gathering) and gathering is :following(_) {
      <span class="follows">"Gathers {gathering.text()}"</span>
    }
    <div class="outlook" class.wordy={@is_wordy}>
      if slot.yesterday is some(was) {
        fixed = if was is :shared(_) and slot.gathering is some(:following(_)) {
          "fixed at "
        } else {
          ""
        }
        <span class="badge warning">"New today, was {fixed}{was.text()}"</span>
      }
      if slot.next_change is some(change) {
        // Without Dhuhr's name, it would read as a change to Jumu'ah.
        whose = if slot.is_jumuah { "Dhuhr: " } else { "" }
        <span>"{whose}{outlook_text(change)}"</span>
      }
    </div>
  </li>
}

fn outlook_text(change: Change) -> Text {
  when = "{clock.text(change.time)} from {calendar.day_and_month(change.date)}"
  match (change.from, change.to) {
    (:shared(_), :shared(_)) => when
    (:following(_), :shared(_)) => "Fixed at {when}"
    (_, :following(_)) => "From {calendar.day_and_month(change.date)}, {change.to.text()} ({clock.text(change.time)} that day)"
  }
}

view NextChanges(changes: List<Change>, known_until: Date, today: Date) {
  if changes.first() is some(first) {
    days = time.days_between(today, first.date)
    <h2>
      "Next change: {calendar.long_day(first.date)}, {if days == 1 { "tomorrow" } else { "in {days} days" }}"
    </h2>
    for change in changes key change.prayer {
      <p>
        "{change.prayer.title} moves from {change.from.text()} to "
        if change.to is :following(_) { "{change.to.text()}, which that day is " }
        <strong>{clock.text(change.time)}</strong>
      </p>
    }
  } else {
    <h2>"No more changes up to {calendar.day_and_month(known_until)}"</h2>
    <p>"The times after that haven't been published yet."</p>
  }
}
