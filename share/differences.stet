// Says in words how two versions of a month differ, so that the imam needn't hunt for it.
import ./calendar
import ./clock
import ./figures { Delay, Figures, Period }
import ./prayers { Mark, Prayer }
import ./runs { Run }
import ./timetable { Timetable }

// For when the typed figures differ, and those in force don't.
pub const only_held =
  "Only the times of gatherings that have been held, which stay as they were published."

// Both are for the same month.
pub fn in_figures(was: Figures, now: Figures) -> List<Text> {
  var lines = List<Text>()
  for prayer in Prayer.all {
    (old_rule, new_rule) = (was.rules.get(prayer), now.rules.get(prayer))
    if old_rule == new_rule { continue }
    lines.push(match (old_rule, new_rule) {
      (:shares(old_delay), :shares(new_delay)) =>
        "{prayer.title}'s delay: {delay_text(old_delay)} → {delay_text(new_delay)} minutes"
      else => "{prayer.title}'s rule: {old_rule.text()} → {new_rule.text()}"
    })
  }

  for prayer in Prayer.all { lines += in_periods(was, now, prayer) }

  if was.notice != now.notice {
    lines.push(
      if now.notice.is_blank() { "The notice is removed" } else { "Notice: “{now.notice}”" }
    )
  }

  for day in 0..now.days.size {
    date = calendar.day_and_month(now.date_of(day))
    for mark in Mark.all {
      (old_time, new_time) = (was.days[day].get(mark), now.days[day].get(mark))
      if old_time != new_time {
        lines.push("{mark.title} on {date}: {time_text(old_time)} → {time_text(new_time)}")
      }
    }
  }

  lines
}

// A period whose dates have changed is listed as one removed and another added.
fn in_periods(was: Figures, now: Figures, prayer: Prayer) -> List<Text> {
  (old_periods, new_periods) = (was.periods.get(prayer), now.periods.get(prayer))
  var lines = List<Text>()
  for period in old_periods {
    name = "{prayer.title}'s period on {was.dates_of(period)}"
    if new_periods.first_where(it => has_same_dates(it, period)) is some(kept) {
      if kept != period {
        lines.push("{name}: {period.rule.text()} → {kept.rule.text()}")
      }
    } else {
      lines.push("{name} is removed")
    }
  }

  for period in new_periods {
    if old_periods.any(it => has_same_dates(it, period)) { continue }
    lines.push("{prayer.title}'s period on {now.dates_of(period)} is added: {period.rule.text()}")
  }

  lines
}

fn has_same_dates(a: Period, b: Period) -> Bool {
  a.first_day == b.first_day and a.last_day == b.last_day
}

fn delay_text(delay: Delay) -> Text { "{delay.shortest}–{delay.longest}" }
fn time_text(time: Int?) -> Text { time.map(clock.text) else "blank" }

// Days in a row whose gatherings move in the same way share a line.
pub fn in_gatherings(was: Timetable, now: Timetable) -> List<Text> {
  var lines = List<Text>()
  month = calendar.month_name(now.figures.month)
  for prayer in Prayer.all {
    (old_ones, new_ones) = (was.gatherings.get(prayer), now.gatherings.get(prayer))
    for run in runs.of(new_ones) {
      for part in runs.of(old_ones[run.first_day..run.last_day + 1]) {
        days = Run {
          ..part,
          first_day: run.first_day + part.first_day,
          last_day: run.first_day + part.last_day,
        }

        if part.gathering == run.gathering {
          lines += moved_with_start(was, now, prayer, days)
        } else {
          lines.push(
            "{prayer.title}, {days.dates()} {month}: {part.gathering.text()} → {run.gathering.text()}"
          )
        }
      }
    }
  }

  lines + in_jumuahs(was, now)
}

fn in_jumuahs(was: Timetable, now: Timetable) -> List<Text> {
  var lines = List<Text>()
  for day in 0..now.figures.days.size {
    if was.figures.days[day].jumuah == now.figures.days[day].jumuah { continue }
    date = calendar.long_day(now.figures.date_of(day))
    lines.push("{date}: {midday_text(was, day)} → {midday_text(now, day)}")
  }

  lines
}

// "Jumu'ah at 13:20", or "Dhuhr at 12:30"
pub fn midday_text(month: Timetable, day: Int) -> Text {
  call = month.call_on(:dhuhr, day) else panic("a planned day has its time")
  "{Prayer.dhuhr.title_if(call.is_jumuah)} at {clock.text(call.time)}"
}

// A gathering that follows by the same minutes still moves if its earliest time is corrected.
fn moved_with_start(was: Timetable, now: Timetable, prayer: Prayer, days: Run) -> List<Text> {
  var lines = List<Text>()
  for day in days.first_day..=days.last_day {
    (old_time, new_time) = (was.time_of(prayer, day), now.time_of(prayer, day))
    if old_time == new_time { continue }
    date = calendar.day_and_month(now.figures.date_of(day))
    lines.push("{prayer.title}, {date}: {time_text(old_time)} → {time_text(new_time)}")
  }

  lines
}
