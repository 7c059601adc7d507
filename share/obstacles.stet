// Says what stands between a month's figures in force and a timetable, and what would mend that.
import ./calendar
import ./clock
import ./figures { Figures, Period, max_delay }
import ./jumuah { Fault }
import ./past { Past }
import ./prayers { Mark, Prayer }

const change_or_wait =
  "Change the figures, or wait until that gathering has been held as it's published."

// How many days have no time for this prayer yet.
pub fn missing_days(in_force: Figures, prayer: Prayer) -> Int {
  in_force.days.count(day => day.get(prayer.start) is none)
}

pub fn missing_times(in_force: Figures) -> Int {
  Prayer.all.sum(prayer => missing_days(in_force, prayer))
}

// Each prayer's obstacles, and then Jumu'ah's.
pub fn for_month(in_force: Figures, past: Past) -> List<Text> {
  Prayer.all.flat_map(prayer => for_prayer(in_force, prayer, past)) + for_jumuah(in_force, past)
}

// Why some days' windows leave no time to gather, and what would mend that.
pub fn for_prayer(in_force: Figures, prayer: Prayer, past: Past) -> List<Text> {
  var reasons = List<Text>(), narrow_days = List<NarrowDay>()
  for i, day in in_force.days {
    window = in_force.window(prayer, i) else continue
    begins = day.get(prayer.start) else continue
    if past.held_on(prayer, i) is not none or past.rest_of(window, i).has_choice() { continue }

    if window.follows_by is not none {
      reasons.push(cannot_follow(in_force, prayer, i, window.earliest))
    } else if window.first_quarter() < past.soonest_on(i) {
      reasons.push(too_late(in_force, prayer, i))
    } else if in_force.end_of(prayer, i) is some((mark, ends)) and ends <= window.first_quarter() {
      reasons.push(cut_off(in_force, prayer, i, mark, ends))
    } else {
      narrow_days.push(NarrowDay { day: i, needed_delay: window.first_quarter() - begins })
    }
  }

  for scope in in_force.scopes(prayer) {
    days = narrow_days.filter(it => in_force.period_on(prayer, it.day) == scope)
    if not days.is_empty() { reasons.push(too_narrow(in_force, prayer, scope, days)) }
  }

  reasons
}

data NarrowDay { day: Int, needed_delay: Int }

// A following gathering is never shifted. If the next prayer isn't in its way, the clock is.
fn cannot_follow(in_force: Figures, prayer: Prayer, day: Int, time: Int) -> Text {
  date = calendar.day_and_month(in_force.date_of(day))
  would = "On {date}, {prayer.title} would gather at {clock.text(time)}"
  if in_force.end_of(prayer, day) is some((mark, ends)) and ends <= time {
    "{would}, which isn't before {mark.title} at {clock.text(ends)}. Check both times, or follow by fewer minutes."
  } else {
    "{would}, which has already passed. {change_or_wait}"
  }
}

fn cut_off(in_force: Figures, prayer: Prayer, day: Int, mark: Mark, ends: Int) -> Text {
  date = calendar.day_and_month(in_force.date_of(day))
  "On {date}, {prayer.title} has no quarter hour before {mark.title} at {clock.text(ends)}. Check both times, or lower the shortest delay."
}

fn too_late(in_force: Figures, prayer: Prayer, day: Int) -> Text {
  date = calendar.day_and_month(in_force.date_of(day))
  "On {date}, {prayer.title}'s window has no quarter hour that hasn't already passed. {change_or_wait}"
}

fn too_narrow(in_force: Figures, prayer: Prayer, scope: Period?, days: [NarrowDay]) -> Text {
  first = calendar.day_and_month(in_force.date_of(days[0].day))
  when = if days.size == 1 {
    first
  } else {
    "{first} and {(days.size - 1).with_noun("other day", "other days")}"
  }

  needed_delay = days.map(it => it.needed_delay).max() else panic("there's a day")
  cure: Text = if needed_delay <= max_delay {
    "a longest delay of {needed_delay} minutes would be enough."
  } else {
    "lower the shortest delay."
  }

  "{prayer.title}'s window has no quarter hour in it on {when}. For {in_force.scope_name(scope)}, {cure}"
}

// Names each day whose Jumu'ah is in the way, and what would mend it.
pub fn for_jumuah(in_force: Figures, past: Past) -> List<Text> {
  var reasons = List<Text>()
  for day in 0..in_force.days.size {
    fault = jumuah.fault_on(in_force, past, day) else continue
    reasons.push("On {calendar.day_and_month(in_force.date_of(day))}, {fault_text(fault)}")
  }

  reasons
}

fn fault_text(fault: Fault) -> Text {
  match fault {
    :not_friday => "there's no Jumu'ah, since it isn't a Friday."
    :too_soon(time, begins) => "Jumu'ah would gather at {clock.text(time)}, before Dhuhr begins at {clock.text(begins)}. Check both times."
    :too_late(time, ends) => "Jumu'ah would gather at {clock.text(time)}, which isn't before Asr at {clock.text(ends)}. Check both times."
    :has_passed(time) =>
      "Jumu'ah would gather at {clock.text(time)}, which has already passed. {change_or_wait}"
    :dhuhr_has_passed(time) => "Dhuhr would gather in Jumu'ah's place at {clock.text(time)}, which has already passed. {change_or_wait}"
  }
}
