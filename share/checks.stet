// Says what stands between a month's figures and a timetable, and which of them look mistyped.
import ./calendar
import ./clock
import ./figures { Day, Delay, Figures, Period }
import ./jumuah
import ./past { Past }
import ./planner
import ./prayers { Mark, Prayer, daily_marks }
import ./timetable { Precedent }

// How many days have no time for this prayer yet.
pub fn missing_days(figures: Figures, prayer: Prayer) -> Int {
  figures.days.count(day => day.get(prayer.start) is none)
}

pub fn missing_times(figures: Figures) -> Int {
  Prayer.all.sum(prayer => missing_days(figures, prayer))
}

// Each prayer's obstacles, and then Jumu'ah's.
pub fn all_obstacles(figures: Figures, past: Past) -> List<Text> {
  Prayer.all.flat_map(prayer => obstacles(figures, prayer, past: past))
    + jumuah.obstacles(figures, past)
}

// Why some days' windows leave no time to gather, and what would mend that.
pub fn obstacles(figures: Figures, prayer: Prayer, past: Past = Past {}) -> List<Text> {
  var reasons = List<Text>(), narrow_days = List<NarrowDay>()
  for i, day in figures.days {
    window = figures.window(prayer, i) else continue
    begins = day.get(prayer.start) else continue
    if past.held_on(prayer, i) is not none or past.rest_of(window, i).has_choice() { continue }

    if window.follows_by is not none {
      reasons.push(cannot_follow(figures, prayer, i, window.earliest))
    } else if window.first_quarter() < past.soonest_on(i) {
      reasons.push(too_late(figures, prayer, i))
    } else if figures.end_of(prayer, i) is some((mark, ends)) and ends <= window.first_quarter() {
      reasons.push(cut_off(figures, prayer, i, mark, ends))
    } else {
      narrow_days.push(NarrowDay { day: i, needed_delay: window.first_quarter() - begins })
    }
  }

  for scope in scopes(figures, prayer) {
    days = narrow_days.filter(it => figures.period_on(prayer, it.day) == scope)
    if not days.is_empty() { reasons.push(too_narrow(figures, prayer, scope, days)) }
  }

  reasons
}

data NarrowDay { day: Int, needed_delay: Int }

// What a delay can be suggested for. That's the month's rule, which is none here, and each period.
fn scopes(figures: Figures, prayer: Prayer) -> List<Period?> {
  var all: List<Period?> = [none]
  for period in figures.periods.get(prayer) { all.push(period) }
  all
}

pub fn scope_name(figures: Figures, scope: Period?) -> Text {
  if scope is some(period) {
    "the period on {figures.dates_of(period)}"
  } else {
    "the month's rule"
  }
}

// A following gathering is never shifted. If the next prayer isn't in its way, the clock is.
fn cannot_follow(figures: Figures, prayer: Prayer, day: Int, time: Int) -> Text {
  date = calendar.day_and_month(figures.date_of(day))
  would = "On {date}, {prayer.title} would gather at {clock.text(time)}"
  if figures.end_of(prayer, day) is some((mark, ends)) and ends <= time {
    "{would}, which isn't before {mark.title} at {clock.text(ends)}. Check both times, or follow by fewer minutes."
  } else {
    "{would}, which has already passed. {change_or_wait}"
  }
}

pub const change_or_wait =
  "Change the figures, or wait until that gathering has been held as it's published."

fn cut_off(figures: Figures, prayer: Prayer, day: Int, mark: Mark, ends: Int) -> Text {
  date = calendar.day_and_month(figures.date_of(day))
  "On {date}, {prayer.title} has no quarter hour before {mark.title} at {clock.text(ends)}. Check both times, or lower the shortest delay."
}

fn too_late(figures: Figures, prayer: Prayer, day: Int) -> Text {
  date = calendar.day_and_month(figures.date_of(day))
  "On {date}, {prayer.title}'s window has no quarter hour that hasn't already passed. {change_or_wait}"
}

fn too_narrow(typed: Figures, prayer: Prayer, scope: Period?, days: [NarrowDay]) -> Text {
  first = calendar.day_and_month(typed.date_of(days[0].day))
  when = if days.size == 1 {
    first
  } else {
    "{first} and {(days.size - 1).with_noun("other day", "other days")}"
  }

  needed_delay = days.map(it => it.needed_delay).max() else panic("there's a day")
  cure: Text = if needed_delay <= figures.max_delay {
    "a longest delay of {needed_delay} minutes would be enough."
  } else {
    "lower the shortest delay."
  }

  "{prayer.title}'s window has no quarter hour in it on {when}. For {scope_name(typed, scope)}, {cure}"
}

// A slightly longer delay, and the fewer changes that would then be still to come. It's for the
// period `scope`, or else for the month's rule.
pub data Saving { scope: Period? = none, longest: Int, changes: Int }

const most_extra_minutes = 10

// Each is worked out with the prayer's other delays left as they are.
pub fn savings(typed: Figures, prayer: Prayer, past: Past = Past {}) -> List<Saving> {
  changes_now = changes_to_come(typed, past, prayer) else return []
  scopes(typed, prayer).filter_map(scope => {
    :shares(delay) = (scope?.rule else typed.rules.get(prayer)) else return none
    for longest in delay.longest + 1..=min(delay.longest + most_extra_minutes, figures.max_delay) {
      tried = with_delay(typed, prayer, scope, Delay { ..delay, longest })
      changes = try changes_to_come(tried, past, prayer)
      if changes < changes_now { return some(Saving { scope, longest, changes }) }
    }

    none
  })
}

fn with_delay(figures: Figures, prayer: Prayer, scope: Period?, delay: Delay) -> Figures {
  period = scope else return figures.with_rule(prayer, :shares(delay))
  figures.without_period(prayer, period)
    .with_period(prayer, Period { ..period, rule: :shares(delay) })
}

fn changes_to_come(figures: Figures, past: Past, prayer: Prayer) -> Int? {
  planned = try timetable.plan_prayer(figures, prayer, Precedent {}, past: past)
  planner.changes(planned) - planner.changes(past.held_gatherings(prayer))
}

// A time that may be a slip of the finger. It doesn't stop the month from being approved.
pub data Doubt { day: Int, mark: Mark, reason: Text }

// Prayer times drift by a few minutes a day, even far from the equator.
const usual_drift = 7

// Each time should move with the mosque's clocks. `offsets` has how many minutes those are ahead of
// UTC at each day's noon.
pub fn doubts(figures: Figures, offsets: [Int]) -> List<Doubt> {
  require offsets.size == figures.days.size

  var found = List<Doubt>()
  for day in 1..figures.days.size {
    for mark in daily_marks {
      step = step_of(mark, figures.days[day - 1], figures.days[day]) else continue
      if is_usual(figures, offsets, mark, day - 1, day) { continue }

      // After wrong times, the jump back to the right ones is no news.
      var trusted = day - 1
      while found.any(doubt => doubt.day == trusted and doubt.mark == mark) { trusted -= 1 }
      if not is_usual(figures, offsets, mark, trusted, day) {
        found.push(doubt_about(figures, day, mark, step, offsets[day] - offsets[day - 1]))
      }
    }
  }

  found
}

fn step_of(mark: Mark, earlier: Day, later: Day) -> Int? {
  (try later.get(mark)) - (try earlier.get(mark))
}

fn is_usual(figures: Figures, offsets: [Int], mark: Mark, from: Int, to: Int) -> Bool {
  step = step_of(mark, figures.days[from], figures.days[to]) else panic("both days have this time")
  (step - (offsets[to] - offsets[from])).abs() <= usual_drift * (to - from)
}

// The time moved by `step`, and the clocks by `shift`.
fn doubt_about(figures: Figures, day: Int, mark: Mark, step: Int, shift: Int) -> Doubt {
  date = calendar.day_and_month(figures.date_of(day))
  direction = if step > 0 { "later" } else { "earlier" }
  though: Text = if shift == 0 {
    ""
  } else {
    ", though the clocks go {if shift > 0 { "forward" } else { "back" }} {shift.abs()} minutes"
  }

  what: Text = if step.abs() <= usual_drift {
    "hasn't moved with the clocks"
  } else {
    "is {step.abs()} minutes {direction} than the day before{though}"
  }

  Doubt { day, mark, reason: "{mark.title} on {date} {what}." }
}
