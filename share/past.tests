import ./prayers
import ./runs
import ./samples { at, delays, no_precedents, sample, short_nights, steady }
import ./timetable { Precedent, Timetable }

// A timetable as it's published, and what was over when it was approved.
pub data Approved { timetable: Timetable, past: Past = Past {} }

pub fn approved(typed: Figures) -> Approved {
  Approved { timetable: timetable.plan(typed, no_precedents) else panic("the sample is complete") }
}

pub fn Approved.past_on(self, date: Int, minute: Int) -> Past {
  @timetable.past_at((date - 1) * minutes_a_day + minute, @past)
}

pub fn Approved.corrected(self, typed: Figures, date: Int, minute: Int) -> Approved? {
  past = @past_on(date, minute)
  precedents =
    prayers.for_each(prayer => Precedent { published: @timetable.gatherings.get(prayer) })
  planned = try timetable.plan(past.in_force(typed, @timetable.figures), precedents, past: past)
  Approved { timetable: planned, past }
}

fn runs_of(month: Approved?, prayer: Prayer) -> List<Text> {
  runs.of(month?.timetable.gatherings.get(prayer) else [])
    .map(run => "{run.dates()} {run.gathering.text()}")
}

pub fn with_dhuhr_delay(shortest: Int, longest: Int) -> Figures {
  steady().with_rule(:dhuhr, delays(shortest, longest))
}

test "a gathering is held once the clock is past its minute" {
  expect approved(steady()).past_on(9, at(12, 30)).held_gatherings(:dhuhr).size == 8
  expect approved(steady()).past_on(9, at(12, 31)).held_gatherings(:dhuhr).size == 9
}

test "an Isha after midnight isn't held until then, though its day is over" {
  var late = steady()
  for edit day in late.days { day.isha = at(23, 55) }
  expect approved(late).past_on(10, at(0, 15)).held_gatherings(:isha).size == 8
  expect approved(late).past_on(10, at(0, 16)).held_gatherings(:isha).size == 9
}

test "the last held time lasts as long as it can" {
  var typed = steady()
  for edit day in typed.days[19..] { day.dhuhr = at(12, 20) }
  expect runs_of(approved(steady()).corrected(typed, 9, at(9, 0)), :dhuhr)
    == ["1–19 12:30", "20–31 12:45"]
}

test "a gathering can be moved to the present minute, but not to the one before" {
  (published, typed) = (approved(with_dhuhr_delay(40, 60)), with_dhuhr_delay(15, 25))
  expect runs_of(published.corrected(typed, 9, at(12, 30)), :dhuhr) == ["1–8 13:00", "9–31 12:30"]
  expect published.corrected(typed, 9, each(at(12, 31), at(13, 0))) is none
  expect runs_of(published.corrected(typed, 9, at(13, 1)), :dhuhr) == ["1–9 13:00", "10–31 12:30"]
}

test "the month's first gathering isn't moved into the past either" {
  expect runs_of(
    approved(with_dhuhr_delay(40, 60)).corrected(with_dhuhr_delay(15, 35), 1, at(12, 35)),
    :dhuhr,
  ) == ["1–31 12:45"]
}

test "a prayer that's getting later still ends on its latest choice, in the month's last days" {
  // Asr begins at 15:50 on the 31st, so 16:45 and 17:00 would both do.
  typed = sample().with_rule(:asr, delays(45, 80))
  var flat = copy typed
  for edit day in flat.days[24..] { day.asr = at(15, 50) }
  expect runs_of(approved(sample()).corrected(each(typed, flat), 31, at(9, 0)), :asr).last()
    == "31 17:00"
}

test "a held Fajr stands in for the next as it was published, whatever is typed over it" {
  published = approved(short_nights())
  var typed = short_nights()
  typed.days[30].isha = at(24, 50)
  typed.days[30].fajr = each(some(at(0, 30)), none)
  expect runs_of(published.corrected(typed, 31, at(9, 0)), :isha).last() == "31 01:15"
}

type Date = Int where 1 <= it <= 31
type Shift = Int where -40 <= it <= 40
type Shortest = Int where 0 <= it <= 50
type Width = Int where 8 <= it <= 60

// The clock is put near the prayer's own time, where it matters to the minute.
type Near = Int where -20 <= it <= 90

// Staff move Dhuhr's earliest time from a date on, and set its delays.
data Correction {
  date: Date,
  near: Near,
  from: Date,
  shift: Shift,
  shortest: Shortest,
  width: Width,
}

// The fewest changes that the days from `first` on can have, counting one from the time `before`.
// It tries every quarter hour on every day, and is none if some day has none.
fn fewest_by_search(windows: [Window], first: Int, before: Int?, now: Int) -> Int? {
  impossible = 1000
  var costs =
    List.filled_by(96, quarter => if (before else quarter * 15) == quarter * 15 { 0 } else { 1 })
  for day in first..windows.size {
    cheapest = costs.min() else impossible
    costs = List.filled_by(96, quarter => {
      time = quarter * 15
      is_open = windows[day].earliest <= time <= windows[day].latest and day * 1440 + time >= now
      if is_open { min(costs[quarter], cheapest + 1) } else { impossible }
    })
  }

  costs.filter(cost => cost < impossible).min()
}

fn dhuhr_times(month: Timetable) -> List<Int> {
  List.filled_by(31, day => month.time_of(:dhuhr, day) else panic("it's planned"))
}

test "through any corrections, what's held stays, and the rest has the fewest changes" (
  corrections: List<Correction>,
) {
  var published = approved(steady()), typed = steady()
  var approved_under = List.filled(31, Window { earliest: at(12, 25), latest: at(13, 10) })
  for it in corrections.sorted_by(it => (it.date, it.near)) {
    for edit day in typed.days[it.from - 1..] { day.dhuhr = at(12, 10) + it.shift }
    typed.rules.dhuhr = delays(it.shortest, it.shortest + it.width)
    windows = typed.days.map(day => {
      earliest = (day.dhuhr else 0) + it.shortest
      Window { earliest, latest: earliest + it.width }
    })

    (was, now) = (copy published.timetable, (it.date - 1) * 1440 + at(12, 10) + it.near)
    old_times = dhuhr_times(was)
    held = if old_times[it.date - 1] < now % 1440 { it.date } else { it.date - 1 }
    fewest = fewest_by_search(windows, held, old_times[..held].last(), now)
    outcome = published.corrected(typed, it.date, now % 1440)
    expect (outcome is none) == (fewest is none)
    published = outcome else continue

    (times, gatherings) = (dhuhr_times(published.timetable), published.timetable.gatherings.dhuhr)
    expect times[..held] == old_times[..held]
    expect planner.changes(gatherings[max(held - 1, 0)..]) == fewest
    for day, time in times {
      if day >= held { approved_under[day] = windows[day] }
      shown = if day < held { was.figures } else { typed }
      expect published.timetable.figures.days[day] == shown.days[day]
      expect published.past.window(published.timetable.figures, :dhuhr, day) == approved_under[day]
      expect approved_under[day].allows(gatherings[day])
        and (day < held or day * 1440 + time >= now)
    }

    is_old_open =
      List.filled_by(31, day => day < held or windows[day].allows(was.gatherings.dhuhr[day]))
    if not is_old_open.has(false)
        and planner.changes(was.gatherings.dhuhr) == planner.changes(gatherings) {
      expect times == old_times
    } else {
      for day in max(held, 1)..31 {
        if held > 0
            and times[day - 1] == times[held - 1]
            and times[held..day].all(time => time == times[held - 1]) {
          can_last = windows[day].allows(gatherings[day - 1]) and day * 1440 + times[day - 1] >= now
          expect (times[day] == times[day - 1]) == can_last
        }
      }
    }

    // With nothing new typed, no later moment moves anything.
    expect published.corrected(typed, min(it.date + it.from, 31), at(23, 0))?.timetable
      == published.timetable
  }
}
