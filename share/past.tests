import ./prayers
import ./samples {
  Approved, approved, at, delays, period, planned, runs_in_words, sample, short_nights, steady,
}
import ./timetable { Timetable }

fn runs_of(month: Approved?, prayer: Prayer) -> List<Text> {
  runs_in_words(month?.timetable.gatherings.get(prayer) else [])
}

pub fn with_dhuhr_delay(shortest: Int, longest: Int) -> Figures {
  steady().with_rule(:dhuhr, delays(shortest, longest))
}

test "a gathering is held once the clock is past its minute" {
  expect approved(steady()).past_on(9, at(12, 30)).held_gatherings(:dhuhr).size == 8
  expect approved(steady()).past_on(9, at(12, 31)).held_gatherings(:dhuhr).size == 9
}

test "an Isha after midnight isn't held until then, though its day is over" {
  var late = steady()
  for edit day in late.days { day.isha = at(23, 55) }
  expect approved(late).past_on(10, at(0, 15)).held_gatherings(:isha).size == 8
  expect approved(late).past_on(10, at(0, 16)).held_gatherings(:isha).size == 9
}

test "the last held time lasts as long as it can" {
  var typed = steady()
  for edit day in typed.days[19..] { day.dhuhr = at(12, 20) }
  expect runs_of(approved(steady()).corrected(typed, 9, at(9, 0)), :dhuhr)
    == ["1–19 12:30", "20–31 12:45"]
}

test "a gathering can be moved to the present minute, but not to the one before" {
  (published, typed) = (approved(with_dhuhr_delay(40, 60)), with_dhuhr_delay(15, 25))
  expect runs_of(published.corrected(typed, 9, at(12, 30)), :dhuhr) == ["1–8 13:00", "9–31 12:30"]
  expect published.corrected(typed, 9, each(at(12, 31), at(13, 0))) is none
  expect runs_of(published.corrected(typed, 9, at(13, 1)), :dhuhr) == ["1–9 13:00", "10–31 12:30"]
}

test "the month's first gathering isn't moved into the past either" {
  expect runs_of(
    approved(with_dhuhr_delay(40, 60)).corrected(with_dhuhr_delay(15, 35), 1, at(12, 35)),
    :dhuhr,
  ) == ["1–31 12:45"]
}

test "a prayer that's getting later still ends on its latest choice, in the month's last days" {
  // Asr begins at 15:50 on the 31st, so 16:45 and 17:00 would both do.
  typed = sample().with_rule(:asr, delays(45, 80))
  var flat = copy typed
  for edit day in flat.days[24..] { day.asr = at(15, 50) }
  expect runs_of(approved(sample()).corrected(each(typed, flat), 31, at(9, 0)), :asr).last()
    == "31 17:00"
}

test "a held Fajr stands in for the next as it was published, whatever is typed over it" {
  published = approved(short_nights())
  var typed = short_nights()
  typed.days[30].isha = at(24, 50)
  typed.days[30].fajr = each(some(at(0, 30)), none)
  expect runs_of(published.corrected(typed, 31, at(9, 0)), :isha).last() == "31 01:15"
}

type Date = Int where 1 <= it <= 31
type Shift = Int where -40 <= it <= 40
type Shortest = Int where 0 <= it <= 50
type Width = Int where 8 <= it <= 60

// The clock is put near the prayer's own time, where it matters to the minute.
type Near = Int where -20 <= it <= 90

// Staff move Dhuhr's earliest time from a date on, and set its delays.
data Correction {
  date: Date,
  near: Near,
  from: Date,
  shift: Shift,
  shortest: Shortest,
  width: Width,
}

// The fewest changes that the days from `first` on can have, counting one from the time `before`.
// It tries every quarter hour on every day, and is none if some day has none.
fn fewest_by_search(windows: [Window], first: Int, before: Int?, now: Int) -> Int? {
  impossible = 1000
  var costs =
    List.filled_by(96, quarter => if (before else quarter * 15) == quarter * 15 { 0 } else { 1 })
  for day in first..windows.size {
    cheapest = costs.min() else impossible
    costs = List.filled_by(96, quarter => {
      time = quarter * 15
      is_open = windows[day].earliest <= time <= windows[day].latest and day * 1440 + time >= now
      if is_open { min(costs[quarter], cheapest + 1) } else { impossible }
    })
  }

  costs.filter(cost => cost < impossible).min()
}

fn dhuhr_times(month: Timetable) -> List<Int> {
  List.filled_by(31, day => month.time_of(:dhuhr, day) else panic("it's planned"))
}

test "through any corrections, what's held stays, and the rest has the fewest changes" (
  corrections: List<Correction>,
) {
  var published = approved(steady()), typed = steady()
  var approved_under = List.filled(31, Window { earliest: at(12, 25), latest: at(13, 10) })
  for it in corrections.sorted_by(it => (it.date, it.near)) {
    for edit day in typed.days[it.from - 1..] { day.dhuhr = at(12, 10) + it.shift }
    typed.rules.dhuhr = delays(it.shortest, it.shortest + it.width)
    windows = typed.days.map(day => {
      earliest = (day.dhuhr else 0) + it.shortest
      Window { earliest, latest: earliest + it.width }
    })

    (was, now) = (copy published.timetable, (it.date - 1) * 1440 + at(12, 10) + it.near)
    old_times = dhuhr_times(was)
    held = if old_times[it.date - 1] < now % 1440 { it.date } else { it.date - 1 }
    fewest = fewest_by_search(windows, held, old_times[..held].last(), now)
    outcome = published.corrected(typed, it.date, now % 1440)
    expect (outcome is none) == (fewest is none)
    published = outcome else continue

    (times, gatherings) = (dhuhr_times(published.timetable), published.timetable.gatherings.dhuhr)
    expect times[..held] == old_times[..held]
    expect planner.changes(gatherings[max(held - 1, 0)..]) == fewest
    for day, time in times {
      if day >= held { approved_under[day] = windows[day] }
      shown = if day < held { was.figures } else { typed }
      expect published.timetable.figures.days[day] == shown.days[day]
      expect published.past.window(published.timetable.figures, :dhuhr, day) == approved_under[day]
      expect approved_under[day].allows(gatherings[day])
        and (day < held or day * 1440 + time >= now)
    }

    is_old_open =
      List.filled_by(31, day => day < held or windows[day].allows(was.gatherings.dhuhr[day]))
    if not is_old_open.has(false)
        and planner.changes(was.gatherings.dhuhr) == planner.changes(gatherings) {
      expect times == old_times
    } else {
      for day in max(held, 1)..31 {
        if held > 0
            and times[day - 1] == times[held - 1]
            and times[held..day].all(time => time == times[held - 1]) {
          can_last = windows[day].allows(gatherings[day - 1]) and day * 1440 + times[day - 1] >= now
          expect (times[day] == times[day - 1]) == can_last
        }
      }
    }

    // With nothing new typed, no later moment moves anything.
    expect published.corrected(typed, min(it.date + it.from, 31), at(23, 0))?.timetable
      == published.timetable
  }
}

// Dhuhr begins near 12:10, and Asr at 15:00, so following by 165 minutes may be too late.
type FollowsBy = Int where 0 <= it <= 3
type Length = Int where 0 <= it <= 12
type Wish = share(Shortest, Width) | follow(FollowsBy)

fn Wish.rule(self) -> figures.Rule {
  match self {
    :share(shortest, width) => delays(shortest, shortest + width)
    :follow(choice) => :follows([0, 20, 35, 165][choice])
  }
}

// Staff replace Dhuhr's rule and periods, and move its earliest time from a date on.
data Revision {
  date: Date,
  near: Near,
  from: Date,
  shift: Shift,
  wish: Wish,
  periods: List<(Date, Length, Wish)>,
}

// Every gathering that the rule allows on that day, found by trying each minute.
fn open_to(rule: figures.Rule, begins: Int, soonest: Int) -> List<Gathering> {
  List
    .filled_by(at(15, 0), time => time)
    .filter(time => time >= max(begins, soonest))
    .filter_map(time => match rule {
      :follows(minutes) if time - begins == minutes => some(Gathering.following(minutes))
      :shares(delay) if time % 15 == 0 and delay.shortest <= time - begins <= delay.longest =>
        some(Gathering.shared(time))
      else => none
    })
}

// It's none if some day has no choice.
fn fewest_among(choices: [List<Gathering>]) -> Int? {
  var costs = choices[0].map(gathering => (gathering, 0))
  for today in choices[1..] {
    if costs.is_empty() { return none }
    costs = today.map(gathering => {
      (
        gathering,
        costs.map(((before, cost)) => if before == gathering { cost } else { cost + 1 }).min()
          else 0,
      )
    })
  }

  costs.map(it => it.1).min()
}

test "whatever happens to rules and periods, what's held stays, and the rest has the fewest changes" (
  revisions: List<Revision>,
) {
  set_time_limit(2m)
  var published = approved(steady()), begins = List.filled(31, at(12, 10))
  for it in revisions.sorted_by(it => (it.date, it.near)) {
    for edit time in begins[it.from - 1..] { time = at(12, 10) + it.shift }
    var typed = steady().with_rule(:dhuhr, it.wish.rule()), rules = List.filled(31, it.wish.rule())
    for i, edit day in typed.days { day.dhuhr = begins[i] }
    for (first, length, wish) in it.periods {
      added = period(first, min(first + length, 31), wish.rule())
      if typed.refusal_of(:dhuhr, added) is not none { continue }
      typed = typed.with_period(:dhuhr, added)
      for day in added.first_day..=added.last_day { rules[day] = added.rule }
    }

    (was, now) = (copy published.timetable, (it.date - 1) * 1440 + at(12, 10) + it.near)
    old_times = dhuhr_times(was)
    choices = List.filled_by(31, day => {
      if day * 1440 + old_times[day] < now { return [was.gatherings.dhuhr[day]] }
      open_to(rules[day], begins[day], now - day * 1440)
    })

    outcome = published.corrected(typed, it.date, now % 1440)
    expect outcome.map(month => planner.changes(month.timetable.gatherings.dhuhr))
      == fewest_among(choices)
    published = outcome else continue

    times = dhuhr_times(published.timetable)
    for day, gathering in published.timetable.gatherings.dhuhr {
      expect choices[day].has(gathering)
      if day * 1440 + old_times[day] < now {
        expect times[day] == old_times[day]
      } else if rules[day] is :follows(minutes) {
        expect times[day] == begins[day] + minutes
      }
    }

    expect published.corrected(typed, min(it.date + it.from, 31), at(23, 0))?.timetable
      == published.timetable
  }
}
