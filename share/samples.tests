// Months of figures that are simple enough to plan by hand, and their plans, for the tests to
// share.
import time { YearMonth }
import ./clock { Minute, minutes_a_day }
import ./figures { Day, Delay, Figures, Period, Rule }
import ./gathering { Gathering }
import ./past { Past }
import ./prayers
import ./runs
import ./timetable { Precedent, Timetable }

pub const march = YearMonth { year: 2027, month: 3 }
pub const april = YearMonth { year: 2027, month: 4 }

pub const no_precedents = prayers.for_each(_ => Precedent {})
pub const no_past = Past {}

pub fn at(hour: Int, minute: Int) -> Int { hour * 60 + minute }

pub fn delays(shortest: Int, longest: Int) -> Rule { :shares(Delay { shortest, longest }) }

// These are dates, which count from 1.
pub fn period(first: Int, last: Int, rule: Rule) -> Period {
  Period { first_day: first - 1, last_day: last - 1, rule }
}

pub const ramadan = period(1, 9, :follows(10))

// So many days in a row that share this time.
pub fn sharing(days: Int, time: Int) -> List<Gathering> {
  List.filled(days, Gathering.shared(time))
}

// As in ["1–16 05:15", "17–31 04:45"].
pub fn runs_in_words(gatherings: [Gathering]) -> List<Text> {
  runs.of(gatherings).map(run => "{run.dates()} {run.gathering.text()}")
}

// With the usual delays, the gatherings are as follows, by date.
//
//     Fajr     05:15 from 1, 04:45 from 17
//     Dhuhr    12:30 all month
//     Asr      16:00 from 1, 16:30 from 27
//     Maghrib  18:00 from 1, 18:15 from 14, 18:30 from 29
//     Isha     20:00 all month
pub fn sample_day(day: Int) -> Day {
  Day {
    fajr: at(5, 0) - 2 * day,
    sunrise: at(6, 45) - 2 * day,
    dhuhr: at(12, 10),
    asr: at(15, 20) + day,
    maghrib: at(17, 45) + day,
    isha: at(19, 10) + day,
  }
}

pub fn sample(month: YearMonth = march) -> Figures {
  empty = figures.blank(month, figures.usual_rules)
  Figures { ..empty, days: List.filled_by(empty.days.size, sample_day) }
}

// April, going on from where the sample for March ends.
pub fn drifted_april() -> Figures {
  Figures { ..sample(april), days: List.filled_by(30, day => sample_day(31 + day)) }
}

pub const march_fridays: List<Int> = [5, 12, 19, 26]

// The sample for March, with Jumu'ah on these dates.
pub fn with_jumuah(dates: [Int], time: Minute) -> Figures {
  var typed = sample()
  for date in dates { typed.days[date - 1].jumuah = time }
  typed
}

// A month in the far north, where Isha begins at 23:00 and Fajr at 01:30.
pub fn short_nights(month: YearMonth = march) -> Figures {
  var north = sample(month)
  for edit day in north.days {
    day.fajr = at(1, 30)
    day.isha = at(23, 0)
  }

  north
}

// Every day is the same, so the usual delays give 06:15, 12:30, 15:15, 17:15 and 19:15 all month.
pub fn steady(month: YearMonth = march) -> Figures {
  empty = figures.blank(month, figures.usual_rules)
  day = Day {
    fajr: at(6, 0),
    dhuhr: at(12, 10),
    asr: at(15, 0),
    maghrib: at(17, 10),
    isha: at(19, 0),
  }

  Figures { ..empty, days: List.filled(empty.days.size, day) }
}

// The timetable for a month that has never been published.
pub fn planned(typed: Figures) -> Timetable {
  timetable.plan(typed, no_precedents, no_past) else panic("the sample is complete")
}

// A timetable as it's published, and what was over when it was approved.
pub data Approved { timetable: Timetable, past: Past = no_past }

pub fn approved(typed: Figures) -> Approved { Approved { timetable: planned(typed) } }

pub fn Approved.past_on(self, date: Int, minute: Int) -> Past {
  @timetable.past_at((date - 1) * minutes_a_day + minute, @past)
}

pub fn Approved.corrected(self, typed: Figures, date: Int, minute: Int) -> Approved? {
  past = @past_on(date, minute)
  precedents =
    prayers.for_each(prayer => Precedent { published: @timetable.gatherings.get(prayer) })
  replanned = try timetable.plan(past.in_force(typed, @timetable.figures), precedents, past)
  Approved { timetable: replanned, past }
}
