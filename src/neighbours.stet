// What a month has to do with the approved months on either side of it.
import time { YearMonth }
import ../share/calendar
import ../share/clock { minutes_a_day }
import ../share/gathering { Gathering }
import ../share/prayers { ByPrayer, Prayer }
import ../share/timetable { Timetable }
import ./state { State }

fn published_before(db: State, month: YearMonth) -> Timetable? {
  db.published(try month.plus_months(-1))
}

// Each prayer's gathering on the day before `month` begins, if that's approved.
pub fn carried_into(db: State, month: YearMonth) -> ByPrayer<Gathering?> {
  claim every earlier: YearMonth, prayer: Prayer {
    if earlier.months_until(month) == 1 {
      result.get(prayer)
        == db.approvals.row(earlier.first_day())?.timetable.gatherings.get(prayer).last()
    }
  }

  previous = published_before(db, month)
  prayers.for_each(prayer => previous?.gatherings.get(prayer).last())
}

// The last of each prayer's gatherings that visitors are told of before `month`. It's the one
// that's carried, unless the month before ends with Jumu'ah.
pub fn last_told_before(db: State, month: YearMonth) -> ByPrayer<Gathering?> {
  previous = published_before(db, month)
  prayers.for_each(prayer => {
    ending = try previous
    ending.told_before(prayer, ending.figures.days.size)
  })
}

// Why this timetable can't be published beside the approved months on either side, if it can't.
pub fn clash(db: State, month: YearMonth, planned: Timetable, now: Moment) -> Text? {
  claim (result is none) == (overrun_beside(db, month, planned, now) is none)

  overrun = try overrun_beside(db, month, planned, now)
  morning = overrun.month.first_day()
  night = morning.plus_days(-1) else panic("the month before it is approved")
  isha = "Isha on {calendar.day_and_month(night)} would gather at {clock.text(overrun.isha)}"
  fajr = "Fajr on {calendar.day_and_month(morning)} begins at {clock.text(overrun.fajr)}"
  "{isha}, but {fajr}. Check that Fajr, or shorten Isha's delay in {calendar.month_name(night.year_month())}."
}

// The last Isha before `month` gathers when that month's first Fajr has already begun.
pub data Overrun { month: YearMonth, isha: Int, fajr: Int }

// Looks at the night before `month` and at its last, where the month on the other side is approved.
// `timetable` is `month`'s, and needn't have been approved.
pub fn overrun_beside(db: State, month: YearMonth, timetable: Timetable, now: Moment) -> Overrun? {
  claim (result is none) == every other: YearMonth {
    if db.approvals.row(other.first_day())?.timetable is some(beside) {
      not (other.months_until(month) == 1 and calls_after_fajr(db, beside, timetable, month, now))
        and not (month.months_until(other) == 1
          and calls_after_fajr(db, timetable, beside, other, now))
    }
  }

  if published_before(db, month) is some(ending)
      and overrun_into(db, month, ending, timetable, now) is some(overrun) {
    return overrun
  }

  later = try month.plus_months(1)
  overrun_into(db, later, timetable, try db.published(later), now)
}

spec fn calls_after_fajr(
  db: State,
  ending: Timetable,
  beginning: Timetable,
  later: YearMonth,
  now: Moment,
) -> Bool {
  ending.time_of(:isha, ending.gatherings.isha.size - 1) is some(isha)
    and beginning.figures.days[0].fajr is some(fajr)
    and isha - 24 * 60 >= fajr
    and isha - 24 * 60 >= db.mosque.clock().minutes_since(later.first_day(), now)
}

// `beginning` is `month`'s timetable, and `ending` is that of the month before.
fn overrun_into(
  db: State,
  month: YearMonth,
  ending: Timetable,
  beginning: Timetable,
  now: Moment,
) -> Overrun? {
  isha = try ending.time_of(:isha, ending.gatherings.isha.size - 1)
  fajr = try beginning.figures.days[0].fajr
  if isha < fajr + minutes_a_day { return none }

  // A gathering that's over can't be moved, and mustn't leave the new month with no times.
  if isha < db.mosque.clock().minutes_since(month.first_day(), now) + minutes_a_day { return none }
  Overrun { month, isha, fajr }
}
