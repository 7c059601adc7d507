// Works out what visitors are told about one day. It's given only the approved months.
import time { Date, YearMonth }
import zone { LocalTime, Zone }
import ../share/prayers { Prayer }
import ../share/runs
import ../share/timetable { Timetable }
import ./state { Approvals }

pub data Change { prayer: Prayer, date: Date, from: Int, to: Int }

// One of today's prayers. `yesterday` is none unless the gathering has just changed.
pub data Slot {
  key prayer: Prayer,
  begins: Int,
  gathering: Int,
  yesterday: Int?,
  next_change: Change?,
}

// `date` is that of the timetable's row, which for an Isha after midnight is the day before.
pub data Upcoming { prayer: Prayer, date: Date, gathering: Int, minutes_left: Int }

pub data Schedule {
  slots: List<Slot>,
  sunrise: Int?,
  notice: Text,
  upcoming: Upcoming?,
  next_changes: List<Change>,  // These are all on the first day that has any.
  known_until: Date,
}

// It's none if this month isn't approved.
pub fn schedule(approvals: Approvals, zone: Zone, now: Moment) -> Schedule? {
  date = zone.to_local(now).date
  months = unbroken_from(approvals, date.year_month())
  current = try months.first()
  slots = Prayer.all.map(prayer => slot(approvals, months, date, prayer))
  changes = slots.filter_map(it => it.next_change)
  soonest = changes.map(change => change.date).min()
  Schedule {
    slots,
    sunrise: current.figures.days[date.day - 1].sunrise,
    notice: current.figures.notice,
    upcoming: upcoming(approvals, zone, now),
    next_changes: changes.filter(change => change.date == soonest),
    known_until: (try months.last()).figures.month.last_day(),
  }
}

// Nothing can be said about changes beyond a month that isn't approved, so this stops at one.
fn unbroken_from(approvals: Approvals, first: YearMonth) -> List<Timetable> {
  var months = List<Timetable>()
  while first.plus_months(months.size) is some(month)
      and approvals.get(month.first_day()) is some(row) {
    months.push(row.timetable)
  }

  months
}

fn slot(approvals: Approvals, months: [Timetable], date: Date, prayer: Prayer) -> Slot {
  day = date.day - 1
  times = months.flat_map(month => copy month.gatherings.get(prayer))
  yesterday = if date.plus_days(-1) is some(before) {
    gathering_on(approvals, before, prayer)
  } else {
    none
  }

  Slot {
    prayer,
    begins: months[0].figures.days[day].get(prayer.start)
      else panic("an approved day has every time"),
    gathering: times[day],
    yesterday: if yesterday == times[day] { none } else { yesterday },
    next_change: change_after(date, prayer, times),
  }
}

// `times` begins on the first of `date`'s month.
fn change_after(date: Date, prayer: Prayer, times: [Int]) -> Change? {
  day = date.day - 1
  found = try runs.next_change(times, day)
  Change { prayer, date: try date.plus_days(found - day), from: times[day], to: times[found] }
}

fn gathering_on(approvals: Approvals, date: Date, prayer: Prayer) -> Int? {
  row = try approvals.get(date.year_month().first_day())
  row.timetable.gatherings.get(prayer)[date.day - 1]
}

// A gathering stays the next one until its own minute is over.
fn upcoming(approvals: Approvals, zone: Zone, now: Moment) -> Upcoming? {
  today = zone.to_local(now).date
  for offset in -1..=1 {
    date = today.plus_days(offset) else continue
    for prayer in Prayer.all {
      gathering = gathering_on(approvals, date, prayer) else continue
      minutes_left = (moment_of(zone, date, gathering) - now).ms().ceil_div(60_000)
      if minutes_left >= 0 { return Upcoming { prayer, date, gathering, minutes_left } }
    }
  }

  none
}

// The clocks may change overnight, so a wait can't be read off them.
fn moment_of(zone: Zone, date: Date, minute: Int) -> Moment {
  wall = date.start_of_day() + 1m * minute
  match zone.to_moment(LocalTime { date: time.date(wall), time: time.time_of_day(wall) }) {
    :unique(at) | :ambiguous(at, _) | :skipped(_, at) => at
  }
}
