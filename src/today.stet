// Works out what visitors are told about one day. It's given only the approved months.
import time { Date, YearMonth }
import ../share/calendar
import ../share/clock { Minute }
import ../share/figures { Day }
import ../share/gathering { Call, Gathering }
import ../share/prayers { Prayer }
import ../share/timetable { Timetable }
import ./mosque_clock { MosqueClock }
import ./state { Approvals, are_filed }

// `time` is what the clock shows for the gathering on that date.
pub data Change { prayer: Prayer, date: Date, from: Gathering, to: Gathering, time: Int }

// One of today's prayers. `time` and `is_jumuah` are its `Call`, and Jumu'ah has no `gathering`.
// `yesterday` is none unless the gathering has just changed, and passes over a Jumu'ah.
pub data Slot {
  key prayer: Prayer,
  begins: Int,
  gathering: Gathering?,
  time: Int,
  is_jumuah: Bool,
  yesterday: Gathering?,
  next_change: Change?,
}

// `time` and `is_jumuah` are its `Call`. `date` is that of the timetable's row, which for an Isha
// after midnight is the day before.
pub data Upcoming {
  prayer: Prayer,
  date: Date,
  time: Int,
  minutes_left: Int,
  is_jumuah: Bool = false,
}

pub data Jumuah { date: Date, time: Int }

pub data Schedule {
  slots: List<Slot>,
  sunrise: Int?,
  notice: Text,
  next_changes: List<Change>,  // These are all on the first day that has any.
  known_until: Date,
}

// It's none if this month isn't approved.
pub fn schedule(approvals: Approvals, clock: MosqueClock, now: Moment) -> Schedule? {
  spec today = clock.today(now)
  claim (result is none) == (approvals.row(today.year_month().first_day()) is none)
  claim if are_filed(approvals) and result is some(told) {
    told.has_approved_times(approvals, today) and told.has_first_changes(approvals, today)
  }

  date = clock.today(now)
  months = unbroken_from(approvals, date.year_month())
  current = try months.first()
  slots = Prayer.all.map(prayer => slot(approvals, months, date, prayer))
  Schedule {
    slots,
    sunrise: current.figures.days[date.day - 1].sunrise,
    notice: current.figures.notice,
    next_changes: soonest_changes(slots),
    known_until: (try months.last()).figures.month.last_day(),
  }
}

// Nothing can be said about changes beyond a month that isn't approved, so this stops at one.
fn unbroken_from(approvals: Approvals, first: YearMonth) -> List<Timetable> {
  claim if are_filed(approvals) { are_in_order(result, approvals, first) }
  claim result.is_empty() == (approvals.row(first.first_day()) is none)
  claim if are_filed(approvals) and result.last() is some(last) {
    is_known_until(last.figures.month.last_day(), approvals, first)
  }

  var months = List<Timetable>()
  while first.plus_months(months.size) is some(month)
      and approvals.get(month.first_day()) is some(row) {
    months.push(row.timetable)
  }

  months
}

spec fn are_in_order(months: [Timetable], approvals: Approvals, first: YearMonth) -> Bool {
  (every i, timetable in months { first.months_until(timetable.figures.month) == i })
    and every month: YearMonth {
      i = first.months_until(month)
      if 0 <= i < months.size { identical(approved_month(approvals, month), some(months[i])) }
    }
}

fn slot(approvals: Approvals, months: [Timetable], date: Date, prayer: Prayer) -> Slot {
  spec is_ordered = are_filed(approvals) and are_in_order(months, approvals, date.year_month())
  claim if is_ordered and months.last() is some(last) {
    result.prayer == prayer
      and result.has_approved_times(approvals, date)
      and is_next(result.next_change, approvals, prayer, date, last.figures.month.last_day())
  }

  day = date.day - 1
  gathering = months[0].told_gathering(prayer, day)
  call = months[0].call_on(prayer, day) else panic("an approved day has every time")
  yesterday = gathering_before(approvals, date, prayer)
  Slot {
    prayer,
    begins: months[0].figures.days[day].get(prayer.start)
      else panic("an approved day has every time"),
    gathering,
    time: call.time,
    is_jumuah: call.is_jumuah,
    yesterday: if call.is_jumuah or yesterday == gathering { none } else { yesterday },
    next_change: change_after(approvals, months, date, prayer),
  }
}

// `months` begins with `date`'s.
fn change_after(approvals: Approvals, months: [Timetable], date: Date, prayer: Prayer) -> Change? {
  spec is_ordered = are_filed(approvals) and are_in_order(months, approvals, date.year_month())
  claim if is_ordered and months.last() is some(last) {
    is_next(result, approvals, prayer, date, last.figures.month.last_day())
  }

  from = months[0].told_gathering(prayer, date.day - 1)
    else gathering_beside(approvals, date, prayer)
    else panic("only a Friday has Jumu'ah")
  for i, month in months {
    invariant if is_ordered {
      every seen: Date {
        if date <= seen and date.year_month().months_until(seen.year_month()) < i {
          is_unchanged(from, approvals, seen, prayer)
        }
      }
    }

    first_day = if i == 0 { date.day } else { 0 }
    for day in first_day..month.figures.days.size {
      invariant every seen in first_day..day {
        month.figures.jumuah_for(prayer, seen) is not none
          or month.gatherings.get(prayer).get(seen) == from
      }

      to = month.told_gathering(prayer, day) else continue
      if to != from {
        time = month.time_of(prayer, day) else panic("an approved day has every time")
        return Change { prayer, date: month.figures.date_of(day), from, to, time }
      }
    }
  }

  none
}

fn soonest_changes(slots: [Slot]) -> List<Change> {
  claim are_soonest(result, slots)

  changes = slots.filter_map(it => it.next_change)
  soonest = changes.map(change => change.date).min()
  changes.filter(change => change.date == soonest)
}

fn gathering_on(approvals: Approvals, date: Date, prayer: Prayer) -> Gathering? {
  claim if are_filed(approvals) { result == approved_gathering(approvals, date, prayer) }

  row = try approvals.get(date.year_month().first_day())
  row.timetable.told_gathering(prayer, date.day - 1)
}

fn gathering_before(approvals: Approvals, date: Date, prayer: Prayer) -> Gathering? {
  claim if are_filed(approvals) { result == approved_before(approvals, date, prayer) }

  eve = try date.plus_days(-1)
  if gathering_on(approvals, eve, prayer) is some(gathering) { return gathering }
  if jumuah_on(approvals, eve, prayer) is none { return none }
  gathering_on(approvals, try eve.plus_days(-1), prayer)
}

// Thursday's gathering, for a Friday that has Jumu'ah. On the 1st that may not be approved, and
// then the first change that can be told of is from Saturday's.
fn gathering_beside(approvals: Approvals, friday: Date, prayer: Prayer) -> Gathering? {
  gathering_before(approvals, friday, prayer)
    else gathering_on(approvals, try friday.plus_days(1), prayer)
}

fn jumuah_on(approvals: Approvals, date: Date, prayer: Prayer) -> Minute? {
  claim if are_filed(approvals) { result == approved_jumuah(approvals, date, prayer) }

  row = try approvals.get(date.year_month().first_day())
  row.timetable.figures.jumuah_for(prayer, date.day - 1)
}

fn call_on(approvals: Approvals, date: Date, prayer: Prayer) -> Call? {
  claim if are_filed(approvals) { result?.time == approved_time(approvals, date, prayer) }
  claim if are_filed(approvals) and result is some(call) {
    call.is_jumuah == (approved_jumuah(approvals, date, prayer) is not none)
  }

  row = try approvals.get(date.year_month().first_day())
  row.timetable.call_on(prayer, date.day - 1)
}

// It's none on a Friday, whose own is among the day's gatherings.
pub fn coming_jumuah(approvals: Approvals, today: Date) -> Jumuah? {
  claim if are_filed(approvals) { is_coming(result, approvals, today) }

  for offset in 1..=6 {
    date = today.plus_days(offset) else continue
    if calendar.is_friday(date) and jumuah_on(approvals, date, :dhuhr) is some(time) {
      return Jumuah { date, time }
    }
  }

  none
}

// A gathering stays the next one until its own minute is over.
pub fn upcoming(approvals: Approvals, clock: MosqueClock, now: Moment) -> Upcoming? {
  claim if are_filed(approvals) { is_upcoming(result, approvals, clock, now) }

  today = clock.today(now)
  for offset in -1..=1 {
    if offset == 0 and not approvals.has(today.year_month().first_day()) { return none }
    date = today.plus_days(offset) else continue
    for prayer in Prayer.all {
      Call { time, is_jumuah } = call_on(approvals, date, prayer) else continue
      minutes_left = clock.minutes_until(date, time, now)
      if minutes_left < 0 { continue }
      return Upcoming { prayer, date, time, minutes_left, is_jumuah }
    }
  }

  none
}

// The rest says what the claims above mean, in terms of dates and the saved approvals alone.

// The approved timetable whose own figures are for `month`.
pub spec fn approved_month(approvals: Approvals, month: YearMonth) -> Timetable? {
  timetable = (try approvals.row(month.first_day())).timetable
  if timetable.figures.month == month { timetable } else { none }
}

spec fn approved_day(approvals: Approvals, date: Date) -> Day? {
  (try approved_month(approvals, date.year_month())).figures.days.get(date.day - 1)
}

spec fn approved_jumuah(approvals: Approvals, date: Date, prayer: Prayer) -> Minute? {
  if prayer is :dhuhr { approved_day(approvals, date)?.jumuah } else { none }
}

// Dhuhr has none on a day that has Jumu'ah.
spec fn approved_gathering(approvals: Approvals, date: Date, prayer: Prayer) -> Gathering? {
  if approved_jumuah(approvals, date, prayer) is not none { return none }
  (try approved_month(approvals, date.year_month())).gatherings.get(prayer).get(date.day - 1)
}

// The gathering that `date`'s is compared with. After a Jumu'ah, Saturday's Dhuhr goes by
// Thursday's.
spec fn approved_before(approvals: Approvals, date: Date, prayer: Prayer) -> Gathering? {
  eve = try date.plus_days(-1)
  compared = if approved_jumuah(approvals, eve, prayer) is none {
    eve
  } else {
    try eve.plus_days(-1)
  }

  approved_gathering(approvals, compared, prayer)
}

// The gathering that the next change is from. That's the day's own, unless it has Jumu'ah.
spec fn usual_gathering(approvals: Approvals, date: Date, prayer: Prayer) -> Gathering? {
  if approved_jumuah(approvals, date, prayer) is none {
    return approved_gathering(approvals, date, prayer)
  }

  approved_before(approvals, date, prayer)
    else approved_gathering(approvals, try date.plus_days(1), prayer)
}

// The day has that gathering, or else is passed over.
spec fn is_unchanged(usual: Gathering?, approvals: Approvals, date: Date, prayer: Prayer) -> Bool {
  approved_jumuah(approvals, date, prayer) is not none
    or approved_gathering(approvals, date, prayer) == usual
}

spec fn approved_time(approvals: Approvals, date: Date, prayer: Prayer) -> Int? {
  if approved_jumuah(approvals, date, prayer) is some(time) { return Int(time) }
  match try approved_gathering(approvals, date, prayer) {
    :shared(time) => time
    :following(minutes) => (try approved_day(approvals, date)?.get(prayer.start)) + minutes
  }
}

// Each prayer has its slot, and each time is the one that's approved for this date.
pub spec fn Schedule.has_approved_times(self, approvals: Approvals, date: Date) -> Bool {
  day = approved_day(approvals, date) else return false
  are_slots_right = @slots.size == Prayer.all.size and every i, slot in @slots {
    slot.prayer == Prayer.all[i] and slot.has_approved_times(approvals, date)
  }

  are_slots_right
    and @sunrise == day.sunrise
    and approved_month(approvals, date.year_month())?.figures.notice == @notice
}

spec fn Slot.has_approved_times(self, approvals: Approvals, date: Date) -> Bool {
  before = approved_before(approvals, date, @prayer)
  approved_day(approvals, date)?.get(@prayer.start) == @begins
    and @yesterday == (if @gathering is none or before == @gathering { none } else { before })
    and approved_gathering(approvals, date, @prayer) == @gathering
    and approved_time(approvals, date, @prayer) == @time
    and @is_jumuah == (approved_jumuah(approvals, date, @prayer) is not none)
}

// Every month from `first` to the one that ends on `last` is approved, and the next isn't.
spec fn is_known_until(last: Date, approvals: Approvals, first: YearMonth) -> Bool {
  first <= last.year_month() and last == last.year_month().last_day() and every month: YearMonth {
    if first <= month <= last.year_month() {
      approved_month(approvals, month) is not none
    } else if last.year_month().months_until(month) == 1 {
      approved_month(approvals, month) is none
    }
  }
}

// `change` is the first day after `date` on which the prayer has another gathering. It's none if
// there's no such day up to `last`.
spec fn is_next(
  change: Change?,
  approvals: Approvals,
  prayer: Prayer,
  date: Date,
  last: Date,
) -> Bool {
  gathering = usual_gathering(approvals, date, prayer)
  if change is some(found) {
    found.prayer == prayer
      and date < found.date <= last
      and gathering == found.from
      and found.to != found.from
      and approved_gathering(approvals, found.date, prayer) == found.to
      and approved_time(approvals, found.date, prayer) == found.time
      and every day: Date {
        if date <= day < found.date { is_unchanged(gathering, approvals, day, prayer) }
      }
  } else {
    every day: Date {
      if date <= day <= last { is_unchanged(gathering, approvals, day, prayer) }
    }
  }
}

spec fn are_soonest(changes: [Change], slots: [Slot]) -> Bool {
  has_no_others = every change in changes {
    is_soonest(change, slots) and any slot in slots { slot.next_change == change }
  }

  has_no_others and every slot in slots {
    if slot.next_change is some(change) {
      changes.has(change) or any sooner in changes { sooner.date < change.date }
    }
  }
}

spec fn is_soonest(change: Change, slots: [Slot]) -> Bool {
  every slot in slots {
    if slot.next_change is some(other) { change.date <= other.date }
  }
}

// Each prayer's next change is the first, and `next_changes` has just the soonest of those.
pub spec fn Schedule.has_first_changes(self, approvals: Approvals, date: Date) -> Bool {
  is_known_until(@known_until, approvals, date.year_month())
    and are_soonest(@next_changes, @slots)
    and every slot in @slots {
      is_next(slot.next_change, approvals, slot.prayer, date, @known_until)
    }
}

// Of the approved gatherings from yesterday's to tomorrow's, `next` is the first that isn't over.
// If today's aren't approved, they'd come before tomorrow's, so only yesterday's can be the next.
pub spec fn is_upcoming(
  next: Upcoming?,
  approvals: Approvals,
  clock: MosqueClock,
  now: Moment,
) -> Bool {
  today = clock.today(now)
  is_today_known = approved_month(approvals, today.year_month()) is not none
  is_to_come = if next is some(found) {
    approved_time(approvals, found.date, found.prayer) == found.time
      and found.is_jumuah == (approved_jumuah(approvals, found.date, found.prayer) is not none)
      and found.minutes_left == clock.minutes_until(found.date, found.time, now)
      and found.minutes_left >= 0
      and (is_today_known or found.date < today)
  } else {
    true
  }

  is_to_come and every offset in -1..=1 {
    every prayer: Prayer {
      if (is_today_known or offset < 0)
          and today.plus_days(offset) is some(date)
          and approved_time(approvals, date, prayer) is some(time) {
        clock.minutes_until(date, time, now) < 0
          or (next is some(found)
            and (found.date < date or (found.date == date and Int(found.prayer) <= Int(prayer))))
      }
    }
  }
}

// It's the approved Jumu'ah of a Friday in the next six days, and is none only if there isn't one.
pub spec fn is_coming(jumuah: Jumuah?, approvals: Approvals, today: Date) -> Bool {
  if jumuah is some(found) {
    1 <= time.days_between(today, found.date) <= 6
      and found.date.weekday() == 5
      and approved_day(approvals, found.date)?.jumuah == found.time
  } else {
    every offset in 1..=6 {
      if today.plus_days(offset) is some(date) and date.weekday() == 5 {
        approved_day(approvals, date)?.jumuah is none
      }
    }
  }
}

// The harm to avoid: someone reads the next change, and on a day before it comes at today's time,
// or as long after the prayer's start as today. They find that the gathering has moved. A day
// with Jumu'ah has its own time, and someone who reads it that day remembers Thursday's Dhuhr.
pub proof fn no_change_comes_unannounced(
  told: Schedule,
  approvals: Approvals,
  today: Date,
  day: Date,
  prayer: Prayer,
) {
  require told.has_approved_times(approvals, today) and told.has_first_changes(approvals, today)
  require today <= day <= told.known_until
  require told.next_changes.all(change => day < change.date)
  require approved_jumuah(approvals, day, prayer) is none
  claim approved_gathering(approvals, day, prayer)
    == (told.slots[Int(prayer)].gathering else usual_gathering(approvals, today, prayer))
  claim if told.slots[Int(prayer)].gathering is some(:shared(_)) {
    approved_time(approvals, day, prayer) == told.slots[Int(prayer)].time
  }

  // The prayer's own slot says how long today's gathering lasts.
  own = told.slots[Int(prayer)]
  prove own.prayer == prayer and approved_gathering(approvals, today, prayer) == own.gathering
}

// The opposite harm: someone is told of a change, and the prayer only drifts with its start.
pub proof fn drift_is_never_announced(
  told: Schedule,
  approvals: Approvals,
  today: Date,
  change: Change,
) {
  require told.has_first_changes(approvals, today) and told.next_changes.has(change)
  claim every eve: Date {
    if today <= eve < change.date
        and approved_gathering(approvals, eve, change.prayer) is some(:following(minutes)) {
      approved_gathering(approvals, change.date, change.prayer) != some(:following(minutes))
    }
  }
}

// The harm that Jumu'ah's time is there to prevent: Friday's congregation is told to come at
// Dhuhr's, or that Jumu'ah is a change.
pub proof fn friday_is_given_its_own_time(
  told: Schedule,
  next: Upcoming,
  approvals: Approvals,
  clock: MosqueClock,
  now: Moment,
) {
  spec today = clock.today(now)

  require told.has_approved_times(approvals, today) and is_upcoming(next, approvals, clock, now)

  claim if approved_day(approvals, today)?.jumuah is some(time) {
    midday = told.slots[Int(Prayer.dhuhr)]
    midday.time == time
      and midday.is_jumuah
      and midday.gathering is none
      and midday.yesterday is none
  }

  claim if next.prayer is :dhuhr and approved_day(approvals, next.date)?.jumuah is some(time) {
    next.time == time and next.is_jumuah
  }
}

pub proof fn jumuah_is_never_announced(told: Schedule, approvals: Approvals, today: Date) {
  require told.has_first_changes(approvals, today)
  claim every slot in told.slots {
    if slot.next_change is some(change) and change.prayer is :dhuhr {
      approved_day(approvals, change.date)?.jumuah is none
    }
  }
}
