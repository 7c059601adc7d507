import ../share/figures { Figures }
import ../share/samples { april, at, march, planned, sample }
import ./neighbours
import ./state { Approval, Stamp }

const utc_clock = MosqueClock("UTC")

fn approved(months: [Figures]) -> Approvals {
  var approvals = state.State {}.approvals
  for figures in months {
    stamp = Stamp { user_id: "yusuf", at: Moment.epoch() }
    approvals.put(figures.month.first_day(), Approval {
      timetable: planned(figures),
      revision: 1,
      approved: stamp,
    })
  }

  approvals
}

fn moment(utc: Str) -> Moment { time.parse("2027-{utc}Z") else panic("not a time") }

fn schedule_at(utc: Str, months: [Figures] = [sample()], zone_name: Str = "UTC") -> Schedule {
  schedule(approved(months), MosqueClock(zone_name), moment(utc)) else panic("it isn't approved")
}

fn upcoming_at(utc: Str, months: [Figures] = [sample()], zone_name: Str = "UTC") -> Upcoming? {
  upcoming(approved(months), MosqueClock(zone_name), moment(utc))
}

fn on(month: Int, day: Int) -> Date { Date { year: 2027, month, day } }

fn next_up(shown: Upcoming?) -> (Prayer, Int)? { shown.map(it => (it.prayer, it.minutes_left)) }

test "the next change is the first after today, and today's own is shown as new" {
  expect schedule_at("03-13T23:59:00").next_changes == [
    Change {
      prayer: :maghrib,
      date: on(3, 14),
      from: :shared(at(18, 0)),
      to: :shared(at(18, 15)),
      time: at(18, 15),
    },
  ]
  on_14th = schedule_at("03-14T00:00:00")
  expect on_14th.next_changes == [
    Change {
      prayer: :fajr,
      date: on(3, 17),
      from: :shared(at(5, 15)),
      to: :shared(at(4, 45)),
      time: at(4, 45),
    },
  ]
  expect on_14th.slots.map(it => it.yesterday) == [none, none, none, some(:shared(at(18, 0))), none]
}

test "a change is found in the next month, but not beyond one that isn't approved" {
  both = schedule_at("03-30T12:00:00", [sample(), sample(april)])
  expect both.next_changes.map(it => (it.prayer, it.date))
    == [(:fajr, on(4, 1)), (:asr, on(4, 1)), (:maghrib, on(4, 1))]
  expect both.known_until == on(4, 30)

  with_gap = schedule_at("03-30T12:00:00", [sample(), sample(YearMonth { year: 2027, month: 5 })])
  expect with_gap.next_changes.is_empty() and with_gap.known_until == on(3, 31)
}

test "a gathering is the next one until its minute is over" {
  expect next_up(upcoming_at("03-01T12:28:30")) == (:dhuhr, 2)
  expect next_up(upcoming_at("03-01T12:30:59")) == (:dhuhr, 0)
  expect next_up(upcoming_at("03-01T12:31:00")) == (:asr, 209)
}

test "after Isha comes tomorrow's Fajr, if that's approved" {
  expect upcoming_at("03-16T21:00:00")
    == Upcoming { prayer: :fajr, date: on(3, 17), time: at(4, 45), minutes_left: 465 }
  expect upcoming_at("03-31T21:00:00") is none
}

test "tomorrow's Fajr isn't called the next gathering while today's are unknown" {
  expect upcoming_at("03-31T09:00:00", [sample(april)]) is none
}

test "just after midnight, last night's late Isha is still to come" {
  var late = sample()
  for edit day in late.days { day.isha = at(23, 55) }
  expect next_up(upcoming_at("03-02T00:05:00", [late])) == (:isha, 10)
}

test "the day is the mosque's, and a wait allows for the clocks going forward" {
  expect schedule_at("03-16T19:00:00", zone_name: "Asia/Dhaka").slots[0].time == at(4, 45)
  expect next_up(upcoming_at("03-27T23:00:00", zone_name: "Europe/London")) == (:fajr, 4 * 60 + 45)
}

expect schedule(approved([sample(april)]), utc_clock, march.last_day().start_of_day()) is none

// The model is a wall calendar with a line for each day, from December 2027 to March 2028. That
// takes in a new year, a leap day and two months that end on a Friday. `gatherings` has Dhuhr as
// it's planned, and `times` has Jumu'ah's in its place.
data Line {
  date: Date,
  gatherings: List<Gathering>,
  times: List<Int>,
  is_approved: Bool,
  is_jumuah: Bool = false,
}

// The gathering that's written on the line for the prayer at `i`.
fn Line.written(self, i: Int) -> Gathering? {
  if @is_jumuah and i == 1 { none } else { @gatherings[i] }
}

fn Line.all_written(self) -> List<Gathering?> { List.filled_by(5, i => @written(i)) }

const calendar_start = Date { year: 2027, month: 12, day: 1 }
const calendar_days = 31 + 31 + 29 + 31

type MonthIndex = Int where 0 <= it < 4

// A prayer moves by a quarter hour or moves back, or else it begins or ceases to follow. A
// following one moves by 15 minutes too. A negative `day` counts from the end of the month.
data Move { prayer: Prayer, month: MonthIndex, day: Int, is_switch: Bool } where -3 <= day <= 3

// `jumuahs` says in turn whether each Friday has one, and then starts over.
fn wall_calendar(moves: [Move], unapproved: MonthIndex?, jumuahs: [Bool]) -> List<Line> {
  var lines = List<Line>(), is_moved = [false; 5], follows = [false; 5]
  usual = [at(5, 0), at(13, 0), at(16, 0), at(18, 0), at(23, 45)]
  for offset in 0..calendar_days {
    date = calendar_start.plus_days(offset) else panic("it's in range")
    (month, length) = (date.month % 12, date.year_month().last_day().day)
    for move in moves {
      if move.month == month and move.day.floor_mod(length) == date.day - 1 {
        edit flags = if move.is_switch { follows } else { is_moved }
        flags[Int(move.prayer)] = not flags[Int(move.prayer)]
      }
    }

    var line = Line { date, gatherings: [], times: [], is_approved: unapproved != month }
    for i, prayer in Prayer.all {
      extra = if is_moved[i] { 15 } else { 0 }
      begins = samples.sample_day(date.day - 1).get(prayer.start) else panic("it has every time")
      line.gatherings.push(if follows[i] { :following(extra) } else { :shared(usual[i] + extra) })
      line.times.push(extra + if follows[i] { begins } else { usual[i] })
    }

    if offset % 7 == 2 and not jumuahs.is_empty() and jumuahs[offset / 7 % jumuahs.size] {
      line.is_jumuah = true
      line.times[1] = at(13, 20) + offset / 7
    }

    lines.push(line)
  }

  lines
}

fn approvals_of(lines: [Line]) -> Approvals {
  var approvals = state.State {}.approvals
  for first in lines.filter(line => line.is_approved and line.date.day == 1) {
    days = lines.filter(line => line.date.month == first.date.month)
    gatherings = prayers.for_each(prayer => days.map(line => line.gatherings[Int(prayer)]))
    var figures = sample(first.date.year_month())
    for i, line in days {
      if line.is_jumuah { figures.days[i].jumuah = line.times[1] }
    }

    approvals.put(first.date, Approval {
      timetable: Timetable { figures, gatherings },
      revision: 1,
      approved: Stamp { user_id: "yusuf", at: Moment.epoch() },
    })
  }

  approvals
}

// How the prayer's gathering on that line differs from the last one that's written above it.
fn change_read_off(lines: [Line], offset: Int, i: Int) -> Change? {
  line = lines[offset]
  above = try lines[..offset].last_where(it => not it.is_approved or it.written(i) is not none)
  (from, to) = (try above.written(i), try line.written(i))
  if not above.is_approved or from == to { return none }
  Change { prayer: Prayer.all[i], date: line.date, from, to, time: line.times[i] }
}

// `now` counts minutes from the calendar's start.
fn upcoming_read_off(lines: [Line], now: Int) -> Upcoming? {
  for offset, line in lines[..min(now / 1440 + 2, lines.size)] {
    if offset == now / 1440 and not line.is_approved { return none }
    for i, time in line.times {
      minutes_left = offset * 1440 + time - now
      if line.is_approved and minutes_left >= 0 {
        is_jumuah = line.written(i) is none
        return Upcoming { prayer: Prayer.all[i], date: line.date, time, minutes_left, is_jumuah }
      }
    }
  }

  none
}

test "on every day, visitors are told what a wall calendar would show" (
  moves: List<Move>,
  unapproved: MonthIndex?,
  minute: u16,
  jumuahs: List<Bool>,
) {
  lines = wall_calendar(moves, unapproved, jumuahs)
  changes =
    List.filled_by(lines.size, offset => List.filled_by(5, i => change_read_off(lines, offset, i)))
  approvals = approvals_of(lines)
  for offset, line in lines {
    now = offset * 1440 + Int(minute) % 1440
    instant = calendar_start.start_of_day() + 1m * now
    told = schedule(approvals, utc_clock, instant)
    expect (told is not none) == line.is_approved
    expect upcoming(approvals, utc_clock, instant) == upcoming_read_off(lines, now)
    friday = lines[offset + 1..min(offset + 7, lines.size)].first_where(
      it => it.is_jumuah and it.is_approved
    )
    expect coming_jumuah(approvals, line.date)
      == friday.map(it => Jumuah { date: it.date, time: it.times[1] })
    shown = told else continue

    rest = lines[offset..]
    known = rest[..(rest.find_where(later => not later.is_approved) else rest.size)]
    expect shown.slots.map(it => it.gathering) == line.all_written()
    expect shown.slots.map(it => it.time) == line.times
    expect shown.slots.map(it => it.is_jumuah) == line.all_written().map(it => it is none)
    to_come = changes[offset + 1..offset + known.size].map(day => day.filter_map(it => it))
    expect shown.next_changes == (to_come.first_where(day => not day.is_empty()) else [])
    expect shown.known_until == known.last()?.date
    for i, slot in shown.slots {
      expect slot.next_change
        == changes[offset + 1..offset + known.size].filter_map(day => day[i]).first()
      expect slot.yesterday == changes[offset][i]?.from
    }
  }
}

test "each month's timetable has the times and marks that a wall calendar would show" (
  moves: List<Move>,
  unapproved: MonthIndex?,
  jumuahs: List<Bool>,
) {
  lines = wall_calendar(moves, unapproved, jumuahs)
  var db = state.State {}
  db.approvals = approvals_of(lines)
  for offset, line in lines {
    shown = db.published(line.date.year_month()) else continue
    last_told = neighbours.last_told_before(db, line.date.year_month())
    for i, prayer in Prayer.all {
      expect shown.call_on(prayer, line.date.day - 1)
        == Call { time: line.times[i], is_jumuah: line.written(i) is none }
      expect shown.is_marked(prayer, line.date.day - 1, last_told.get(prayer))
        == (change_read_off(lines, offset, i) is not none)
    }
  }
}

test "when a month begins with Jumu'ah, Saturday goes by the last one's Thursday, if that's approved" {
  // Dhuhr is 12:30 in September. In October it's 12:45 on Friday the 1st, then 13:00, and 13:15.
  var october = sample(YearMonth { year: 2027, month: 10 })
    .with_rule(:dhuhr, samples.delays(65, 65))
    .with_period(:dhuhr, samples.period(1, 1, samples.delays(35, 35)))
    .with_period(:dhuhr, samples.period(2, 9, samples.delays(50, 50)))
  october.days[0].jumuah = at(13, 20)
  both = [sample(YearMonth { year: 2027, month: 9 }), copy october]
  for day in ["09-30", "10-01"] {
    expect schedule_at("{day}T09:00:00", both).slots[1].next_change.map(it => (it.date, it.from))
      == (on(10, 2), :shared(at(12, 30)))
  }

  expect schedule_at("10-02T09:00:00", both).slots[1].yesterday == some(:shared(at(12, 30)))
  expect schedule_at("10-02T09:00:00", [copy october]).slots[1].yesterday is none
  expect schedule_at("10-01T09:00:00", [october]).slots[1].next_change.map(it => (it.date, it.from))
    == (on(10, 10), :shared(at(13, 0)))
}

test "the calendar's first and last days have no day beyond them" {
  (utc, month) = each(
    ("0000-01-01T00:00:00Z", YearMonth { year: 0, month: 1 }),
    ("9999-12-31T12:00:00Z", YearMonth { year: 9999, month: 12 }),
  )

  now = time.parse(utc) else panic("not a time")
  expect schedule(approved([sample(month)]), utc_clock, now)?.known_until == month.last_day()
}
