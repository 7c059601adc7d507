import ./prayers
import ./samples { at, delays, no_precedents, sample, sharing, short_nights }

fn repeated(runs: [(Int, Int)]) -> List<Gathering> {
  runs.flat_map(((days, time)) => sharing(days, time))
}

fn planned() -> Timetable {
  plan(sample(), no_precedents) else panic("the sample is complete")
}

test "the sample month has the gatherings that were worked out by hand" {
  gatherings = planned().gatherings
  expect gatherings.fajr == repeated([(16, at(5, 15)), (15, at(4, 45))])
  expect gatherings.dhuhr == repeated([(31, at(12, 30))])
  expect gatherings.asr == repeated([(26, at(16, 0)), (5, at(16, 30))])
  expect gatherings.maghrib == repeated([(13, at(18, 0)), (15, at(18, 15)), (3, at(18, 30))])
  expect gatherings.isha == repeated([(31, at(20, 0))])
}

test "a month with a missing time has no timetable, but sunrise may be left out" {
  mark = each(prayers.Mark.all)
  var typed = sample()
  typed.days[30].set(mark, none)
  expect (plan(typed, no_precedents) is not none) == (mark is :sunrise)
}

test "a window with no quarter hour in it isn't stretched" {
  var typed = sample()
  typed.rules.maghrib = delays(5, 10)
  expect plan(typed, no_precedents) is none
}

test "Fajr gathers before sunrise, however long its delay may be" {
  var typed = sample()
  typed.rules.fajr = delays(60, 240)
  times = plan_prayer(typed, :fajr, Precedent { carried: :shared(at(7, 0)) })
    else panic("there's room before sunrise")
  for i, day in typed.days {
    expect times[i] is :shared(time) and time < (day.sunrise else 0)
  }
}

test "a day whose prayers are out of order has no timetable" {
  var typed = sample()
  typed.days[4].asr = at(12, 5)
  expect plan_prayer(typed, :dhuhr, Precedent {}) is none
}

test "Isha can gather after midnight" {
  var typed = sample()
  for edit day in typed.days { day.isha = at(23, 55) }
  expect plan_prayer(typed, :isha, Precedent {}) == sharing(31, at(24, 15))
}

test "a timetable isn't sound with a time outside its window, or a needless change" {
  expect planned().is_sound()
  var altered = planned()
  altered.gatherings.dhuhr = each(
    sharing(31, at(12, 15)),
    sharing(31, at(12, 31)),
    sharing(30, at(12, 30)),
    repeated([(15, at(12, 30)), (16, at(12, 45))]),
  )
  expect not altered.is_sound()
}

test "Isha gathers before the next morning's Fajr, even if a later time would save a change" {
  var typed = short_nights()
  typed.rules.isha = delays(0, 150)
  for edit day in typed.days[20..] { day.fajr = at(1, 40) }
  for edit day in typed.days[25..] { day.isha = at(25, 20) }
  expect plan_prayer(typed, :isha, Precedent {}) == repeated([(25, at(23, 0)), (6, at(25, 30))])
}

test "Isha may gather in the minute before Fajr, but not in the same one" {
  var typed = short_nights()
  typed.days[9].isha = at(25, 20)
  expect plan_prayer(typed, :isha, Precedent {}) is none
  typed.days[10].fajr = at(1, 31)
  expect plan_prayer(typed, :isha, Precedent {}) is some(times) and times[9] == :shared(at(25, 30))
}

test "on the month's last night, that day's own Fajr stands in for the next" {
  var typed = short_nights()
  typed.rules.isha = delays(0, 60)
  typed.days[30].isha = at(25, 5)
  expect plan_prayer(typed, :isha, Precedent {}) == repeated([(30, at(23, 0)), (1, at(25, 15))])
}

test "each prayer carries over its own time, unless its published gatherings are still the best" {
  // These two could be at any of three times all month, with no change.
  var typed = sample(), precedents = no_precedents
  typed.rules.isha = delays(10, 80)
  precedents.dhuhr.carried = :shared(at(13, 0))
  precedents.isha.carried = :shared(at(20, 15))
  expect plan(typed, precedents) is some(it)
    and (it.gatherings.dhuhr[0], it.gatherings.isha[0]) == (:shared(at(13, 0)), :shared(at(20, 15)))

  precedents.dhuhr.published = sharing(31, at(12, 45))
  expect plan(typed, precedents)?.gatherings.dhuhr == precedents.dhuhr.published
}

test "a timetable that was saved as clock times loads with the same gatherings" {
  month = planned()
  times = prayers.for_each(prayer => List.filled_by(31, day => month.time_of(prayer, day) else 0))
  var saved = List<u8>()
  bytes.write_row(TimetableV1 { figures: sample(), gatherings: times }, edit saved)
  expect bytes.read_row<Timetable>(saved) == month
}
