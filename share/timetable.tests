import ./prayers
import ./samples {
  at, delays, no_past, no_precedents, period, planned, runs_in_words, sample, sharing, short_nights,
}

fn repeated(parts: [(Int, Int)]) -> List<Gathering> {
  parts.flat_map(((days, time)) => sharing(days, time))
}

test "the sample month has the gatherings that were worked out by hand" {
  gatherings = planned(sample()).gatherings
  expect gatherings.fajr == repeated([(16, at(5, 15)), (15, at(4, 45))])
  expect gatherings.dhuhr == repeated([(31, at(12, 30))])
  expect gatherings.asr == repeated([(26, at(16, 0)), (5, at(16, 30))])
  expect gatherings.maghrib == repeated([(13, at(18, 0)), (15, at(18, 15)), (3, at(18, 30))])
  expect gatherings.isha == repeated([(31, at(20, 0))])
}

test "a month with a missing time has no timetable, but sunrise and Jumu'ah may be left out" {
  mark = each(prayers.Mark.all)
  var typed = sample()
  typed.days[30].set(mark, none)
  expect (plan(typed, no_precedents, no_past) is not none) == (mark is :sunrise | :jumuah)
}

test "a window with no quarter hour in it isn't stretched" {
  var typed = sample()
  typed.rules.maghrib = delays(5, 10)
  expect plan(typed, no_precedents, no_past) is none
}

test "Fajr gathers before sunrise, however long its delay may be" {
  var typed = sample()
  typed.rules.fajr = delays(60, 240)
  times = plan_prayer(typed, :fajr, Precedent { carried: :shared(at(7, 0)) }, no_past)
    else panic("there's room before sunrise")
  for i, day in typed.days {
    expect times[i] is :shared(time) and time < (day.sunrise else 0)
  }
}

test "a day whose prayers are out of order has no timetable" {
  var typed = sample()
  typed.days[4].asr = at(12, 5)
  expect plan_prayer(typed, :dhuhr, Precedent {}, no_past) is none
}

test "Isha can gather after midnight" {
  var typed = sample()
  for edit day in typed.days { day.isha = at(23, 55) }
  expect plan_prayer(typed, :isha, Precedent {}, no_past) == sharing(31, at(24, 15))
}

test "a timetable isn't sound with a time outside its window, or a needless change" {
  expect planned(sample()).is_sound(no_past)
  var altered = planned(sample())
  altered.gatherings.dhuhr = each(
    sharing(31, at(12, 15)),
    sharing(31, at(12, 31)),
    sharing(30, at(12, 30)),
    repeated([(15, at(12, 30)), (16, at(12, 45))]),
  )
  expect not altered.is_sound(no_past)
}

test "Isha gathers before the next morning's Fajr, even if a later time would save a change" {
  var typed = short_nights()
  typed.rules.isha = delays(0, 150)
  for edit day in typed.days[20..] { day.fajr = at(1, 40) }
  for edit day in typed.days[25..] { day.isha = at(25, 20) }
  expect plan_prayer(typed, :isha, Precedent {}, no_past)
    == repeated([(25, at(23, 0)), (6, at(25, 30))])
}

test "Isha may gather in the minute before Fajr, but not in the same one" {
  var typed = short_nights()
  typed.days[9].isha = at(25, 20)
  expect plan_prayer(typed, :isha, Precedent {}, no_past) is none
  typed.days[10].fajr = at(1, 31)
  expect plan_prayer(typed, :isha, Precedent {}, no_past) is some(times)
    and times[9] == :shared(at(25, 30))
}

test "on the month's last night, that day's own Fajr stands in for the next" {
  var typed = short_nights()
  typed.rules.isha = delays(0, 60)
  typed.days[30].isha = at(25, 5)
  expect plan_prayer(typed, :isha, Precedent {}, no_past)
    == repeated([(30, at(23, 0)), (1, at(25, 15))])
}

test "each prayer carries over its own time, unless its published gatherings are still the best" {
  // These two could be at any of three times all month, with no change.
  var typed = sample(), precedents = no_precedents
  typed.rules.isha = delays(10, 80)
  precedents.dhuhr.carried = :shared(at(13, 0))
  precedents.isha.carried = :shared(at(20, 15))
  expect plan(typed, precedents, no_past) is some(it)
    and (it.gatherings.dhuhr[0], it.gatherings.isha[0]) == (:shared(at(13, 0)), :shared(at(20, 15)))

  precedents.dhuhr.published = sharing(31, at(12, 45))
  expect plan(typed, precedents, no_past)?.gatherings.dhuhr == precedents.dhuhr.published
}

test "a timetable that was saved as clock times loads with the same gatherings" {
  month = planned(sample())
  times = prayers.for_each(prayer => List.filled_by(31, day => month.time_of(prayer, day) else 0))
  var saved = List<u8>()
  bytes.write_row(TimetableV1 { figures: sample(), gatherings: times }, edit saved)
  expect bytes.read_row<Timetable>(saved) == month
}

fn runs_with(
  prayer: Prayer,
  added: figures.Period,
  precedent: Precedent = Precedent {},
) -> List<Text> {
  runs_in_words(
    plan_prayer(sample().with_period(prayer, added), prayer, precedent, no_past) else []
  )
}

test "a period's edge is a change only if no quarter hour suits both sides" {
  expect runs_with(:isha, period(1, 9, delays(45, 75))) == ["1–9 20:15", "10–31 20:00"]
  expect runs_with(:isha, period(1, 9, delays(30, 75))) == ["1–31 20:00"]
}

test "following is a change from sharing, even at the same clock time" {
  expect runs_with(:dhuhr, period(10, 12, :follows(20)))
    == ["1–9 12:30", "10–12 20 minutes after it begins", "13–31 12:30"]
}

test "a run that ends before a following period takes its soonest time" {
  // Asr is getting later, and 16:00 would also do.
  expect runs_with(:asr, period(6, 31, :follows(15)))
    == ["1–5 15:45", "6–31 15 minutes after it begins"]
}

test "last month's time isn't carried past a following period" {
  expect runs_with(:dhuhr, period(1, 2, :follows(50)), precedent: Precedent {
    carried: :shared(at(13, 0)),
  }) == ["1–2 50 minutes after it begins", "3–31 12:30"]
}

test "correcting a following day's earliest time moves no published run" {
  var typed = sample().with_period(:dhuhr, period(1, 2, :follows(5)))
  published = List.filled(2, Gathering.following(5)) + sharing(29, at(13, 0))
  typed.days[1].dhuhr = at(12, 11)
  expect plan_prayer(typed, :dhuhr, Precedent { published }, no_past) == published
}

test "a timetable isn't sound if it follows by other minutes, or on other days" {
  var month = planned(sample().with_period(:dhuhr, period(10, 12, :follows(20))))
  expect month.is_sound(no_past)
  (day, gathering) =
    each((9, Gathering.following(21)), (9, :shared(at(12, 30))), (8, :following(20)))
  month.gatherings.dhuhr[day] = gathering
  expect not month.is_sound(no_past)
}
