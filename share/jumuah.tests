import ./samples { at, march_fridays, no_precedents, sample, with_jumuah }
import ./timetable

test "Jumu'ah is at any minute from Dhuhr's start to the one before Asr's" {
  // On the 5th, those are 12:10 and 15:24.
  for time in at(9, 0)..at(21, 0) {
    expect (timetable.plan(with_jumuah([5], time), no_precedents) is not none)
      == (at(12, 10) <= time <= at(15, 23))
  }
}

test "each Friday that's in the way is named" {
  var typed = with_jumuah(march_fridays, at(13, 20))
  expect obstacles(typed).is_empty()
  typed.days[11].jumuah = at(12, 9)
  typed.days[25].jumuah = at(15, 45)
  expect obstacles(typed) == [
    "On 12 March, Jumu'ah would gather at 12:09, before Dhuhr begins at 12:10. Check both times.",
    "On 26 March, Jumu'ah would gather at 15:45, which isn't before Asr at 15:45. Check both times.",
  ]
}

test "Jumu'ah isn't an obstacle while the times around it have yet to be typed" {
  expect obstacles(figures.blank_after(with_jumuah([26], at(13, 45)), samples.april)).is_empty()
}

test "Dhuhr is planned through the Fridays, so no run changes" {
  expect timetable.plan(with_jumuah(march_fridays, at(13, 22)), no_precedents) is some(planned)
    and planned.gatherings == timetable.plan(sample(), no_precedents)?.gatherings
    and planned.change_count() == 4
}

test "a timetable isn't sound with a Jumu'ah that's out of its hours, or not on a Friday" {
  var month =
    timetable.plan(with_jumuah([5], at(13, 20)), no_precedents) else panic("the sample is complete")
  expect month.is_sound()
  (day, time) = each((4, at(12, 9)), (4, at(15, 24)), (3, at(13, 20)), (5, at(13, 20)))
  month.figures.days[day].jumuah = time
  expect not month.is_sound()
}
