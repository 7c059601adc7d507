import ./clock
import ./samples { at, sample, with_jumuah }

// The clocks at each noon in March.
const utc = List.filled(31, 0)
const london = List.filled(27, 0) + List.filled(4, 60)

test "one mistyped time raises one doubt" {
  var typed = sample()
  expect about(typed, utc).is_empty()
  typed.days[8].fajr = at(5, 44)
  expect about(typed, utc) == [
    Doubt {
      day: 8,
      mark: :fajr,
      reason: "Fajr on 9 March is 58 minutes later than the day before.",
    },
  ]
}

test "a slip on the day after another is pointed out too" {
  var typed = sample()
  typed.days[29].isha = at(19, 9)
  typed.days[30].isha = at(21, 40)
  expect about(typed, utc).map(doubt => doubt.day) == [29, 30]
}

test "Jumu'ah raises no doubt, though its time isn't last week's" {
  var typed = with_jumuah([5, 19], at(13, 20))
  typed.days[11].jumuah = at(14, 45)
  expect about(typed, utc).is_empty()
}

type SlipDay = Int where 1 <= it <= 26
type SlipSize = Int where -3 <= it <= 3

test "of a few days in a row, just those with a slip are pointed out" (
  first: SlipDay,
  sizes: (SlipSize, SlipSize, SlipSize, SlipSize),
) {
  mark = each(daily_marks)
  var typed = sample(), wrong_days = List<Int>(), previous = 0
  for i, size in [sizes.0, sizes.1, sizes.2, sizes.3] {
    // Two days that are out by just as much look like a real shift.
    if size != 0 and size == previous { return }
    previous = size
    if size == 0 { continue }
    typed.days[first + i].set(mark, (typed.days[first + i].get(mark) else 0) + 45 * size)
    wrong_days.push(first + i)
  }

  expect about(typed, utc).map(doubt => (doubt.day, doubt.mark))
    == wrong_days.map(day => (day, mark))
}

test "a change of the clocks raises no doubt, unless a time was left behind" {
  var typed = sample()
  for edit day in typed.days[27..] {
    for mark in daily_marks { day.set(mark, (day.get(mark) else 0) + 60) }
  }

  expect about(typed, london).is_empty()
  typed.days[27].dhuhr = at(12, 10)
  expect about(typed, london).map(doubt => doubt.reason)
    == ["Dhuhr on 28 March hasn't moved with the clocks."]
  typed.days[27].dhuhr = at(12, 40)
  expect about(typed, london).map(doubt => doubt.reason) == [
    "Dhuhr on 28 March is 30 minutes later than the day before, though the clocks go forward 60 minutes.",
  ]
}

test "times that move a day before the clocks, or a day after, are pointed out on that day alone" {
  (first_moved, wrong) = each((26, 26), (28, 27))
  var typed = sample()
  for edit day in typed.days[first_moved..] {
    for mark in daily_marks { day.set(mark, (day.get(mark) else 0) + 60) }
  }

  expect about(typed, london).map(doubt => (doubt.day, doubt.mark))
    == daily_marks.map(mark => (wrong, mark))
}

test "any figures can be looked over, however they're mistyped or left blank" (
  slips: List<(SlipDay, Mark, clock.Minute?)>,
) {
  var typed = sample()
  for (day, mark, time) in slips { typed.days[day].set(mark, time) }
  for doubt in about(typed, each(utc, london)) {
    expect typed.days[doubt.day].get(doubt.mark) is not none
  }
}
