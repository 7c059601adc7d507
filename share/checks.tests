import ./past { approved }
import ./samples { at, delays, march, period, sample, short_nights, with_jumuah }

test "missing times are counted, apart from sunrise" {
  expect missing_times(figures.blank(march, figures.usual_rules)) == 155
  var typed = sample()
  typed.days[3] = Day { asr: at(15, 23) }
  expect missing_times(typed) == 4
}

test "narrow windows are named, with the least delay that would do" {
  var typed = sample()

  // Maghrib is at 17:56 on the 12th and 18:11 on the 27th, and each needs 19 minutes.
  typed.rules.maghrib = delays(5, 18)
  expect obstacles(typed, :maghrib) == [
    "Maghrib's window has no quarter hour in it on 12 March and 1 other day. For the month's rule, a longest delay of 19 minutes would be enough.",
  ]

  typed.rules.maghrib = delays(5, 19)
  expect obstacles(typed, :maghrib).is_empty()
}

test "each rule's narrow days are named apart, with the delay that would do for it" {
  // The period has the 27th, which needs 19 minutes, and the 26th, which needs 20.
  typed =
    sample().with_rule(:maghrib, delays(5, 18)).with_period(:maghrib, period(26, 27, delays(6, 10)))
  expect obstacles(typed, :maghrib) == [
    "Maghrib's window has no quarter hour in it on 12 March. For the month's rule, a longest delay of 19 minutes would be enough.",
    "Maghrib's window has no quarter hour in it on 26 March and 1 other day. For the period on 26–27 March, a longest delay of 20 minutes would be enough.",
  ]
}

test "a prayer that the next one leaves no room for is named" {
  var typed = sample()
  typed.days[4].asr = at(12, 30)
  expect obstacles(typed, :dhuhr) == [
    "On 5 March, Dhuhr has no quarter hour before Asr at 12:30. Check both times, or lower the shortest delay.",
  ]
}

test "an Isha that the next morning's Fajr leaves no room for is named" {
  var typed = short_nights()
  typed.days[4].isha = at(25, 15)
  typed.days[5].fajr = at(1, 28)
  expect obstacles(typed, :isha) == [
    "On 5 March, Isha has no quarter hour before Fajr at 01:28. Check both times, or lower the shortest delay.",
  ]
}

test "each day is named on which a following gathering isn't before what ends its time" {
  // Sunrise is 105 minutes after Fajr begins, but for these two days.
  var typed = sample().with_rule(:fajr, :follows(104))
  expect obstacles(typed, :fajr).is_empty()
  typed.days[1].sunrise = at(6, 42)
  typed.days[3].sunrise = at(6, 30)
  expect obstacles(typed, :fajr) == [
    "On 2 March, Fajr would gather at 06:42, which isn't before Sunrise at 06:42. Check both times, or follow by fewer minutes.",
    "On 4 March, Fajr would gather at 06:38, which isn't before Sunrise at 06:30. Check both times, or follow by fewer minutes.",
  ]
}

test "a following Isha has to be before the next morning's Fajr" {
  expect obstacles(short_nights().with_rule(:isha, :follows(149)), :isha).is_empty()
  expect obstacles(short_nights().with_rule(:isha, :follows(150)), :isha).size == 31
}

test "there's a reason whenever there's no plan" (prayer: Prayer, rule: figures.Rule) {
  var typed = each(sample(), short_nights())
  typed.rules.get(prayer) = rule
  expect obstacles(typed, prayer).is_empty()
    == (timetable.plan_prayer(typed, prayer, Precedent {}) is not none)
}

test "in a correction too, there's a reason whenever there's no plan" (
  prayer: Prayer,
  rule: figures.Rule,
  minute: clock.Minute,
) {
  past = approved(sample()).past_on(9, minute)
  typed = sample().with_rule(prayer, rule)
  expect obstacles(typed, prayer, past: past).is_empty()
    == (timetable.plan_prayer(typed, prayer, Precedent {}, past: past) is not none)
}

// The clocks at each noon in March.
const utc = List.filled(31, 0)
const london = List.filled(27, 0) + List.filled(4, 60)

test "one mistyped time raises one doubt" {
  var typed = sample()
  expect doubts(typed, utc).is_empty()
  typed.days[8].fajr = at(5, 44)
  expect doubts(typed, utc) == [
    Doubt {
      day: 8,
      mark: :fajr,
      reason: "Fajr on 9 March is 58 minutes later than the day before.",
    },
  ]
}

test "a slip on the day after another is pointed out too" {
  var typed = sample()
  typed.days[29].isha = at(19, 9)
  typed.days[30].isha = at(21, 40)
  expect doubts(typed, utc).map(doubt => doubt.day) == [29, 30]
}

test "Jumu'ah raises no doubt, though its time isn't last week's" {
  var typed = with_jumuah([5, 19], at(13, 20))
  typed.days[11].jumuah = at(14, 45)
  expect doubts(typed, utc).is_empty()
}

type SlipDay = Int where 1 <= it <= 26
type SlipSize = Int where -3 <= it <= 3

test "of a few days in a row, just those with a slip are pointed out" (
  first: SlipDay,
  sizes: (SlipSize, SlipSize, SlipSize, SlipSize),
) {
  mark = each(daily_marks)
  var typed = sample(), wrong_days = List<Int>(), previous = 0
  for i, size in [sizes.0, sizes.1, sizes.2, sizes.3] {
    // Two days that are out by just as much look like a real shift.
    if size != 0 and size == previous { return }
    previous = size
    if size == 0 { continue }
    typed.days[first + i].set(mark, (typed.days[first + i].get(mark) else 0) + 45 * size)
    wrong_days.push(first + i)
  }

  expect doubts(typed, utc).map(doubt => (doubt.day, doubt.mark))
    == wrong_days.map(day => (day, mark))
}

test "a change of the clocks raises no doubt, unless a time was left behind" {
  var typed = sample()
  for edit day in typed.days[27..] {
    for mark in daily_marks { day.set(mark, (day.get(mark) else 0) + 60) }
  }

  expect doubts(typed, london).is_empty()
  typed.days[27].dhuhr = at(12, 10)
  expect doubts(typed, london).map(doubt => doubt.reason)
    == ["Dhuhr on 28 March hasn't moved with the clocks."]
  typed.days[27].dhuhr = at(12, 40)
  expect doubts(typed, london).map(doubt => doubt.reason) == [
    "Dhuhr on 28 March is 30 minutes later than the day before, though the clocks go forward 60 minutes.",
  ]
}

test "times that move a day before the clocks, or a day after, are pointed out on that day alone" {
  (first_moved, wrong) = each((26, 26), (28, 27))
  var typed = sample()
  for edit day in typed.days[first_moved..] {
    for mark in daily_marks { day.set(mark, (day.get(mark) else 0) + 60) }
  }

  expect doubts(typed, london).map(doubt => (doubt.day, doubt.mark))
    == daily_marks.map(mark => (wrong, mark))
}

test "the least extra delay that saves a change is offered" {
  // Asr begins from 15:20 to 15:50, so 16:15 would suit every day if it could wait 55 minutes.
  expect savings(sample(), :asr) == [Saving { longest: 55, changes: 0 }]
  expect savings(sample(), each(Prayer.fajr, Prayer.dhuhr)).is_empty()
}

test "only a change that can still be saved is offered" {
  // Once Asr has been held at 16:00, 16:15 can't suit every day, and one change is needed.
  expect savings(sample(), :asr, past: approved(sample()).past_on(1, at(16, 0))).size == 1
  expect savings(sample(), :asr, past: approved(sample()).past_on(1, at(16, 1))).is_empty()

  // Maghrib has moved to 18:15 on the 14th. From the 25th, it would have to move twice more.
  var typed = sample()
  for edit day in typed.days[24..] { day.maghrib = at(18, 21) }
  typed.days[30].maghrib = at(18, 30)
  expect savings(typed, :maghrib, past: approved(sample()).past_on(25, at(9, 0)))
    == [Saving { longest: 24, changes: 1 }]
}

test "a delay is offered for the rule or the period that it would help" {
  // Asr can share 16:15 once its first five days may wait 55 minutes.
  early = period(1, 9, delays(15, 50))
  expect savings(sample().with_period(:asr, early), :asr)
    == [Saving { scope: early, longest: 55, changes: 0 }]
  expect savings(sample().with_period(:asr, period(20, 25, delays(15, 50))), :asr)
    == [Saving { longest: 55, changes: 0 }]
  expect savings(sample().with_rule(:asr, :follows(15)), :asr).is_empty()
}

type Shortest = Int where 0 <= it <= 40
type Width = Int where 12 <= it <= 40
type Length = Int where 0 <= it <= 5

test "whatever the periods, taking a suggestion saves what it says, and no less a delay would" (
  prayer: Prayer,
  wanted: List<(SlipDay, Length, Shortest, Width?)>,
  date: SlipDay?,
) {
  past = date.map(it => approved(sample()).past_on(it, at(14, 0))) else Past {}
  var typed = sample()
  for (first, length, shortest, width) in wanted {
    rule = width.map(it => delays(shortest, shortest + it)) else :follows(shortest)
    added = period(first, first + length, rule)
    if typed.refusal_of(prayer, added) is none { typed = typed.with_period(prayer, added) }
  }

  before = changes_after_held(typed, prayer, past)
  expect obstacles(typed, prayer, past: past).is_empty() == (before is not none)
  for saving in savings(typed, prayer, past: past) {
    for longest in [saving.longest - 1, saving.longest] {
      var taken = copy typed
      edit rule = if taken.periods.get(prayer).find_where(it => it == saving.scope) is some(i) {
        taken.periods.get(prayer)[i].rule
      } else {
        taken.rules.get(prayer)
      }

      :shares(delay) = copy rule else panic("only a delay can be longer")
      rule = delays(delay.shortest, longest)
      expect changes_after_held(taken, prayer, past)
        == if longest == saving.longest { some(saving.changes) } else { before }
    }

    expect before is some(count) and saving.changes < count
  }
}

fn changes_after_held(typed: Figures, prayer: Prayer, past: Past) -> Int? {
  planned = try timetable.plan_prayer(typed, prayer, Precedent {}, past: past)
  planner.changes(planned[max(past.held_gatherings(prayer).size - 1, 0)..])
}

test "any figures can be looked over, however they're mistyped or left blank" (
  slips: List<(SlipDay, Mark, clock.Minute?)>,
) {
  var typed = sample()
  for (day, mark, time) in slips { typed.days[day].set(mark, time) }
  for doubt in doubts(typed, each(utc, london)) {
    expect typed.days[doubt.day].get(doubt.mark) is not none
  }
}
