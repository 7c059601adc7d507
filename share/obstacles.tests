import ./figures { Day }
import ./samples { approved, at, delays, march, no_past, period, sample, short_nights }
import ./timetable { Precedent }

test "missing times are counted, apart from sunrise" {
  expect missing_times(figures.blank(march, figures.usual_rules)) == 155
  var typed = sample()
  typed.days[3] = Day { asr: at(15, 23) }
  expect missing_times(typed) == 4
}

test "narrow windows are named, with the least delay that would do" {
  var typed = sample()

  // Maghrib is at 17:56 on the 12th and 18:11 on the 27th, and each needs 19 minutes.
  typed.rules.maghrib = delays(5, 18)
  expect for_prayer(typed, :maghrib, no_past) == [
    "Maghrib's window has no quarter hour in it on 12 March and 1 other day. For the month's rule, a longest delay of 19 minutes would be enough.",
  ]

  typed.rules.maghrib = delays(5, 19)
  expect for_prayer(typed, :maghrib, no_past).is_empty()
}

test "each rule's narrow days are named apart, with the delay that would do for it" {
  // The period has the 27th, which needs 19 minutes, and the 26th, which needs 20.
  typed =
    sample().with_rule(:maghrib, delays(5, 18)).with_period(:maghrib, period(26, 27, delays(6, 10)))
  expect for_prayer(typed, :maghrib, no_past) == [
    "Maghrib's window has no quarter hour in it on 12 March. For the month's rule, a longest delay of 19 minutes would be enough.",
    "Maghrib's window has no quarter hour in it on 26 March and 1 other day. For the period on 26–27 March, a longest delay of 20 minutes would be enough.",
  ]
}

test "a prayer that the next one leaves no room for is named" {
  var typed = sample()
  typed.days[4].asr = at(12, 30)
  expect for_prayer(typed, :dhuhr, no_past) == [
    "On 5 March, Dhuhr has no quarter hour before Asr at 12:30. Check both times, or lower the shortest delay.",
  ]
}

test "an Isha that the next morning's Fajr leaves no room for is named" {
  var typed = short_nights()
  typed.days[4].isha = at(25, 15)
  typed.days[5].fajr = at(1, 28)
  expect for_prayer(typed, :isha, no_past) == [
    "On 5 March, Isha has no quarter hour before Fajr at 01:28. Check both times, or lower the shortest delay.",
  ]
}

test "each day is named on which a following gathering isn't before what ends its time" {
  // Sunrise is 105 minutes after Fajr begins, but for these two days.
  var typed = sample().with_rule(:fajr, :follows(104))
  expect for_prayer(typed, :fajr, no_past).is_empty()
  typed.days[1].sunrise = at(6, 42)
  typed.days[3].sunrise = at(6, 30)
  expect for_prayer(typed, :fajr, no_past) == [
    "On 2 March, Fajr would gather at 06:42, which isn't before Sunrise at 06:42. Check both times, or follow by fewer minutes.",
    "On 4 March, Fajr would gather at 06:38, which isn't before Sunrise at 06:30. Check both times, or follow by fewer minutes.",
  ]
}

test "a following Isha has to be before the next morning's Fajr" {
  expect for_prayer(short_nights().with_rule(:isha, :follows(149)), :isha, no_past).is_empty()
  expect for_prayer(short_nights().with_rule(:isha, :follows(150)), :isha, no_past).size == 31
}

test "there's a reason whenever there's no plan" (prayer: Prayer, rule: figures.Rule) {
  var typed = each(sample(), short_nights())
  typed.rules.get(prayer) = rule
  expect for_prayer(typed, prayer, no_past).is_empty()
    == (timetable.plan_prayer(typed, prayer, Precedent {}, no_past) is not none)
}

test "in a correction too, there's a reason whenever there's no plan" (
  prayer: Prayer,
  rule: figures.Rule,
  minute: clock.Minute,
) {
  past = approved(sample()).past_on(9, minute)
  typed = sample().with_rule(prayer, rule)
  expect for_prayer(typed, prayer, past).is_empty()
    == (timetable.plan_prayer(typed, prayer, Precedent {}, past) is not none)
}
