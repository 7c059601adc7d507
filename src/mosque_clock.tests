// The scenes in doubts.tests and skipped.tests, and today.tests, also try the clocks' changes.
import ../share/samples { april, at }

test "a minute that the clock has passed stays so when the clocks go back" {
  // In Helsinki on 31 October, 04:00 becomes 03:00 at 01:00 UTC.
  (utc, reached) = each(
    ("00:59:59", at(3, 59)),
    ("01:00:00", at(4, 0)),
    ("01:20:00", at(4, 0)),
    ("02:01:00", at(4, 1)),
  )

  now = time.parse("2027-10-31T{utc}Z") else panic("not a time")
  expect MosqueClock("Europe/Helsinki").minute_reached(YearMonth { year: 2027, month: 10 }, now)
    == 30 * minutes_a_day + reached
}

test "whether a night's gathering is over goes by the mosque's clock" {
  // It's 01:15 on 1 April in Dhaka, and still 31 March in UTC.
  now = time.parse("2027-03-31T19:15:00Z") else panic("not a time")
  expect MosqueClock("Asia/Dhaka").minutes_since(april.first_day(), now) == 75
  expect MosqueClock("UTC").minutes_since(april.first_day(), now) == -285
}
