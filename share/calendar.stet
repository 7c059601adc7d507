// Dates in words. The server's refusals use these too, so they don't follow the reader's locale.
import time { Date, YearMonth }

const weekdays: [Str] = [
  "Monday", "Tuesday", "Wednesday", "Thursday", "Friday", "Saturday", "Sunday",
]

pub fn is_friday(date: Date) -> Bool { date.weekday() == 5 }

pub fn month_name(month: YearMonth) -> Text { time.month_names[month.month - 1] }

// "March 2027"
pub fn month_title(month: YearMonth) -> Text { "{month_name(month)} {month.year}" }

// "9 March"
pub fn day_and_month(date: Date) -> Text { "{date.day} {month_name(date.year_month())}" }

// "Tuesday 9 March"
pub fn long_day(date: Date) -> Text { "{weekdays[date.weekday() - 1]} {day_and_month(date)}" }

// "1–16", for days that count from 0.
pub fn dates(first_day: Int, last_day: Int) -> Text {
  if first_day == last_day { "{first_day + 1}" } else { "{first_day + 1}–{last_day + 1}" }
}

// "Tue 9"
pub fn short_day(date: Date) -> Text { "{weekdays[date.weekday() - 1][..3]} {date.day}" }

expect long_day(Date { year: 2027, month: 3, day: 7 }) == "Sunday 7 March"
expect short_day(Date { year: 2027, month: 3, day: 1 }) == "Mon 1"
