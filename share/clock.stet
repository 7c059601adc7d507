// Times of day, as people type and read them.
import ./prayers { Mark }

pub const minutes_a_day = 24 * 60
const half_day = 12 * 60

// Minutes after the midnight that begins a day. A late Isha is over 24 hours after it.
pub type Minute = Int where 0 <= it < 27 * 60

// As a 24-hour clock shows it.
pub fn text(time: Int) -> Text {
  on_clock = time.floor_mod(minutes_a_day)
  "{(on_clock / 60).zero_pad(2)}:{(on_clock % 60).zero_pad(2)}"
}

pub fn is_possible(mark: Mark, time: Int) -> Bool {
  mark.first_hour * 60 <= time < mark.first_hour * 60 + half_day
}

// Reads 18:05, 1805, 6.05, 605 or 6:05 pm. It's none unless that could be a time for `mark`.
pub fn read(mark: Mark, typed: Str) -> Minute? {
  claim if result is some(time) { is_possible(mark, time) }

  reading = try read_face(typed.trim().lower_ascii())
  step = if reading.is_ambiguous { half_day } else { minutes_a_day }
  time = try [reading.time, reading.time + step, reading.time + 2 * step].first_where(
    candidate => is_possible(mark, candidate)
  )
  Minute.of(time)
}

// A time is ambiguous if it could be either am or pm.
data Reading { time: Int, is_ambiguous: Bool }

fn read_face(typed: Str) -> Reading? {
  (is_am, is_pm) = (typed.ends_with("am"), typed.ends_with("pm"))
  digits = typed.strip_suffix("am") else typed.strip_suffix("pm") else typed
  (hour, minute) = try hour_and_minute(digits.trim())
  is_on_face = 1 <= hour <= 12
  if hour > 23 or minute > 59 or ((is_am or is_pm) and not is_on_face) { return none }
  if not is_on_face {
    return Reading { time: hour * 60 + minute, is_ambiguous: false }
  }

  time = hour % 12 * 60 + minute
  Reading { time: if is_pm { time + half_day } else { time }, is_ambiguous: not (is_am or is_pm) }
}

fn hour_and_minute(typed: Str) -> (Int, Int)? {
  separated = typed.replace(".", ":")
  (hour, minute) = separated.cut(':')
  if minute is none and 3 <= hour.size <= 4 {
    number = try hour.parse_digits(10)
    return (number / 100, number % 100)
  }

  if hour.size > 2 or minute?.size != 2 { return none }
  (try hour.parse_digits(10), try (try minute).parse_digits(10))
}
