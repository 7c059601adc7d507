// Points out the typed times that look mistyped.
import ./calendar
import ./figures { Day, Figures }
import ./prayers { Mark, daily_marks }

// A time that may be a slip of the finger. It doesn't stop the month from being approved.
pub data Doubt { day: Int, mark: Mark, reason: Text }

// Prayer times drift by a few minutes a day, even far from the equator.
const usual_drift = 7

// Each time should move with the mosque's clocks. `offsets` has how many minutes those are ahead of
// UTC at each day's noon.
pub fn about(figures: Figures, offsets: [Int]) -> List<Doubt> {
  require offsets.size == figures.days.size

  var found = List<Doubt>()
  for day in 1..figures.days.size {
    for mark in daily_marks {
      step = step_of(mark, figures.days[day - 1], figures.days[day]) else continue
      if is_usual(figures, offsets, mark, day - 1, day) { continue }

      // After wrong times, the jump back to the right ones is no news.
      var trusted = day - 1
      while found.any(doubt => doubt.day == trusted and doubt.mark == mark) { trusted -= 1 }
      if not is_usual(figures, offsets, mark, trusted, day) {
        found.push(doubt_about(figures, day, mark, step, offsets[day] - offsets[day - 1]))
      }
    }
  }

  found
}

fn step_of(mark: Mark, earlier: Day, later: Day) -> Int? {
  (try later.get(mark)) - (try earlier.get(mark))
}

fn is_usual(figures: Figures, offsets: [Int], mark: Mark, from: Int, to: Int) -> Bool {
  step = step_of(mark, figures.days[from], figures.days[to]) else panic("both days have this time")
  (step - (offsets[to] - offsets[from])).abs() <= usual_drift * (to - from)
}

// The time moved by `step`, and the clocks by `shift`.
fn doubt_about(figures: Figures, day: Int, mark: Mark, step: Int, shift: Int) -> Doubt {
  date = calendar.day_and_month(figures.date_of(day))
  direction = if step > 0 { "later" } else { "earlier" }
  though: Text = if shift == 0 {
    ""
  } else {
    ", though the clocks go {if shift > 0 { "forward" } else { "back" }} {shift.abs()} minutes"
  }

  what: Text = if step.abs() <= usual_drift {
    "hasn't moved with the clocks"
  } else {
    "is {step.abs()} minutes {direction} than the day before{though}"
  }

  Doubt { day, mark, reason: "{mark.title} on {date} {what}." }
}
