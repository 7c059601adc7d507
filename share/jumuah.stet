// Which times Jumu'ah may have. Staff choose it, so it's only checked, and never planned.
import ./figures { Figures }
import ./past { Past }

// The rule for one day. What has been held was judged by the figures of its time, and a missing
// earliest time is left to the planner, which refuses it.
pub spec fn is_allowed(figures: Figures, past: Past, i: Int) -> Bool {
  day = figures.days[i]
  if day.jumuah is not none and figures.date_of(i).weekday() != 5 { return false }
  if past.has_held_midday(i) { return true }

  time = day.jumuah else return past.held_on(:dhuhr, i) is none
  i * 24 * 60 + time >= past.minute
    and (if day.dhuhr is some(begins) { begins <= time } else { true })
    and (if day.asr is some(ends) { time < ends } else { true })
}

pub spec fn are_allowed(figures: Figures, past: Past) -> Bool {
  every day in 0..figures.days.size { is_allowed(figures, past, day) }
}

pub type Fault =
  | not_friday
  | too_soon(time: Int, begins: Int)
  | too_late(time: Int, ends: Int)
  | has_passed(time: Int)
  | dhuhr_has_passed(time: Int)

pub fn fault_on(figures: Figures, past: Past, day: Int) -> Fault? {
  times = figures.days[day]
  if times.jumuah is not none and not figures.is_friday(day) { return :not_friday }
  if past.has_held_midday(day) { return none }

  // Clearing Jumu'ah calls people to the Dhuhr that's planned behind it.
  time = times.jumuah else return :dhuhr_has_passed((try past.held_on(:dhuhr, day)).time)
  if times.dhuhr is some(begins) and time < begins { return :too_soon(time, begins) }
  if times.asr is some(ends) and ends <= time { return :too_late(time, ends) }
  if time < past.soonest_on(day) { return :has_passed(time) }
  none
}

pub fn are_sound(figures: Figures, past: Past) -> Bool {
  claim result == are_allowed(figures, past)

  for day in 0..figures.days.size {
    if fault_on(figures, past, day) is not none { return false }
  }

  true
}
