// Which times Jumu'ah may have. Staff choose it, so it's only checked, and never planned.
import ./calendar
import ./clock
import ./figures { Figures }

// The rule for one day. A missing earliest time is left to the planner, which refuses it.
pub spec fn is_allowed(figures: Figures, i: Int) -> Bool {
  day = figures.days[i]
  time = day.jumuah else return true
  figures.date_of(i).weekday() == 5
    and (if day.dhuhr is some(begins) { begins <= time } else { true })
    and (if day.asr is some(ends) { time < ends } else { true })
}

pub spec fn are_allowed(figures: Figures) -> Bool {
  every day in 0..figures.days.size { is_allowed(figures, day) }
}

type Fault = not_friday | too_soon(time: Int, begins: Int) | too_late(time: Int, ends: Int)

fn fault_on(figures: Figures, day: Int) -> Fault? {
  times = figures.days[day]
  time = try times.jumuah
  if not figures.is_friday(day) { return :not_friday }
  if times.dhuhr is some(begins) and time < begins { return :too_soon(time, begins) }
  if times.asr is some(ends) and ends <= time { return :too_late(time, ends) }
  none
}

pub fn are_sound(figures: Figures) -> Bool {
  claim result == are_allowed(figures)

  for day in 0..figures.days.size {
    if fault_on(figures, day) is not none { return false }
  }

  true
}

// Names each day that stands in the way of an approval, and what would mend it.
pub fn obstacles(figures: Figures) -> List<Text> {
  var reasons = List<Text>()
  for day in 0..figures.days.size {
    fault = fault_on(figures, day) else continue
    reasons.push("On {calendar.day_and_month(figures.date_of(day))}, {fault.text()}")
  }

  reasons
}

fn Fault.text(self) -> Text {
  match self {
    :not_friday => "there's no Jumu'ah, since it isn't a Friday."
    :too_soon(time, begins) => "Jumu'ah would gather at {clock.text(time)}, before Dhuhr begins at {clock.text(begins)}. Check both times."
    :too_late(time, ends) => "Jumu'ah would gather at {clock.text(time)}, which isn't before Asr at {clock.text(ends)}. Check both times."
  }
}
