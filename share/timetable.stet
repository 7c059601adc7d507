// A month's gatherings, worked out from its figures.
import ./figures { Figures }
import ./planner { Window, changes }
import ./prayers { ByPrayer, Prayer }

// Each prayer has a gathering time for each day.
pub data Timetable { figures: Figures, gatherings: ByPrayer<List<Int>> }

// What worshippers have already been told about one prayer. It only decides between plans that are
// equally good. `carried` is the time on the day before the month, and `published` is the month's
// own times, if it has been approved before.
pub data Precedent { carried: Int? = none, published: List<Int>? = none }

// The rules for one gathering, written without the code that works out the windows.
spec fn is_allowed(time: Int, figures: Figures, prayer: Prayer, i: Int) -> Bool {
  (day, delay) = (figures.days[i], figures.delays.get(prayer))
  next_day = if i + 1 < figures.days.size { figures.days[i + 1] } else { day }
  begins = day.get(prayer.start) else return false
  is_in_time = match prayer {
    :fajr => is_before(time, day.sunrise) and is_before(time, day.dhuhr)
    :dhuhr => is_before(time, day.asr)
    :asr => is_before(time, day.maghrib)
    :maghrib => is_before(time, day.isha)
    :isha => is_before(time - 24 * 60, next_day.fajr)
  }

  time % 15 == 0 and begins + delay.shortest <= time <= begins + delay.longest and is_in_time
}

spec fn is_before(time: Int, limit: Int?) -> Bool {
  if limit is some(end) { time < end } else { true }
}

spec fn are_allowed(times: [Int], figures: Figures, prayer: Prayer) -> Bool {
  times.size == figures.days.size
    and every i in 0..figures.days.size { is_allowed(times[i], figures, prayer, i) }
}

pub spec fn are_best(times: [Int], figures: Figures, prayer: Prayer) -> Bool {
  are_allowed(times, figures, prayer) and every other: List<Int> {
    if are_allowed(other, figures, prayer) { changes(times) <= changes(other) }
  }
}

// A correction to the figures moves no gathering, if the published ones are still the best.
// Otherwise the month begins on the carried time, if any of the best plans does.
pub spec fn follows(times: [Int], figures: Figures, prayer: Prayer, precedent: Precedent) -> Bool {
  if precedent.published is some(published) and are_best(published, figures, prayer) {
    return times == published
  }

  every other: List<Int> {
    if are_best(other, figures, prayer) and other.first() == precedent.carried {
      times.first() == precedent.carried
    }
  }
}

// One prayer's gatherings. It's none only if no times could keep the rules.
pub fn plan_prayer(figures: Figures, prayer: Prayer, precedent: Precedent) -> List<Int>? {
  claim if result is some(times) {
    are_best(times, figures, prayer) and follows(times, figures, prayer, precedent)
  } else {
    every other: List<Int> { not are_allowed(other, figures, prayer) }
  }

  // Nobody is called to a prayer before it has begun.
  claim if result is some(times) {
    every i, day in figures.days { day.get(prayer.start) is some(begins) and begins <= times[i] }
  }

  if precedent.published is some(times) and is_sound_for(times, figures, prayer) { return times }
  planner.plan(try usable_windows(figures, prayer), precedent.carried)
}

// It's none if a day has no time yet, or no quarter hour in its window.
fn usable_windows(figures: Figures, prayer: Prayer) -> List<Window>? {
  claim if result is some(windows) {
    windows.all(window => window.has_quarter()) and every times: List<Int> {
      planner.fits(times, windows) == are_allowed(times, figures, prayer)
    }
  } else {
    every times: List<Int> { not are_allowed(times, figures, prayer) }
  }

  var windows = List<Window>()
  for day in 0..figures.days.size {
    window = try figures.window(prayer, day)
    if not window.has_quarter() { return none }
    windows.push(window)
  }

  windows
}

pub fn plan(figures: Figures, precedents: ByPrayer<Precedent>) -> Timetable? {
  claim if result is some(planned) {
    planned.figures == figures
      and every prayer: Prayer { are_best(planned.gatherings.get(prayer), figures, prayer) }
  } else {
    any prayer: Prayer {
      every other: List<Int> { not are_allowed(other, figures, prayer) }
    }
  }

  claim if result is some(planned) {
    every prayer: Prayer {
      follows(planned.gatherings.get(prayer), figures, prayer, precedents.get(prayer))
    }
  }

  gatherings = ByPrayer {
    fajr: try plan_prayer(figures, :fajr, precedents.fajr),
    dhuhr: try plan_prayer(figures, :dhuhr, precedents.dhuhr),
    asr: try plan_prayer(figures, :asr, precedents.asr),
    maghrib: try plan_prayer(figures, :maghrib, precedents.maghrib),
    isha: try plan_prayer(figures, :isha, precedents.isha),
  }

  Timetable { figures, gatherings }
}

// Checks a timetable, however it was made.
pub fn Timetable.is_sound(self) -> Bool {
  claim result == every prayer: Prayer { are_best(@gatherings.get(prayer), @figures, prayer) }

  Prayer.all.all(prayer => is_sound_for(@gatherings.get(prayer), @figures, prayer))
}

// The harm that the windows are there to prevent, said without them: once a prayer has begun,
// nobody is called to any that came before it, on that day or an earlier one.
pub proof fn nobody_is_called_late(
  timetable: Timetable,
  day: Int,
  prayer: Prayer,
  later_day: Int,
  later_prayer: Prayer,
) {
  require timetable.is_sound() and 0 <= day <= later_day < timetable.figures.days.size
  require day < later_day or Int(prayer) < Int(later_prayer)
  claim timetable.figures.days[later_day].get(later_prayer.start) is some(begins)
    and timetable.gatherings.get(prayer)[day] < (later_day - day) * 24 * 60 + begins
}

fn is_sound_for(times: [Int], figures: Figures, prayer: Prayer) -> Bool {
  claim result == are_best(times, figures, prayer)

  windows = usable_windows(figures, prayer) else return false
  planner.fits(times, windows) and changes(times) <= changes(planner.plan(windows, none))
}

pub fn Timetable.change_count(self) -> Int {
  Prayer.all.sum(prayer => changes(@gatherings.get(prayer)))
}
