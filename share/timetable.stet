// A month's gatherings, worked out from its figures.
import ./figures { Day, Delay, Figures }
import ./planner { Window, changes }
import ./prayers { ByPrayer, Prayer }

// Each prayer has a gathering time for each day.
pub data Timetable { figures: Figures, gatherings: ByPrayer<List<Int>> }

// Each prayer's gathering on the day before a month begins, if that's known.
pub type Carried = ByPrayer<Int?>

// The rules for one gathering, written without the code that works out the windows.
spec fn is_allowed(time: Int, day: Day, prayer: Prayer, delay: Delay) -> Bool {
  begins = day.get(prayer.start) else return false
  is_in_time = match prayer {
    :fajr => is_before(time, day.sunrise) and is_before(time, day.dhuhr)
    :dhuhr => is_before(time, day.asr)
    :asr => is_before(time, day.maghrib)
    :maghrib => is_before(time, day.isha)
    :isha => true
  }

  time % 15 == 0 and begins + delay.shortest <= time <= begins + delay.longest and is_in_time
}

spec fn is_before(time: Int, limit: Int?) -> Bool {
  if limit is some(end) { time < end } else { true }
}

spec fn are_allowed(times: [Int], figures: Figures, prayer: Prayer) -> Bool {
  times.size == figures.days.size and every i, day in figures.days {
    is_allowed(times[i], day, prayer, figures.delays.get(prayer))
  }
}

pub spec fn are_best(times: [Int], figures: Figures, prayer: Prayer) -> Bool {
  are_allowed(times, figures, prayer) and every other: List<Int> {
    if are_allowed(other, figures, prayer) { changes(times) <= changes(other) }
  }
}

// One prayer's gatherings. It's none only if no times could keep the rules.
pub fn plan_prayer(figures: Figures, prayer: Prayer, carried: Int?) -> List<Int>? {
  claim if result is some(times) {
    are_best(times, figures, prayer)
  } else {
    every other: List<Int> { not are_allowed(other, figures, prayer) }
  }

  // Nobody is called to a prayer before it has begun.
  claim if result is some(times) {
    every i, day in figures.days { day.get(prayer.start) is some(begins) and begins <= times[i] }
  }

  planner.plan(try usable_windows(figures, prayer), carried)
}

// It's none if a day has no time yet, or no quarter hour in its window.
fn usable_windows(figures: Figures, prayer: Prayer) -> List<Window>? {
  claim if result is some(windows) {
    windows.all(window => window.has_quarter()) and every times: List<Int> {
      planner.fits(times, windows) == are_allowed(times, figures, prayer)
    }
  } else {
    every times: List<Int> { not are_allowed(times, figures, prayer) }
  }

  var windows = List<Window>()
  for day in 0..figures.days.size {
    window = try figures.window(prayer, day)
    if not window.has_quarter() { return none }
    windows.push(window)
  }

  windows
}

pub fn plan(figures: Figures, carried: Carried) -> Timetable? {
  claim if result is some(planned) {
    planned.figures == figures
      and every prayer: Prayer { are_best(planned.gatherings.get(prayer), figures, prayer) }
  } else {
    any prayer: Prayer {
      every other: List<Int> { not are_allowed(other, figures, prayer) }
    }
  }

  gatherings = ByPrayer {
    fajr: try plan_prayer(figures, :fajr, carried.fajr),
    dhuhr: try plan_prayer(figures, :dhuhr, carried.dhuhr),
    asr: try plan_prayer(figures, :asr, carried.asr),
    maghrib: try plan_prayer(figures, :maghrib, carried.maghrib),
    isha: try plan_prayer(figures, :isha, carried.isha),
  }

  Timetable { figures, gatherings }
}

// Checks a timetable, however it was made.
pub fn Timetable.is_sound(self) -> Bool {
  claim result == every prayer: Prayer { are_best(@gatherings.get(prayer), @figures, prayer) }

  Prayer.all.all(prayer => is_sound_for(@gatherings.get(prayer), @figures, prayer))
}

fn is_sound_for(times: [Int], figures: Figures, prayer: Prayer) -> Bool {
  claim result == are_best(times, figures, prayer)

  windows = usable_windows(figures, prayer) else return false
  planner.fits(times, windows) and changes(times) <= changes(planner.plan(windows, none))
}

pub fn Timetable.change_count(self) -> Int {
  Prayer.all.sum(prayer => changes(@gatherings.get(prayer)))
}
