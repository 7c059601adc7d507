// The part of a published month that's over, which a correction has to leave alone.
import ./clock { Minute, minutes_a_day }
import ./figures { DelayMinutes, Figures }
import ./gathering { Gathering }
import ./planner { Window }
import ./prayers { ByPrayer, Mark, Prayer }

// A gathering that has been held, and the window that it was approved under.
pub data Held { time: Int, window: Window, follows_by: DelayMinutes? = none }

pub fn Held.gathering(self) -> Gathering {
  if @follows_by is some(minutes) { :following(minutes) } else { :shared(@time) }
}

// The mosque's clock has passed every minute of the month before `minute`. `held` goes by day, and
// has none for a gathering that's to come. It has Dhuhr as that's planned, even behind Jumu'ah.
// `jumuahs` has each day's published time, whether or not that has passed. A month that isn't
// published has `Past {}`.
pub data Past {
  minute: Int = 0,
  held: ByPrayer<List<Held?>> = ByPrayer { fajr: [], dhuhr: [], asr: [], maghrib: [], isha: [] },
  jumuahs: List<Minute?> = [],
}

// The first time on `day` that hasn't passed.
pub fn Past.soonest_on(self, day: Int) -> Int { @minute - day * minutes_a_day }

// The part of that day's window that hasn't passed.
pub fn Past.rest_of(self, window: Window, day: Int) -> Window {
  Window { ..window, earliest: max(window.earliest, @soonest_on(day)) }
}

pub fn Past.held_on(self, prayer: Prayer, day: Int) -> Held? { try @held.get(prayer).get(day) }

// Gatherings are held in order, so these are the month's first days.
pub fn Past.held_gatherings(self, prayer: Prayer) -> List<Gathering> {
  @held.get(prayer).filter_map(held => held?.gathering())
}

pub fn Past.has_any(self) -> Bool {
  Prayer.all.any(prayer => not @held_gatherings(prayer).is_empty())
}

pub fn Past.jumuah_on(self, day: Int) -> Minute? { try @jumuahs.get(day) }

// Whether people have gathered at midday, for whichever of Jumu'ah and Dhuhr was published.
pub fn Past.has_held_midday(self, day: Int) -> Bool {
  time = @jumuah_on(day) else return @held_on(:dhuhr, day) is not none
  time < @soonest_on(day)
}

// Whether this cell of the figures belongs to a gathering that has been held. Dhuhr's earliest time
// belongs to Jumu'ah too, as its start.
pub fn Past.fixes(self, mark: Mark, day: Int) -> Bool {
  match mark {
    :jumuah => @has_held_midday(day)
    :dhuhr => @has_held_midday(day) or @held_on(:dhuhr, day) is not none
    else => @held_on(mark.prayer(), day) is not none
  }
}

// The figures that a correction goes by. They're the typed ones, except that a held gathering
// keeps the times that were published beside it.
pub fn Past.in_force(self, typed: Figures, published: Figures) -> Figures {
  claim result.month == typed.month and result.days.size == typed.days.size
  claim result.rules == typed.rules
    and result.periods == typed.periods
    and result.notice == typed.notice
  claim every day in 0..typed.days.size {
    every mark: Mark {
      source = if @fixes(mark, day) and day < published.days.size { published } else { typed }
      result.days[day].get(mark) == source.days[day].get(mark)
    }
  }

  days = List.filled_by(typed.days.size, day => {
    var times = typed.days[day]
    shown = published.days.get(day) else return times
    for mark in Mark.all {
      if @fixes(mark, day) { times.set(mark, shown.get(mark)) }
    }

    times
  })

  Figures { ..typed, days }
}

// Each cell that belongs to a held gathering is the same in both.
pub spec fn Past.keeps_figures(self, was: Figures, now: Figures) -> Bool {
  every day in 0..min(was.days.size, now.days.size) {
    every mark: Mark {
      if @fixes(mark, day) { now.days[day].get(mark) == was.days[day].get(mark) }
    }
  }
}

// The window that a gathering is judged by. A held one keeps its own.
pub fn Past.window(self, figures: Figures, prayer: Prayer, day: Int) -> Window? {
  if @held_on(prayer, day) is some(held) { held.window } else { figures.window(prayer, day) }
}
