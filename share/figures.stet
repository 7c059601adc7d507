// What staff type in for a month, and the windows that follow from it.
import time { Date, YearMonth }
import ./clock { Minute }
import ./planner { Window }
import ./prayers { ByPrayer, Mark, Prayer }

// One day's earliest times. Each is none until it has been typed in, and sunrise can stay so.
pub data Day {
  fajr: Minute? = none,
  sunrise: Minute? = none,
  dhuhr: Minute? = none,
  asr: Minute? = none,
  maghrib: Minute? = none,
  isha: Minute? = none,
}

pub const max_delay = 240

pub type DelayMinutes = Int where 0 <= it <= max_delay, "Enter from 0 to 240 minutes."

// How long after a prayer's earliest time its gathering may be.
pub data Delay { shortest: DelayMinutes, longest: DelayMinutes }
  where shortest <= longest, "The shortest delay can't be more than the longest."

pub type Notice = Text where it.char_count() <= 300, "Keep the notice to 300 characters."

pub data Figures { month: YearMonth, days: List<Day>, delays: ByPrayer<Delay>, notice: Notice = "" }
  where days.size == time.days_in_month(month.year, month.month)

// These are only a starting point, for a mosque's first month.
pub const usual_delays = ByPrayer {
  fajr: Delay { shortest: 15, longest: 45 },
  dhuhr: Delay { shortest: 15, longest: 60 },
  asr: Delay { shortest: 15, longest: 50 },
  maghrib: Delay { shortest: 3, longest: 20 },
  isha: Delay { shortest: 10, longest: 50 },
}

pub fn blank(month: YearMonth, delays: ByPrayer<Delay>) -> Figures {
  Figures { month, days: List.filled(time.days_in_month(month.year, month.month), Day {}), delays }
}

pub fn Day.get(self, mark: Mark) -> Minute? {
  match mark {
    :fajr => @fajr
    :sunrise => @sunrise
    :dhuhr => @dhuhr
    :asr => @asr
    :maghrib => @maghrib
    :isha => @isha
  }
}

pub fn Day.set(edit self, mark: Mark, minute: Minute?) {
  claim every other: Mark {
    @get(other) == if other == mark { minute } else { (old self).get(other) }
  }

  match mark {
    :fajr => @fajr = minute
    :sunrise => @sunrise = minute
    :dhuhr => @dhuhr = minute
    :asr => @asr = minute
    :maghrib => @maghrib = minute
    :isha => @isha = minute
  }
}

// What ends a prayer's time, and when, as far as that has been typed in.
pub fn Day.end_of(self, prayer: Prayer) -> (Mark, Int)? {
  mark: Mark = match prayer {
    :fajr if @sunrise is some(sunrise) and sunrise <= (@dhuhr else sunrise) => :sunrise
    :fajr => :dhuhr
    :dhuhr => :asr
    :asr => :maghrib
    :maghrib => :isha
    :isha => return none
  }

  (mark, try @get(mark))
}

pub fn Day.window(self, prayer: Prayer, delay: Delay) -> Window? {
  begins = try @get(prayer.start)
  var latest = begins + delay.longest
  if @end_of(prayer) is some((_, ends)) { latest = min(latest, ends - 1) }
  Window { earliest: begins + delay.shortest, latest }
}

// Days are counted from 0 throughout, so day 0 is the 1st.
pub fn Figures.date_of(self, day: Int) -> Date { @month.first_day().with_day(day + 1) }

pub fn Figures.window(self, prayer: Prayer, day: Int) -> Window? {
  @days[day].window(prayer, @delays.get(prayer))
}

pub fn Figures.with_delay(take self, prayer: Prayer, delay: Delay) -> Figures {
  @delays.get(prayer) = delay
  self
}
