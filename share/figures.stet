// What staff type in for a month, and the windows that follow from it.
import bytes { Bytes }
import time { Date, YearMonth }
import ./clock { Minute }
import ./gathering { Gathering }
import ./planner { Window }
import ./prayers { ByPrayer, Mark, Prayer }

// One day's earliest times. Each is none until it has been typed in, and sunrise can stay so.
pub data Day {
  fajr: Minute? = none,
  sunrise: Minute? = none,
  dhuhr: Minute? = none,
  asr: Minute? = none,
  maghrib: Minute? = none,
  isha: Minute? = none,
}

pub const max_delay = 240

pub type DelayMinutes = Int where 0 <= it <= max_delay, "Enter from 0 to 240 minutes."

// How long after a prayer's earliest time its gathering may be.
pub data Delay { shortest: DelayMinutes, longest: DelayMinutes }
  where shortest <= longest, "The shortest delay can't be more than the longest."

// A prayer shares quarter hours within its delays, or follows each day's earliest time by so many
// minutes.
pub type Rule = shares(Delay) | follows(DelayMinutes)

pub fn Rule.text(self) -> Text {
  match self {
    :shares(delay) =>
      "shares quarter hours, {delay.shortest} to {delay.longest} minutes after it begins"
    :follows(minutes) => "follows its start by {minutes.with_noun("minute", "minutes")}"
  }
}

pub type Notice = Text where it.char_count() <= 300, "Keep the notice to 300 characters."

pub data Figures { month: YearMonth, days: List<Day>, rules: ByPrayer<Rule>, notice: Notice = "" }
  where days.size == time.days_in_month(month.year, month.month)

pub Figures is Bytes<bytes.InStore> {
  version = 2

  fn upgrade(take old: FiguresV1) -> Figures {
    rules = prayers.for_each(prayer => Rule.shares(old.delays.get(prayer)))
    Figures { month: old.month, days: old.days, rules, notice: old.notice }
  }
}

// As they were saved when every prayer shared.
data FiguresV1 { month: YearMonth, days: List<Day>, delays: ByPrayer<Delay>, notice: Notice = "" }
  where days.size == time.days_in_month(month.year, month.month)

pub FiguresV1 is Bytes<bytes.InStore>

// These are only a starting point, for a mosque's first month.
pub const usual_rules = ByPrayer {
  fajr: Rule.shares(Delay { shortest: 15, longest: 45 }),
  dhuhr: Rule.shares(Delay { shortest: 15, longest: 60 }),
  asr: Rule.shares(Delay { shortest: 15, longest: 50 }),
  maghrib: Rule.shares(Delay { shortest: 3, longest: 20 }),
  isha: Rule.shares(Delay { shortest: 10, longest: 50 }),
}

pub fn blank(month: YearMonth, rules: ByPrayer<Rule>) -> Figures {
  Figures { month, days: List.filled(time.days_in_month(month.year, month.month), Day {}), rules }
}

pub fn Day.get(self, mark: Mark) -> Minute? {
  match mark {
    :fajr => @fajr
    :sunrise => @sunrise
    :dhuhr => @dhuhr
    :asr => @asr
    :maghrib => @maghrib
    :isha => @isha
  }
}

pub fn Day.set(edit self, mark: Mark, minute: Minute?) {
  claim every other: Mark {
    @get(other) == if other == mark { minute } else { (old self).get(other) }
  }

  match mark {
    :fajr => @fajr = minute
    :sunrise => @sunrise = minute
    :dhuhr => @dhuhr = minute
    :asr => @asr = minute
    :maghrib => @maghrib = minute
    :isha => @isha = minute
  }
}

// Days are counted from 0 throughout, so day 0 is the 1st.
pub fn Figures.date_of(self, day: Int) -> Date { @month.first_day().with_day(day + 1) }

// What ends a prayer's time, and when, as far as that has been typed in.
pub fn Figures.end_of(self, prayer: Prayer, day: Int) -> (Mark, Int)? {
  times = @days[day]
  mark: Mark = match prayer {
    :fajr if times.sunrise is some(sunrise) and sunrise <= (times.dhuhr else sunrise) => :sunrise
    :fajr => :dhuhr
    :dhuhr => :asr
    :asr => :maghrib
    :maghrib => :isha
    :isha => return (:fajr, (try @fajr_after(day)) + clock.minutes_a_day)
  }

  (mark, try times.get(mark))
}

// The next month may not have been typed in, so the last day's own Fajr stands in for its first.
fn Figures.fajr_after(self, day: Int) -> Minute? { @days[min(day + 1, @days.size - 1)].fajr }

pub fn Figures.window(self, prayer: Prayer, day: Int) -> Window? {
  begins = try @days[day].get(prayer.start)
  var window = match @rules.get(prayer) {
    :shares(delay) => Window { earliest: begins + delay.shortest, latest: begins + delay.longest }
    :follows(minutes) => Window {
      earliest: begins + minutes,
      latest: begins + minutes,
      follows_by: minutes,
    }
  }

  if @end_of(prayer, day) is some((_, ends)) { window.latest = min(window.latest, ends - 1) }
  window
}

// The clock time of a gathering on that day.
pub fn Figures.time_of(self, gathering: Gathering, prayer: Prayer, day: Int) -> Int? {
  match gathering {
    :shared(time) => time
    :following(minutes) => (try (try @days.get(day)).get(prayer.start)) + minutes
  }
}

pub fn Figures.with_rule(take self, prayer: Prayer, rule: Rule) -> Figures {
  @rules.get(prayer) = rule
  self
}
