// What staff type in for a month, and the windows that follow from it.
import bytes { Bytes }
import time { Date, YearMonth }
import ./calendar
import ./clock { Minute }
import ./gathering { Call, Gathering }
import ./planner { Window }
import ./prayers { ByPrayer, Mark, Prayer }

// One day's earliest times. Each is none until it has been typed in, and sunrise can stay so. A
// Friday may also have the time at which Jumu'ah gathers, in Dhuhr's place.
pub data Day {
  fajr: Minute? = none,
  sunrise: Minute? = none,
  dhuhr: Minute? = none,
  asr: Minute? = none,
  maghrib: Minute? = none,
  isha: Minute? = none,
  jumuah: Minute? = none,
}

pub const max_delay = 240

pub type DelayMinutes = Int where 0 <= it <= max_delay, "Enter from 0 to 240 minutes."

// How long after a prayer's earliest time its gathering may be.
pub data Delay { shortest: DelayMinutes, longest: DelayMinutes }
  where shortest <= longest, "The shortest delay can't be more than the longest."

// A prayer shares quarter hours within its delays, or follows each day's earliest time by so many
// minutes.
pub type Rule = shares(Delay) | follows(DelayMinutes)

pub fn Rule.text(self) -> Text {
  match self {
    :shares(delay) =>
      "shares quarter hours, {delay.shortest} to {delay.longest} minutes after it begins"
    :follows(minutes) => "follows its start by {minutes.with_noun("minute", "minutes")}"
  }
}

// Some days on which a prayer has its own rule in place of the month's. Both ends are included.
pub data Period { first_day: Int, last_day: Int, rule: Rule }
  where first_day <= last_day, "A period can't end before it begins."

pub fn Period.covers(self, day: Int) -> Bool { @first_day <= day <= @last_day }

pub type Notice = Text where it.char_count() <= 300, "Keep the notice to 300 characters."

pub data Figures {
  month: YearMonth,
  days: List<Day>,
  rules: ByPrayer<Rule>,
  periods: ByPrayer<List<Period>> = ByPrayer {
    fajr: [],
    dhuhr: [],
    asr: [],
    maghrib: [],
    isha: [],
  },
  notice: Notice = "",
}
  where days.size == time.days_in_month(month.year, month.month)
    and Prayer.all.all(prayer => are_in_order(periods.get(prayer), days.size))

// Each period is inside the month, and ends before any later one begins.
fn are_in_order(periods: [Period], days: Int) -> Bool {
  claim result == every i, period in periods {
    0 <= period.first_day
      and period.last_day < days
      and every later in i + 1..periods.size { period.last_day < periods[later].first_day }
  }

  var free_from = 0
  for i, period in periods {
    // The periods so far are in order, and the last of them ends just before `free_from`.
    invariant free_from == (if i == 0 { 0 } else { periods[i - 1].last_day + 1 })
      and 0 <= free_from
      and every earlier in 0..i {
        0 <= periods[earlier].first_day
          and periods[earlier].last_day < min(free_from, days)
          and every later in earlier + 1..i { periods[earlier].last_day < periods[later].first_day }
      }

    if period.first_day < free_from or period.last_day >= days { return false }
    free_from = period.last_day + 1
  }

  true
}

pub Figures is Bytes<bytes.InStore> {
  version = 2

  fn upgrade(take old: FiguresV1) -> Figures {
    rules = prayers.for_each(prayer => Rule.shares(old.delays.get(prayer)))
    Figures { month: old.month, days: old.days, rules, notice: old.notice }
  }
}

// As they were saved when every prayer shared.
data FiguresV1 { month: YearMonth, days: List<Day>, delays: ByPrayer<Delay>, notice: Notice = "" }
  where days.size == time.days_in_month(month.year, month.month)

pub FiguresV1 is Bytes<bytes.InStore>

// These are only a starting point, for a mosque's first month.
pub const usual_rules = ByPrayer {
  fajr: Rule.shares(Delay { shortest: 15, longest: 45 }),
  dhuhr: Rule.shares(Delay { shortest: 15, longest: 60 }),
  asr: Rule.shares(Delay { shortest: 15, longest: 50 }),
  maghrib: Rule.shares(Delay { shortest: 3, longest: 20 }),
  isha: Rule.shares(Delay { shortest: 10, longest: 50 }),
}

pub fn blank(month: YearMonth, rules: ByPrayer<Rule>) -> Figures {
  Figures { month, days: List.filled(time.days_in_month(month.year, month.month), Day {}), rules }
}

// A month that takes its rules from `earlier`. Each of its Fridays has what the last one there has.
pub fn blank_after(earlier: Figures, month: YearMonth) -> Figures {
  claim result.month == month and result.notice == "" and result.rules == earlier.rules
  claim every prayer: Prayer { result.periods.get(prayer).is_empty() }
  claim every i, day in result.days {
    day == Day { jumuah: if result.is_friday(i) { earlier.last_jumuah() } else { none } }
  }

  (empty, time) = (blank(month, earlier.rules), earlier.last_jumuah())
  days = List.filled_by(empty.days.size, day => Day {
    jumuah: if empty.is_friday(day) { time } else { none },
  })

  Figures { ..empty, days }
}

fn Figures.last_jumuah(self) -> Minute? {
  for day in reverse 0..@days.size {
    if @is_friday(day) { return @days[day].jumuah }
  }

  panic("every month has a Friday")
}

pub fn Day.get(self, mark: Mark) -> Minute? {
  match mark {
    :fajr => @fajr
    :sunrise => @sunrise
    :dhuhr => @dhuhr
    :asr => @asr
    :maghrib => @maghrib
    :isha => @isha
    :jumuah => @jumuah
  }
}

pub fn Day.set(edit self, mark: Mark, minute: Minute?) {
  claim every other: Mark {
    @get(other) == if other == mark { minute } else { (old self).get(other) }
  }

  match mark {
    :fajr => @fajr = minute
    :sunrise => @sunrise = minute
    :dhuhr => @dhuhr = minute
    :asr => @asr = minute
    :maghrib => @maghrib = minute
    :isha => @isha = minute
    :jumuah => @jumuah = minute
  }
}

// Days are counted from 0 throughout, so day 0 is the 1st.
pub fn Figures.date_of(self, day: Int) -> Date { @month.first_day().with_day(day + 1) }

pub fn Figures.is_friday(self, day: Int) -> Bool { calendar.is_friday(@date_of(day)) }

// Jumu'ah's time, if it takes this prayer's place on that day.
pub fn Figures.jumuah_for(self, prayer: Prayer, day: Int) -> Minute? {
  if prayer is :dhuhr { @days.get(day)?.jumuah } else { none }
}

// What ends a prayer's time, and when, as far as that has been typed in.
pub fn Figures.end_of(self, prayer: Prayer, day: Int) -> (Mark, Int)? {
  times = @days[day]
  mark: Mark = match prayer {
    :fajr if times.sunrise is some(sunrise) and sunrise <= (times.dhuhr else sunrise) => :sunrise
    :fajr => :dhuhr
    :dhuhr => :asr
    :asr => :maghrib
    :maghrib => :isha
    :isha => return (:fajr, (try @fajr_after(day)) + clock.minutes_a_day)
  }

  (mark, try times.get(mark))
}

// The next month may not have been typed in, so the last day's own Fajr stands in for its first.
fn Figures.fajr_after(self, day: Int) -> Minute? { @days[min(day + 1, @days.size - 1)].fajr }

pub fn Figures.period_on(self, prayer: Prayer, day: Int) -> Period? {
  @periods.get(prayer).first_where(period => period.covers(day))
}

pub fn Figures.rule_on(self, prayer: Prayer, day: Int) -> Rule {
  @period_on(prayer, day)?.rule else @rules.get(prayer)
}

pub fn Figures.window(self, prayer: Prayer, day: Int) -> Window? {
  begins = try @days[day].get(prayer.start)
  var window = match @rule_on(prayer, day) {
    :shares(delay) => Window { earliest: begins + delay.shortest, latest: begins + delay.longest }
    :follows(minutes) => Window {
      earliest: begins + minutes,
      latest: begins + minutes,
      follows_by: minutes,
    }
  }

  if @end_of(prayer, day) is some((_, ends)) { window.latest = min(window.latest, ends - 1) }
  window
}

// The clock time of a gathering on that day.
pub fn Figures.time_of(self, gathering: Gathering, prayer: Prayer, day: Int) -> Int? {
  match gathering {
    :shared(time) => time
    :following(minutes) => (try (try @days.get(day)).get(prayer.start)) + minutes
  }
}

// `planned` has that prayer's gatherings, so this needn't wait for a whole timetable.
pub fn Figures.call_on(self, planned: [Gathering], prayer: Prayer, day: Int) -> Call? {
  if @jumuah_for(prayer, day) is some(time) { return Call { time, is_jumuah: true } }
  Call { time: try @time_of(try planned.get(day), prayer, day), is_jumuah: false }
}

pub fn Figures.with_rule(take self, prayer: Prayer, rule: Rule) -> Figures {
  @rules.get(prayer) = rule
  self
}

// "1–9 March"
pub fn Figures.dates_of(self, period: Period) -> Text {
  "{calendar.dates(period.first_day, period.last_day)} {calendar.month_name(@month)}"
}

// What a delay can be suggested for. That's the month's rule, which is none here, and each period.
pub fn Figures.scopes(self, prayer: Prayer) -> List<Period?> {
  var all: List<Period?> = [none]
  for period in @periods.get(prayer) { all.push(period) }
  all
}

pub fn Figures.scope_name(self, scope: Period?) -> Text {
  if scope is some(period) { "the period on {@dates_of(period)}" } else { "the month's rule" }
}

// Why this period can't be added to the prayer's, if it can't.
pub fn Figures.refusal_of(self, prayer: Prayer, period: Period) -> Text? {
  claim (result is none)
    == (0 <= period.first_day
      and period.last_day < @days.size
      and every other in @periods.get(prayer) {
        every day: Int { not (period.covers(day) and other.covers(day)) }
      })

  if period.first_day < 0 or period.last_day >= @days.size {
    return "A period has to begin and end in {calendar.month_title(@month)}."
  }

  other = try @periods.get(prayer)
    .first_where(it => it.first_day <= period.last_day and period.first_day <= it.last_day)
  "{prayer.title} already has a period on {@dates_of(other)}, and its periods can't overlap."
}

pub fn Figures.with_period(self, prayer: Prayer, period: Period) -> Figures {
  require @refusal_of(prayer, period) is none

  var periods = copy @periods
  edit own = periods.get(prayer)
  own.insert(own.find_where(it => it.first_day > period.last_day) else own.size, period)
  Figures { ..self, periods }
}

pub fn Figures.without_period(self, prayer: Prayer, period: Period) -> Figures {
  var periods = copy @periods
  periods.get(prayer).retain(it => it != period)
  Figures { ..self, periods }
}
