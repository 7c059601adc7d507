// Reads the mosque's clock. The proofs take these answers on trust, so this is only tested. The
// zone is private, so that no other file can read the clock in a way of its own.
import time { Date, YearMonth }
import tzdata
import zone { LocalResult, LocalTime, Zone }
import ../share/clock { minutes_a_day }

pub type MosqueClock { zone: Zone }

// A zone's name was tested when it was chosen, and the tz database never drops one.
pub fn MosqueClock.new(zone_name: Str) -> MosqueClock {
  MosqueClock { zone: tzdata.load(zone_name) else panic("unknown time zone") }
}

pub fn MosqueClock.today(self, now: Moment) -> Date {
  // Its midnight was less than a day ago by the clock.
  claim 0 <= @minutes_since(result, now) < minutes_a_day

  @zone.to_local(now).date
}

pub fn MosqueClock.has_ended(self, month: YearMonth, now: Moment) -> Bool {
  claim result == (month.last_day() < @today(now))

  month < @today(now).year_month()
}

// How far the clock is past the midnight that began `date`. Before that, it's negative.
pub fn MosqueClock.minutes_since(self, date: Date, now: Moment) -> Int {
  local = @zone.to_local(now)
  time.days_between(date, local.date) * minutes_a_day + local.time.hour * 60 + local.time.minute
}

// The first minute of `month` that the clock has yet to go past. When the clocks go back, the hour
// that they repeat has been passed already.
pub fn MosqueClock.minute_reached(self, month: YearMonth, now: Moment) -> Int {
  shown = @minutes_since(month.first_day(), now)
  change = @zone.previous_change(now + 1ms) else return shown
  max(shown, @minutes_since(month.first_day(), change - 1ms) + 1)
}

// The clocks may change overnight, so a wait can't be read off them.
pub fn MosqueClock.minutes_until(self, date: Date, minute: Int, now: Moment) -> Int {
  (@moment_of(date, minute) - now).ms().ceil_div(60_000)
}

// Whether the clocks go forward over that time.
pub fn MosqueClock.skips(self, date: Date, minute: Int) -> Bool {
  @when_shown(date, minute) is :skipped(_, _)
}

// How many minutes the clock is ahead of UTC at each day's noon.
pub fn MosqueClock.noon_offsets(self, month: YearMonth) -> List<Int> {
  List.filled_by(month.last_day().day, day => {
    noon = @moment_of(month.first_day().with_day(day + 1), 12 * 60)
    @zone.offset_at(noon).seconds / 60
  })
}

// "9 March at 14:05"
pub fn MosqueClock.text_of(self, at: Moment) -> Text { @zone.format("%-d %B at %H:%M", at) }

fn MosqueClock.moment_of(self, date: Date, minute: Int) -> Moment {
  match @when_shown(date, minute) {
    :unique(at) | :ambiguous(at, _) | :skipped(_, at) => at
  }
}

// When the clock shows that time, which may be after `date`'s midnight.
fn MosqueClock.when_shown(self, date: Date, minute: Int) -> LocalResult {
  wall = date.start_of_day() + 1m * minute
  @zone.to_moment(LocalTime { date: time.date(wall), time: time.time_of_day(wall) })
}
