// A month's gatherings, worked out from its figures.
import bytes { Bytes }
import ./clock { minutes_a_day }
import ./figures { Figures, Rule }
import ./gathering { Call, Gathering }
import ./jumuah
import ./past { Held, Past }
import ./planner { Window, changes }
import ./prayers { ByPrayer, Prayer }

// Each prayer has a gathering for each day. Dhuhr has one even where Jumu'ah takes its place.
pub data Timetable { figures: Figures, gatherings: ByPrayer<List<Gathering>> }

pub Timetable is Bytes<bytes.InStore> {
  version = 2

  fn upgrade(take old: TimetableV1) -> Timetable {
    gatherings =
      prayers.for_each(prayer => old.gatherings.get(prayer).map(time => Gathering.shared(time)))
    Timetable { figures: old.figures, gatherings }
  }
}

// As it was saved when every gathering was shared.
data TimetableV1 { figures: Figures, gatherings: ByPrayer<List<Int>> }

pub TimetableV1 is Bytes<bytes.InStore>

pub fn Timetable.time_of(self, prayer: Prayer, day: Int) -> Int? {
  @figures.time_of(try @gatherings.get(prayer).get(day), prayer, day)
}

pub fn Timetable.call_on(self, prayer: Prayer, day: Int) -> Call? {
  @figures.call_on(@gatherings.get(prayer), prayer, day)
}

// The gathering that visitors are told of. It's none where Jumu'ah takes its place.
pub fn Timetable.told_gathering(self, prayer: Prayer, day: Int) -> Gathering? {
  if @figures.jumuah_for(prayer, day) is not none { return none }
  @gatherings.get(prayer)[day]
}

// The last gathering before `day` that visitors are told of, if this month has one.
pub fn Timetable.told_before(self, prayer: Prayer, day: Int) -> Gathering? {
  for earlier in reverse 0..day {
    if @told_gathering(prayer, earlier) is some(gathering) { return gathering }
  }

  none
}

// Whether the timetable marks that day. `last_told` is from the month before, if that's approved.
pub fn Timetable.is_marked(self, prayer: Prayer, day: Int, last_told: Gathering?) -> Bool {
  gathering = @told_gathering(prayer, day) else return false
  (@told_before(prayer, day) else last_told) is some(was) and was != gathering
}

// What worshippers have already been told about one prayer. It only decides between plans that are
// equally good. `carried` is the gathering on the day before the month, and `published` has the
// month's own, if it has been approved before.
pub data Precedent { carried: Gathering? = none, published: List<Gathering>? = none }

// The rules for one gathering, written without the code that works out the windows. One that has
// been held stays in the window that it had, and one that's to come is at a time that hasn't
// passed.
spec fn is_allowed(
  gathering: Gathering,
  figures: Figures,
  past: Past,
  prayer: Prayer,
  i: Int,
) -> Bool {
  day = figures.days[i]
  next_day = if i + 1 < figures.days.size { figures.days[i + 1] } else { day }
  begins = day.get(prayer.start) else return false
  time = match gathering {
    :shared(shared_time) => shared_time
    :following(minutes) => begins + minutes
  }

  has_passed = i * 24 * 60 + time < past.minute
  if past.held_on(prayer, i) is some(held) {
    return time == held.time
      and gathering == held.gathering()
      and held.window.allows(gathering)
      and held.window.earliest <= time <= held.window.latest
      and begins <= time
      and has_passed
  }

  is_in_time = match prayer {
    :fajr => is_before(time, day.sunrise) and is_before(time, day.dhuhr)
    :dhuhr => is_before(time, day.asr)
    :asr => is_before(time, day.maghrib)
    :maghrib => is_before(time, day.isha)
    :isha => is_before(time - 24 * 60, next_day.fajr)
  }

  periods = figures.periods.get(prayer)
  keeps_rule = if any period in periods { period.first_day <= i <= period.last_day } {
    every period in periods {
      if period.first_day <= i <= period.last_day { keeps(period.rule, gathering, begins) }
    }
  } else {
    keeps(figures.rules.get(prayer), gathering, begins)
  }

  keeps_rule and is_in_time and not has_passed
}

spec fn keeps(rule: Rule, gathering: Gathering, begins: Int) -> Bool {
  match rule {
    :follows(minutes) => gathering == :following(minutes)
    :shares(delay) => gathering is :shared(time)
      and time % 15 == 0
      and begins + delay.shortest <= time <= begins + delay.longest
  }
}

spec fn is_before(time: Int, limit: Int?) -> Bool {
  if limit is some(end) { time < end } else { true }
}

spec fn are_allowed(chosen: [Gathering], figures: Figures, past: Past, prayer: Prayer) -> Bool {
  chosen.size == figures.days.size
    and every i in 0..figures.days.size { is_allowed(chosen[i], figures, past, prayer, i) }
}

pub spec fn are_best(chosen: [Gathering], figures: Figures, past: Past, prayer: Prayer) -> Bool {
  are_allowed(chosen, figures, past, prayer) and every other: List<Gathering> {
    if are_allowed(other, figures, past, prayer) { changes(chosen) <= changes(other) }
  }
}

// A correction to the figures moves no gathering, if the published ones are still the best.
// Otherwise a held time lasts as long as it can, and the month begins on the carried time, if any
// of the best plans does.
pub spec fn keeps_precedent(
  chosen: [Gathering],
  figures: Figures,
  past: Past,
  prayer: Prayer,
  precedent: Precedent,
) -> Bool {
  if precedent.published is some(published) and are_best(published, figures, past, prayer) {
    return chosen == published
  }

  makes_held_times_last(chosen, figures, past, prayer) and every other: List<Gathering> {
    if are_best(other, figures, past, prayer) and other.first() == precedent.carried {
      chosen.first() == precedent.carried
    }
  }
}

spec fn makes_held_times_last(
  chosen: [Gathering],
  figures: Figures,
  past: Past,
  prayer: Prayer,
) -> Bool {
  every first in 0..figures.days.size {
    every last in first..figures.days.size {
      if past.held_on(prayer, first) is some(held)
          and (every day in first..=last {
            is_allowed(:shared(held.time), figures, past, prayer, day)
          }) {
        chosen[last] == :shared(held.time)
      }
    }
  }
}

// One prayer's gatherings. It's none only if none could keep the rules. For a correction,
// `figures` are those in force.
pub fn plan_prayer(
  figures: Figures,
  prayer: Prayer,
  precedent: Precedent,
  past: Past,
) -> List<Gathering>? {
  claim if result is some(chosen) {
    are_best(chosen, figures, past, prayer)
      and keeps_precedent(chosen, figures, past, prayer, precedent)
  } else {
    every other: List<Gathering> { not are_allowed(other, figures, past, prayer) }
  }

  // Nobody is called to a prayer before it has begun.
  claim if result is some(chosen) {
    every i, day in figures.days {
      day.get(prayer.start) is some(begins)
        and figures.time_of(chosen[i], prayer, i) is some(time)
        and begins <= time
    }
  }

  if precedent.published is some(chosen) and is_sound_for(chosen, figures, past, prayer) {
    return chosen
  }

  windows = try usable_windows(figures, past, prayer)
  ends_late = planner.is_getting_later(figures.days.filter_map(day => day.get(prayer.start)))
  planner.plan(windows, precedent.carried, ends_late: ends_late)
}

// It's none if a day has no time yet, or its window allows nothing.
fn usable_windows(figures: Figures, past: Past, prayer: Prayer) -> List<Window>? {
  claim if result is some(windows) {
    windows.all(window => window.has_choice()) and every chosen: List<Gathering> {
      planner.fits(chosen, windows) == are_allowed(chosen, figures, past, prayer)
    }
  } else {
    every chosen: List<Gathering> { not are_allowed(chosen, figures, past, prayer) }
  }

  claim if result is some(windows) {
    windows.size == figures.days.size and every day, window in windows {
      (past.held_on(prayer, day) is none or window.earliest == window.latest)
        and every gathering: Gathering {
          window.allows(gathering) == is_allowed(gathering, figures, past, prayer, day)
        }
    }
  }

  var windows = List<Window>()
  for day in 0..figures.days.size {
    window = try choices_on(figures, past, prayer, day)
    if not window.has_choice() { return none }
    windows.push(window)
  }

  windows
}

// What's left of a day's window. A held gathering has only its own time left, so a change from it
// counts like any other, and its run lasts as long as it can.
fn choices_on(figures: Figures, past: Past, prayer: Prayer, day: Int) -> Window? {
  held = past.held_on(prayer, day) else return past.rest_of(try figures.window(prayer, day), day)
  begins = try figures.days[day].get(prayer.start)
  is_as_approved = held.window.allows(held.gathering())
    and held.window.earliest <= held.time <= held.window.latest
    and figures.time_of(held.gathering(), prayer, day) == held.time
  if not (is_as_approved and begins <= held.time < past.soonest_on(day)) { return none }

  Window { ..held.window, earliest: held.time, latest: held.time }
}

pub fn plan(figures: Figures, precedents: ByPrayer<Precedent>, past: Past) -> Timetable? {
  claim if result is some(planned) {
    planned.figures == figures and jumuah.are_allowed(figures, past) and every prayer: Prayer {
      are_best(planned.gatherings.get(prayer), figures, past, prayer)
    }
  } else {
    not jumuah.are_allowed(figures, past) or any prayer: Prayer {
      every other: List<Gathering> { not are_allowed(other, figures, past, prayer) }
    }
  }

  claim if result is some(planned) {
    every prayer: Prayer {
      keeps_precedent(planned.gatherings.get(prayer), figures, past, prayer, precedents.get(prayer))
    }
  }

  if not jumuah.are_sound(figures, past) { return none }
  gatherings = ByPrayer {
    fajr: try plan_prayer(figures, :fajr, precedents.fajr, past),
    dhuhr: try plan_prayer(figures, :dhuhr, precedents.dhuhr, past),
    asr: try plan_prayer(figures, :asr, precedents.asr, past),
    maghrib: try plan_prayer(figures, :maghrib, precedents.maghrib, past),
    isha: try plan_prayer(figures, :isha, precedents.isha, past),
  }

  Timetable { figures, gatherings }
}

// What's over at `minute`, in a timetable that was approved with the past `earlier`.
pub fn Timetable.past_at(self, minute: Int, earlier: Past) -> Past {
  claim @has_past(result, minute) and @keeps_windows(result, earlier)

  held = prayers.for_each(prayer => List.filled_by(@figures.days.size, day => {
    time = try @time_of(prayer, day)
    if time >= minute - day * minutes_a_day { return none }
    window = earlier.window(@figures, prayer, day) else panic("an approved day has every time")
    some(Held { time, window, follows_by: @gatherings.get(prayer)[day].follows_by() })
  }))

  Past { minute, held, jumuahs: @figures.days.map(day => day.jumuah) }
}

// Just the gatherings before `minute` are held, as they were published.
pub spec fn Timetable.has_past(self, past: Past, minute: Int) -> Bool {
  has_jumuahs = every i, day in @figures.days { past.jumuah_on(i) == day.jumuah }
  past.minute == minute and has_jumuahs and every prayer: Prayer {
    every day in 0..@figures.days.size {
      if @time_of(prayer, day) is some(time) and day * 24 * 60 + time < minute {
        past.held_on(prayer, day) is some(held)
          and held.time == time
          and held.gathering() == @gatherings.get(prayer)[day]
      } else {
        past.held_on(prayer, day) is none
      }
    }
  }
}

// Each held gathering has the window that it had when this timetable was approved.
pub spec fn Timetable.keeps_windows(self, past: Past, earlier: Past) -> Bool {
  every prayer: Prayer {
    every day in 0..@figures.days.size {
      if past.held_on(prayer, day) is some(held) {
        held.window == (earlier.held_on(prayer, day)?.window else @figures.window(prayer, day))
      }
    }
  }
}

// Checks a timetable, however it was made. `past` is what was over when it was approved.
pub fn Timetable.is_sound(self, past: Past) -> Bool {
  claim result
    == (jumuah.are_allowed(@figures, past)
      and every prayer: Prayer { are_best(@gatherings.get(prayer), @figures, past, prayer) })

  jumuah.are_sound(@figures, past)
    and Prayer.all.all(prayer => is_sound_for(@gatherings.get(prayer), @figures, past, prayer))
}

// The same rules, said of the clock time that people are shown.
pub proof fn clock_times_keep_their_rule(
  timetable: Timetable,
  past: Past,
  day: Int,
  prayer: Prayer,
) {
  require timetable.is_sound(past) and 0 <= day < timetable.figures.days.size
  require past.held_on(prayer, day) is none
  claim timetable.figures.days[day].get(prayer.start) is some(begins)
    and timetable.time_of(prayer, day) is some(time)
    and match timetable.figures.rule_on(prayer, day) {
      :follows(minutes) => time == begins + minutes
      :shares(delay) => time % 15 == 0 and delay.shortest <= time - begins <= delay.longest
    }
}

// The harm that the windows are there to prevent, said without them: once a prayer has begun,
// nobody is called to any that came before it, on that day or an earlier one. A held gathering was
// judged by the figures of its time.
pub proof fn nobody_is_called_late(
  timetable: Timetable,
  past: Past,
  day: Int,
  prayer: Prayer,
  later_day: Int,
  later_prayer: Prayer,
) {
  require timetable.is_sound(past) and 0 <= day <= later_day < timetable.figures.days.size
  require past.held_on(prayer, day) is none
  require day < later_day or Int(prayer) < Int(later_prayer)
  claim timetable.figures.days[later_day].get(later_prayer.start) is some(begins)
    and timetable.time_of(prayer, day) is some(time)
    and time < (later_day - day) * 24 * 60 + begins

  prove every other: Prayer {
    is_allowed(timetable.gatherings.get(other)[day], timetable.figures, past, other, day)
  }
}

// The same harm for Jumu'ah, in a first approval or while `was` has that day's gathering to come.
// It's also before Asr's gathering, so visitors are told of it in its turn.
pub proof fn jumuah_is_in_its_hours(timetable: Timetable, past: Past, was: Timetable, day: Int) {
  require timetable.is_sound(past) and 0 <= day < timetable.figures.days.size
  require past == Past {}
    or (was.has_past(past, past.minute)
      and day < was.figures.days.size
      and was.call_on(:dhuhr, day)?.time is some(time)
      and day * 24 * 60 + time >= past.minute)
  claim if timetable.figures.days[day].jumuah is some(time) {
    timetable.figures.days[day].dhuhr is some(begins)
      and timetable.figures.days[day].asr is some(ends)
      and timetable.time_of(:asr, day) is some(asr)
      and begins <= time < ends <= asr
  }
}

fn is_sound_for(chosen: [Gathering], figures: Figures, past: Past, prayer: Prayer) -> Bool {
  claim result == are_best(chosen, figures, past, prayer)

  windows = usable_windows(figures, past, prayer) else return false
  planner.fits(chosen, windows) and changes(chosen) <= changes(planner.plan(windows, none))
}

pub fn Timetable.change_count(self) -> Int {
  Prayer.all.sum(prayer => changes(@gatherings.get(prayer)))
}
