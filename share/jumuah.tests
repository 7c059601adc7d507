import ./clock
import ./obstacles
import ./samples {
  Approved, approved, at, march_fridays, no_past, no_precedents, planned, sample, with_jumuah,
}
import ./timetable

test "Jumu'ah is at any minute from Dhuhr's start to the one before Asr's" {
  // On the 5th, those are 12:10 and 15:24.
  for time in at(9, 0)..at(21, 0) {
    expect (timetable.plan(with_jumuah([5], time), no_precedents, no_past) is not none)
      == (at(12, 10) <= time <= at(15, 23))
  }
}

test "each Friday that's in the way is named" {
  var typed = with_jumuah(march_fridays, at(13, 20))
  expect obstacles.for_jumuah(typed, no_past).is_empty()
  typed.days[11].jumuah = at(12, 9)
  typed.days[25].jumuah = at(15, 45)
  expect obstacles.for_jumuah(typed, no_past) == [
    "On 12 March, Jumu'ah would gather at 12:09, before Dhuhr begins at 12:10. Check both times.",
    "On 26 March, Jumu'ah would gather at 15:45, which isn't before Asr at 15:45. Check both times.",
  ]
}

test "Jumu'ah isn't an obstacle while the times around it have yet to be typed" {
  expect obstacles.for_jumuah(
    figures.blank_after(with_jumuah([26], at(13, 45)), samples.april),
    Past {},
  ).is_empty()
}

test "Dhuhr is planned through the Fridays, so no run changes" {
  expect timetable.plan(with_jumuah(march_fridays, at(13, 22)), no_precedents, no_past)
      is some(month)
    and month.gatherings == timetable.plan(sample(), no_precedents, no_past)?.gatherings
    and month.change_count() == 4
}

test "a timetable isn't sound with a Jumu'ah that's out of its hours, or not on a Friday" {
  var month = planned(with_jumuah([5], at(13, 20)))
  expect month.is_sound(no_past)
  (day, time) = each((4, at(12, 9)), (4, at(15, 24)), (3, at(13, 20)), (5, at(13, 20)))
  month.figures.days[day].jumuah = time
  expect not month.is_sound(no_past)
}

// The 5th's Dhuhr is planned for 12:30.
fn on_fifth(time: clock.Minute?) -> Figures {
  var typed = sample()
  typed.days[4].jumuah = time
  typed
}

test "a correction that would call people to a time that has passed says so" {
  change_or_wait =
    "Change the figures, or wait until that gathering has been held as it's published."
  past = approved(on_fifth(at(13, 20))).past_on(5, at(12, 45))
  expect obstacles.for_jumuah(on_fifth(at(12, 45)), past).is_empty()
  expect obstacles.for_jumuah(on_fifth(at(12, 44)), past)
    == ["On 5 March, Jumu'ah would gather at 12:44, which has already passed. {change_or_wait}"]
  expect obstacles.for_jumuah(on_fifth(none), past) == [
    "On 5 March, Dhuhr would gather in Jumu'ah's place at 12:30, which has already passed. {change_or_wait}",
  ]
}

test "a held Jumu'ah isn't judged by an Asr that's corrected afterwards" {
  var typed = on_fifth(at(15, 20))
  typed.days[4].asr = at(15, 15)
  published = approved(on_fifth(at(15, 20)))
  expect published.corrected(typed, 5, at(15, 20)) is none
  expect published.corrected(typed, 5, at(15, 21)) is some(month)
    and month.timetable.call_on(:dhuhr, 4)?.time == at(15, 20)
    and month.timetable.is_sound(month.past)
}

// These are so close together that they often tie. Dhuhr stays at 12:30 whenever it begins.
type NearDhuhr = Int where 12 * 60 + 26 <= it <= 12 * 60 + 34
type Begins = Int where 12 * 60 + 8 <= it <= 12 * 60 + 10

data Retyping { now: NearDhuhr, jumuah: NearDhuhr?, begins: Begins }

test "through any corrections, a Friday's gathering moves only while it's to come, and never into the past" (
  first: NearDhuhr?,
  retypings: List<Retyping>,
) {
  var published: Approved = approved(on_fifth(first.map(time => time)))
  var shown = first
  var begins = at(12, 10)
  for it in retypings.sorted_by(it => it.now) {
    var typed = on_fifth(it.jumuah.map(time => time))
    typed.days[4].dhuhr = it.begins
    is_held = (shown else at(12, 30)) < it.now
    outcome = published.corrected(typed, 5, it.now)
    expect (outcome is not none) == (is_held or (it.jumuah else at(12, 30)) >= it.now)
    published = outcome else continue

    if not is_held { shown = it.jumuah }
    if not is_held and it.now <= at(12, 30) { begins = it.begins }
    friday = published.timetable.figures.days[4]
    expect friday.jumuah == shown and friday.dhuhr == begins
    expect published.timetable.gatherings.dhuhr == samples.sharing(31, at(12, 30))
    expect published.timetable.is_sound(published.past)
  }
}
