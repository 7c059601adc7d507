import ./obstacles
import ./samples { approved, at, delays, no_past, period, sample }

test "the least extra delay that saves a change is offered" {
  // Asr begins from 15:20 to 15:50, so 16:15 would suit every day if it could wait 55 minutes.
  expect for_prayer(sample(), :asr, no_past) == [Saving { longest: 55, changes: 0 }]
  expect for_prayer(sample(), each(Prayer.fajr, Prayer.dhuhr), no_past).is_empty()
}

test "only a change that can still be saved is offered" {
  // Once Asr has been held at 16:00, 16:15 can't suit every day, and one change is needed.
  expect for_prayer(sample(), :asr, approved(sample()).past_on(1, at(16, 0))).size == 1
  expect for_prayer(sample(), :asr, approved(sample()).past_on(1, at(16, 1))).is_empty()

  // Maghrib has moved to 18:15 on the 14th. From the 25th, it would have to move twice more.
  var typed = sample()
  for edit day in typed.days[24..] { day.maghrib = at(18, 21) }
  typed.days[30].maghrib = at(18, 30)
  expect for_prayer(typed, :maghrib, approved(sample()).past_on(25, at(9, 0)))
    == [Saving { longest: 24, changes: 1 }]
}

test "a delay is offered for the rule or the period that it would help" {
  // Asr can share 16:15 once its first five days may wait 55 minutes.
  early = period(1, 9, delays(15, 50))
  expect for_prayer(sample().with_period(:asr, early), :asr, no_past)
    == [Saving { scope: early, longest: 55, changes: 0 }]
  expect for_prayer(sample().with_period(:asr, period(20, 25, delays(15, 50))), :asr, no_past)
    == [Saving { longest: 55, changes: 0 }]
  expect for_prayer(sample().with_rule(:asr, :follows(15)), :asr, no_past).is_empty()
}

type EarlyDate = Int where 1 <= it <= 26
type Shortest = Int where 0 <= it <= 40
type Width = Int where 12 <= it <= 40
type Length = Int where 0 <= it <= 5

test "whatever the periods, taking a suggestion saves what it says, and no less a delay would" (
  prayer: Prayer,
  wanted: List<(EarlyDate, Length, Shortest, Width?)>,
  date: EarlyDate?,
) {
  past = date.map(it => approved(sample()).past_on(it, at(14, 0))) else no_past
  var typed = sample()
  for (first, length, shortest, width) in wanted {
    rule = width.map(it => delays(shortest, shortest + it)) else :follows(shortest)
    added = period(first, first + length, rule)
    if typed.refusal_of(prayer, added) is none { typed = typed.with_period(prayer, added) }
  }

  before = changes_after_held(typed, prayer, past)
  expect obstacles.for_prayer(typed, prayer, past).is_empty() == (before is not none)
  for saving in for_prayer(typed, prayer, past) {
    for longest in [saving.longest - 1, saving.longest] {
      var taken = copy typed
      edit rule = if taken.periods.get(prayer).find_where(it => it == saving.scope) is some(i) {
        taken.periods.get(prayer)[i].rule
      } else {
        taken.rules.get(prayer)
      }

      :shares(delay) = copy rule else panic("only a delay can be longer")
      rule = delays(delay.shortest, longest)
      expect changes_after_held(taken, prayer, past)
        == if longest == saving.longest { some(saving.changes) } else { before }
    }

    expect before is some(count) and saving.changes < count
  }
}

fn changes_after_held(typed: Figures, prayer: Prayer, past: Past) -> Int? {
  planned = try timetable.plan_prayer(typed, prayer, Precedent {}, past)
  planner.changes(planned[max(past.held_gatherings(prayer).size - 1, 0)..])
}
