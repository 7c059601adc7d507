// The runs of days that have the same gathering.
import ./calendar
import ./gathering { Gathering }

pub data Run { first_day: Int, last_day: Int, gathering: Gathering }

// The day on which the run after `day`'s begins, if there is one.
fn start_of_next(gatherings: [Gathering], day: Int) -> Int? {
  require 0 <= day < gatherings.size
  claim if result is some(found) {
    day < found < gatherings.size and gatherings[found] != gatherings[day]
  }

  claim every between in day..(result else gatherings.size) {
    gatherings[between] == gatherings[day]
  }

  for later in day + 1..gatherings.size {
    if gatherings[later] != gatherings[day] { return later }
  }

  none
}

pub fn of(gatherings: [Gathering]) -> List<Run> {
  claim are_runs_up_to(gatherings.size, result, gatherings)

  var runs = List<Run>(), first_day = 0
  while first_day < gatherings.size {
    end = start_of_next(gatherings, first_day) else gatherings.size
    runs.push(Run { first_day, last_day: end - 1, gathering: gatherings[first_day] })
    first_day = end
  }

  runs
}

// The runs cover the days before `end` in order, and each lasts for just as long as its gathering
// does.
spec fn are_runs_up_to(end: Int, runs: [Run], gatherings: [Gathering]) -> Bool {
  (runs.last()?.last_day else -1) == end - 1 and every i, run in runs {
    run.first_day == (if i == 0 { 0 } else { runs[i - 1].last_day + 1 })
      and 0 <= run.first_day <= run.last_day < gatherings.size
      and gatherings.get(run.last_day + 1) != run.gathering
      and every day in run.first_day..=run.last_day { gatherings[day] == run.gathering }
  }
}

// The part of a run that's on `day` or later, if any is.
pub fn Run.from(self, day: Int) -> Run? {
  if day <= @last_day { Run { ..self, first_day: max(@first_day, day) } } else { none }
}

// The dates that a run covers, as in "1–16".
pub fn Run.dates(self) -> Text { calendar.dates(@first_day, @last_day) }

pub fn changes_text(count: Int) -> Text {
  if count == 0 { "No changes" } else { count.with_noun("change", "changes") }
}

expect of([]) == []

expect of([:shared(15), :shared(15), :following(15), :shared(15)])
    .map(run => "{run.dates()} {run.gathering.text()}")
  == ["1–2 00:15", "3 15 minutes after it begins", "4 00:15"]
