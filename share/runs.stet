// The runs of days that share a gathering time.

pub data Run { first_day: Int, last_day: Int, time: Int }

// The first day after `day` whose time is different, if there is one.
pub fn next_change(times: [Int], day: Int) -> Int? {
  require 0 <= day < times.size
  claim if result is some(found) { day < found < times.size and times[found] != times[day] }
  claim every between in day..(result else times.size) { times[between] == times[day] }

  for later in day + 1..times.size {
    if times[later] != times[day] { return later }
  }

  none
}

pub fn of(times: [Int]) -> List<Run> {
  claim are_runs_up_to(times.size, result, times)

  var runs = List<Run>(), first_day = 0
  while first_day < times.size {
    end = next_change(times, first_day) else times.size
    runs.push(Run { first_day, last_day: end - 1, time: times[first_day] })
    first_day = end
  }

  runs
}

// The runs cover the days before `end` in order, and each lasts for just as long as its time does.
spec fn are_runs_up_to(end: Int, runs: [Run], times: [Int]) -> Bool {
  (runs.last()?.last_day else -1) == end - 1 and every i, run in runs {
    run.first_day == (if i == 0 { 0 } else { runs[i - 1].last_day + 1 })
      and 0 <= run.first_day <= run.last_day < times.size
      and times.get(run.last_day + 1) != run.time
      and every day in run.first_day..=run.last_day { times[day] == run.time }
  }
}

// The part of a run that's on `day` or later, if any is.
pub fn Run.from(self, day: Int) -> Run? {
  if day <= @last_day { Run { ..self, first_day: max(@first_day, day) } } else { none }
}

// The dates that a run covers, as in "1–16".
pub fn Run.dates(self) -> Text {
  if @first_day == @last_day { "{@first_day + 1}" } else { "{@first_day + 1}–{@last_day + 1}" }
}

pub fn changes_text(count: Int) -> Text {
  if count == 0 { "No changes" } else { count.with_noun("change", "changes") }
}

expect of([]) == []

expect of([15, 15, 30, 15]).map(run => (run.dates(), run.time))
  == [("1–2", 15), ("3", 30), ("4", 15)]
