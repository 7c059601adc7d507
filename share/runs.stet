// The runs of days that share a gathering time.

pub data Run { first_day: Int, last_day: Int, time: Int }

// The first day after `day` whose time is different, if there is one.
pub fn next_change(times: [Int], day: Int) -> Int? {
  require 0 <= day < times.size
  claim if result is some(found) { day < found < times.size and times[found] != times[day] }
  claim every between in day..(result else times.size) { times[between] == times[day] }

  for later in day + 1..times.size {
    if times[later] != times[day] { return later }
  }

  none
}

pub fn of(times: [Int]) -> List<Run> {
  var runs = List<Run>(), first_day = 0
  while first_day < times.size {
    end = next_change(times, first_day) else times.size
    runs.push(Run { first_day, last_day: end - 1, time: times[first_day] })
    first_day = end
  }

  runs
}

// The dates that a run covers, as in "1–16".
pub fn Run.dates(self) -> Text {
  if @first_day == @last_day { "{@first_day + 1}" } else { "{@first_day + 1}–{@last_day + 1}" }
}

pub fn changes_text(count: Int) -> Text {
  if count == 0 { "No changes" } else { count.with_noun("change", "changes") }
}

expect of([]) == []

expect of([15, 15, 30, 15]).map(run => (run.dates(), run.time))
  == [("1–2", 15), ("3", 30), ("4", 15)]
