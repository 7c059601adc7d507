fn windows_from(starts: [Int], width: Int) -> List<Window> {
  starts.map(start => Window { earliest: start, latest: start + width })
}

fn plan_by_drift(starts: [Int], width: Int) -> List<Int> {
  plan(windows_from(starts, width), none, ends_late: is_getting_later(starts))
}

test "both ends of a window count, to the minute" {
  expect plan(windows_from([360, 350, 345], 15), none) == [360, 360, 360]
  expect plan(windows_from([360, 350, 344], 15), none) == [360, 360, 345]
  expect plan(windows_from([345, 350, 361], 15), none) == [360, 360, 375]
  expect not Window { earliest: 361, latest: 374 }.has_quarter()
}

test "a later time is chosen if it saves a change" {
  expect plan(windows_from([355, 365, 372], 30), none) == [375, 375, 375]
}

test "of equally good times, the soonest is chosen" {
  expect plan_by_drift([355, 355, 420], 30)[..2] == [360, 360]
  expect plan_by_drift([357, 356, 355], 30) == [360, 360, 360]
}

test "a prayer that's getting later ends the month on its latest choice" {
  expect plan_by_drift([355, 356, 357], 30) == [375, 375, 375]
}

test "the clocks going forward don't make a prayer count as getting later" {
  expect plan_by_drift([305, 303, 361, 359, 357], 40) == [315, 315, 375, 375, 375]
}

test "last month's time is kept, unless that takes an extra change" {
  expect plan(windows_from([357, 356, 355], 30), 375) == [375, 375, 375]
  expect plan(windows_from([355, 365, 372], 30), 360) == [375, 375, 375]
  expect plan(windows_from([357, 356, 355], 30), each(345, 370)) == [360, 360, 360]
}

expect plan([], each(some(360), none)) == []
expect changes([]) == 0 and changes([15, 15, 30, 15]) == 2

// Tries every quarter hour on every day, and shares no code with the planner.
fn fewest_by_search(windows: [Window]) -> Int {
  impossible = 1000
  var costs = List.filled(12, 0)
  for window in windows {
    cheapest = costs.min() else impossible
    costs = List.filled_by(12, quarter => {
      is_inside = window.earliest <= quarter * 15 <= window.latest
      if is_inside { min(costs[quarter], cheapest + 1) } else { impossible }
    })
  }

  costs.min() else impossible
}

type Start = Int where 0 <= it <= 90
type Width = Int where 14 <= it <= 70

test "no search finds fewer changes" (
  days: List<(Start, Width)>,
  carried: Start?,
  ends_late: Bool,
) {
  windows = days.map(((start, width)) => Window { earliest: start, latest: start + width })
  times = plan(windows, carried.map(time => time / 15 * 15), ends_late: ends_late)
  expect fits(times, windows) and changes(times) == fewest_by_search(windows)
}
