fn windows_from(starts: [Int], width: Int) -> List<Window> {
  starts.map(start => Window { earliest: start, latest: start + width })
}

fn shared_times(windows: [Window], carried: Int?, ends_late: Bool = false) -> List<Int> {
  plan(windows, carried.map(time => Gathering.shared(time)), ends_late: ends_late)
    .map(gathering => {
      :shared(time) = gathering else panic("no day follows")
      time
    })
}

fn plan_by_drift(starts: [Int], width: Int) -> List<Int> {
  shared_times(windows_from(starts, width), none, ends_late: is_getting_later(starts))
}

test "both ends of a window count, to the minute" {
  expect shared_times(windows_from([360, 350, 345], 15), none) == [360, 360, 360]
  expect shared_times(windows_from([360, 350, 344], 15), none) == [360, 360, 345]
  expect shared_times(windows_from([345, 350, 361], 15), none) == [360, 360, 375]
  expect not Window { earliest: 361, latest: 374 }.has_choice()
}

test "a later time is chosen if it saves a change" {
  expect shared_times(windows_from([355, 365, 372], 30), none) == [375, 375, 375]
}

test "of equally good times, the soonest is chosen" {
  expect plan_by_drift([355, 355, 420], 30)[..2] == [360, 360]
  expect plan_by_drift([357, 356, 355], 30) == [360, 360, 360]
}

test "a prayer that's getting later ends the month on its latest choice" {
  expect plan_by_drift([355, 356, 357], 30) == [375, 375, 375]
}

test "the clocks going forward don't make a prayer count as getting later" {
  expect plan_by_drift([305, 303, 361, 359, 357], 40) == [315, 315, 375, 375, 375]
}

test "last month's time is kept, unless that takes an extra change" {
  expect shared_times(windows_from([357, 356, 355], 30), 375) == [375, 375, 375]
  expect shared_times(windows_from([355, 365, 372], 30), 360) == [375, 375, 375]
  expect shared_times(windows_from([357, 356, 355], 30), each(345, 370)) == [360, 360, 360]
}

fn following(minutes: Int, begins: Int) -> Window {
  Window { earliest: begins + minutes, latest: begins + minutes, follows_by: minutes }
}

test "a following day ends a run, which takes its soonest time unless it reaches the last day" {
  windows =
    windows_from([355], 30) + [following(5, 355), following(5, 415)] + windows_from([355], 30)
  expect plan(windows, none, ends_late: true)
    == [:shared(360), :following(5), :following(5), :shared(375)]
}

test "only a shared time is carried over" {
  expect plan(windows_from([0], 30), :following(15)) == [:shared(0)]
  expect plan([following(5, 355)], :shared(360)) == [:following(5)]
}

expect shared_times([], each(some(360), none)) == []
expect changes([]) == 0 and changes([:shared(15), :shared(15), :shared(30), :shared(15)]) == 2
expect changes([:following(15), :following(15), :shared(15), :following(15), :following(5)]) == 3

// Tries every quarter hour and every way of following on every day, and shares no code with the
// planner. The first 12 costs are the quarter hours', and the rest are those of following.
fn fewest_by_search(windows: [Window]) -> Int {
  impossible = 1000
  var costs = List.filled(12 + 2, 0)
  for window in windows {
    cheapest = costs.min() else impossible
    costs = List.filled_by(costs.size, choice => {
      is_inside = if window.follows_by is some(minutes) {
        choice == 12 + minutes
      } else {
        choice < 12 and window.earliest <= choice * 15 <= window.latest
      }

      if is_inside { min(costs[choice], cheapest + 1) } else { impossible }
    })
  }

  costs.min() else impossible
}

type Start = Int where 0 <= it <= 90
type Width = Int where 14 <= it <= 70
type FollowsBy = Int where 0 <= it <= 1

test "no search finds fewer changes" (
  days: List<(Start, Width, FollowsBy?)>,
  may_follow: Bool,
  carried: Start?,
  ends_late: Bool,
) {
  windows = days.map(((start, width, follows_by)) => {
    if may_follow and follows_by is some(minutes) { return following(minutes, start) }
    Window { earliest: start, latest: start + width }
  })

  chosen =
    plan(windows, carried.map(time => Gathering.shared(time / 15 * 15)), ends_late: ends_late)
  expect fits(chosen, windows) and changes(chosen) == fewest_by_search(windows)
}
