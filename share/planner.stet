// Finds one prayer's gathering times for a run of days, changing them as seldom as possible.
// Times are minutes after midnight.

pub const quarter_hour = 15

// The times that a gathering may have on one day, including both ends.
// One that closes before it opens allows nothing.
pub data Window { earliest: Int, latest: Int } where 0 <= earliest

pub fn Window.allows(self, time: Int) -> Bool {
  @earliest <= time <= @latest and time % quarter_hour == 0
}

pub fn Window.first_quarter(self) -> Int {
  (@earliest + quarter_hour - 1) / quarter_hour * quarter_hour
}

pub fn Window.last_quarter(self) -> Int { @latest / quarter_hour * quarter_hour }

pub fn Window.has_quarter(self) -> Bool {
  claim result or every time: Int { not @allows(time) }

  @allows(@first_quarter())
}

fn Window.overlap(self, other: Window) -> Window {
  Window { earliest: max(@earliest, other.earliest), latest: min(@latest, other.latest) }
}

// Whether there's a time for each day, and that day allows it.
pub fn fits(times: [Int], windows: [Window]) -> Bool {
  claim result
    == (times.size == windows.size and every day, time in times { windows[day].allows(time) })

  if times.size != windows.size { return false }
  for day, time in times {
    if not windows[day].allows(time) { return false }
  }

  true
}

// How many days have a different time from the day before.
pub fn changes(times: [Int]) -> Int {
  claim result == changes_through(times, times.size - 1)

  var count = 0
  for day in 1..times.size {
    // The count so far is that of the days before this one.
    invariant count == changes_through(times, day - 1) and count < day

    if times[day] != times[day - 1] { count += 1 }
  }

  count
}

spec fn changes_through(times: [Int], day: Int) -> Int {
  if day <= 0 or day >= times.size { return 0 }
  changes_through(times, day - 1) + if times[day] != times[day - 1] { 1 } else { 0 }
}

// Whether no other times that fit these windows have fewer changes.
pub spec fn has_fewest_changes(times: [Int], windows: [Window]) -> Bool {
  every other: List<Int> {
    if fits(other, windows) { changes(times) <= changes(other) }
  }
}

// If the day `first` has just one time to choose from, whether every day up to `last` allows it.
pub spec fn can_last(windows: [Window], first: Int, last: Int) -> Bool {
  0 <= first <= last < windows.size
    and windows[first].earliest == windows[first].latest
    and every day in first..=last { windows[day].allows(windows[first].earliest) }
}

spec fn keeps_fixed_times(times: [Int], windows: [Window]) -> Bool {
  every first: Int {
    every last: Int {
      if can_last(windows, first, last) { times[last] == windows[first].earliest }
    }
  }
}

// `carried` is the time on the day before the first, if that's known. The plan begins with it
// unless that would take an extra change. The last run takes its latest choice if `ends_late`, and
// every other run its soonest.
pub fn plan(windows: [Window], carried: Int?, ends_late: Bool = false) -> List<Int> {
  require windows.all(window => window.has_quarter())
  claim fits(result, windows) and has_fewest_changes(result, windows)
  claim keeps_fixed_times(result, windows)
  claim every other: List<Int> {
    if fits(other, windows) and changes(other) <= changes(result) and other.first() == carried {
      result.first() == carried
    }
  }

  fresh = longest_runs(windows, ends_late)
  time = carried else return fresh
  if windows.is_empty() or not windows[0].allows(time) { return fresh }

  var pinned: List<Window> = windows
  pinned[0] = Window { earliest: time, latest: time }
  continued = longest_runs(pinned, ends_late)
  if changes(continued) <= changes(fresh) { continued } else { fresh }
}

// Makes each run of days as long as it can be, and then gives it a time.
fn longest_runs(windows: [Window], ends_late: Bool) -> List<Int> {
  require windows.all(window => window.has_quarter())
  claim fits(result, windows) and has_fewest_changes(result, windows)
  claim keeps_fixed_times(result, windows)

  if windows.is_empty() { return [] }
  shared = shared_windows(windows)

  last = windows.size - 1
  closing = if ends_late { shared[last].last_quarter() } else { shared[last].first_quarter() }

  times = times_back_from(closing, shared)
  prove every other: List<Int> {
    if fits(other, windows) { changes(times) <= changes(other) }
  } by {
    if fits(other, windows) { stays_ahead(windows, shared, times, other, last) }
  }

  prove every first: Int {
    every day: Int {
      if can_last(windows, first, day) { times[day] == windows[first].earliest }
    }
  } by {
    if can_last(windows, first, day) { stays_fixed(windows, shared, first, day) }
  }

  times
}

// A prayer that's getting later should end on its latest choice, which lasts longest into next
// month. This counts the last week's steps each way, so that one jump of the clocks doesn't decide.
pub fn is_getting_later(begins: [Int]) -> Bool {
  var balance = 0
  for day in max(begins.size - 7, 1)..begins.size {
    balance += (begins[day] - begins[day - 1]).clamp(-1, 1)
  }

  balance > 0
}

// For each day, the times that suit it and all the earlier days of its run. A new run starts when
// none would be left.
fn shared_windows(windows: [Window]) -> List<Window> {
  require windows.all(window => window.has_quarter())
  claim result.size == windows.size
  claim every day in 0..result.size { is_shared_on(day, result, windows) }

  var shared = List<Window>()
  for day, window in windows {
    // Each earlier day already has the window that its run shares.
    invariant shared.size == day
      and every earlier in 0..day { is_shared_on(earlier, shared, windows) }

    narrowed = if day == 0 { window } else { shared[day - 1].overlap(window) }
    shared.push(if narrowed.has_quarter() { narrowed } else { window })
  }

  shared
}

spec fn is_shared_on(day: Int, shared: [Window], windows: [Window]) -> Bool {
  if day > 0 and shared[day - 1].overlap(windows[day]).has_quarter() {
    shared[day] == shared[day - 1].overlap(windows[day])
  } else {
    shared[day] == windows[day]
  }
}

// Goes back from the last day, keeping each time for as long as the days allow it.
fn times_back_from(closing: Int, shared: [Window]) -> List<Int> {
  require shared.all(window => window.has_quarter())
  claim result.size == shared.size
  claim every day in 0..shared.size { shared[day].allows(result[day]) }
  claim every day in 1..shared.size {
    if shared[day - 1].allows(result[day]) { result[day - 1] == result[day] }
  }

  var times = List.filled(shared.size, 0), time = closing
  for day in reverse 0..shared.size {
    if not shared[day].allows(time) { time = shared[day].first_quarter() }
    times[day] = time
  }

  times
}

// Up to any day, other times have had at least as many changes. If they've had no more, their time
// is one that the current run still shares, so they can't outlast it.
proof fn stays_ahead(windows: [Window], shared: [Window], times: [Int], other: [Int], day: Int) {
  require 0 <= day < windows.size and shared.size == windows.size and times.size == windows.size
  require fits(other, windows)
  require every i in 0..shared.size {
    is_shared_on(i, shared, windows) and shared[i].allows(times[i])
  }

  require every i in 1..shared.size {
    if shared[i - 1].allows(times[i]) { times[i - 1] == times[i] }
  }

  claim changes_through(times, day) <= changes_through(other, day)
  claim changes_through(times, day) < changes_through(other, day) or shared[day].allows(other[day])

  if day > 0 { stays_ahead(windows, shared, times, other, day - 1) }
}

// A run that has only one time to share goes on for as long as the days allow that time.
proof fn stays_fixed(windows: [Window], shared: [Window], first: Int, day: Int) {
  require can_last(windows, first, day) and shared.size == windows.size
  require every i in 0..shared.size { is_shared_on(i, shared, windows) }
  claim shared[day] == windows[first]

  if day > first { stays_fixed(windows, shared, first, day - 1) }
}
