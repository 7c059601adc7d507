// Finds one prayer's gatherings for a run of days, changing them as seldom as possible.
// Times are minutes after midnight.
import ./figures { DelayMinutes }
import ./gathering { Gathering }

pub const quarter_hour = 15

// The times that a gathering may have on one day, including both ends.
// One that closes before it opens allows nothing.
// If the gathering follows its prayer's start, the window is just that minute, and is never shared.
pub data Window { earliest: Int, latest: Int, follows_by: DelayMinutes? = none } where 0 <= earliest

pub fn Window.allows(self, gathering: Gathering) -> Bool {
  match gathering {
    :shared(time) =>
      @follows_by is none and @earliest <= time <= @latest and time % quarter_hour == 0
    :following(minutes) => @follows_by == minutes and @earliest <= @latest
  }
}

pub fn Window.first_quarter(self) -> Int {
  (@earliest + quarter_hour - 1) / quarter_hour * quarter_hour
}

fn Window.last_quarter(self) -> Int { @latest / quarter_hour * quarter_hour }

fn Window.gathering_at(self, time: Int) -> Gathering {
  if @follows_by is some(minutes) { :following(minutes) } else { :shared(time) }
}

fn Window.first_choice(self) -> Gathering { @gathering_at(@first_quarter()) }
fn Window.last_choice(self) -> Gathering { @gathering_at(@last_quarter()) }

pub fn Window.has_choice(self) -> Bool {
  claim if result {
    @allows(@last_choice())
  } else {
    every gathering: Gathering { not @allows(gathering) }
  }

  @earliest <= @latest and (@follows_by is not none or @earliest <= @last_quarter())
}

// What's left to a run that has this window, if it can go on through a day that has `next`.
fn Window.continued(self, next: Window) -> Window? {
  if @follows_by != next.follows_by { return none }
  if @follows_by is not none { return next }
  overlap = Window {
    ..self,
    earliest: max(@earliest, next.earliest),
    latest: min(@latest, next.latest),
  }

  if overlap.has_choice() { overlap } else { none }
}

// Whether there's a gathering for each day, and that day allows it.
pub fn fits(gatherings: [Gathering], windows: [Window]) -> Bool {
  claim result
    == (gatherings.size == windows.size
      and every day, gathering in gatherings { windows[day].allows(gathering) })

  if gatherings.size != windows.size { return false }
  for day, gathering in gatherings {
    if not windows[day].allows(gathering) { return false }
  }

  true
}

// How many days have a different gathering from the day before.
pub fn changes(gatherings: [Gathering]) -> Int {
  claim result == changes_through(gatherings, gatherings.size - 1)

  var count = 0
  for day in 1..gatherings.size {
    // The count so far is that of the days before this one.
    invariant count == changes_through(gatherings, day - 1) and count < day

    if gatherings[day] != gatherings[day - 1] { count += 1 }
  }

  count
}

spec fn changes_through(gatherings: [Gathering], day: Int) -> Int {
  if day <= 0 or day >= gatherings.size { return 0 }
  changes_through(gatherings, day - 1) + if gatherings[day] != gatherings[day - 1] { 1 } else { 0 }
}

// Whether no other gatherings that fit these windows have fewer changes.
pub spec fn has_fewest_changes(gatherings: [Gathering], windows: [Window]) -> Bool {
  every other: List<Gathering> {
    if fits(other, windows) { changes(gatherings) <= changes(other) }
  }
}

// If the day `first` has just one time to share, whether every day up to `last` allows it.
pub spec fn can_last(windows: [Window], first: Int, last: Int) -> Bool {
  0 <= first <= last < windows.size
    and windows[first].earliest == windows[first].latest
    and every day in first..=last { windows[day].allows(:shared(windows[first].earliest)) }
}

spec fn keeps_fixed_times(gatherings: [Gathering], windows: [Window]) -> Bool {
  every first: Int {
    every last: Int {
      if can_last(windows, first, last) { gatherings[last] == :shared(windows[first].earliest) }
    }
  }
}

// `carried` is the gathering on the day before the first, if that's known. If it was shared, the
// plan begins with it unless that would take an extra change. The run that reaches the last day
// takes its latest choice if `ends_late`, and every other run its soonest.
pub fn plan(windows: [Window], carried: Gathering?, ends_late: Bool = false) -> List<Gathering> {
  require windows.all(window => window.has_choice())
  claim fits(result, windows) and has_fewest_changes(result, windows)
  claim keeps_fixed_times(result, windows)
  claim every other: List<Gathering> {
    if fits(other, windows) and changes(other) <= changes(result) and other.first() == carried {
      result.first() == carried
    }
  }

  fresh = longest_runs(windows, ends_late)
  some(:shared(time)) = carried else return fresh
  if windows.is_empty() or not windows[0].allows(:shared(time)) { return fresh }

  var pinned: List<Window> = windows
  pinned[0] = Window { earliest: time, latest: time }
  continued = longest_runs(pinned, ends_late)
  if changes(continued) <= changes(fresh) { continued } else { fresh }
}

// Makes each run of days as long as it can be, and then gives it a gathering.
fn longest_runs(windows: [Window], ends_late: Bool) -> List<Gathering> {
  require windows.all(window => window.has_choice())
  claim fits(result, windows) and has_fewest_changes(result, windows)
  claim keeps_fixed_times(result, windows)

  if windows.is_empty() { return [] }
  shared = shared_windows(windows)

  last = windows.size - 1
  closing = if ends_late { shared[last].last_choice() } else { shared[last].first_choice() }

  chosen = choose_back_from(closing, shared)
  prove every other: List<Gathering> {
    if fits(other, windows) { changes(chosen) <= changes(other) }
  } by {
    if fits(other, windows) { stays_ahead(windows, shared, chosen, other, last) }
  }

  prove every first: Int {
    every day: Int {
      if can_last(windows, first, day) { chosen[day] == :shared(windows[first].earliest) }
    }
  } by {
    if can_last(windows, first, day) { stays_fixed(windows, shared, first, day) }
  }

  chosen
}

// A prayer that's getting later should end on its latest choice, which lasts longest into next
// month. This counts the last week's steps each way, so that one jump of the clocks doesn't decide.
pub fn is_getting_later(begins: [Int]) -> Bool {
  var balance = 0
  for day in max(begins.size - 7, 1)..begins.size {
    balance += (begins[day] - begins[day - 1]).clamp(-1, 1)
  }

  balance > 0
}

// For each day, the times that suit it and all the earlier days of its run. A new run starts when
// none would be left.
fn shared_windows(windows: [Window]) -> List<Window> {
  require windows.all(window => window.has_choice())
  claim result.size == windows.size
  claim every day in 0..result.size { is_shared_on(day, result, windows) }

  var shared = List<Window>()
  for day, window in windows {
    // Each earlier day already has the window that its run shares.
    invariant shared.size == day
      and every earlier in 0..day { is_shared_on(earlier, shared, windows) }

    shared.push(if day == 0 { window } else { shared[day - 1].continued(window) else window })
  }

  shared
}

spec fn is_shared_on(day: Int, shared: [Window], windows: [Window]) -> Bool {
  if day > 0 and shared[day - 1].continued(windows[day]) is some(narrowed) {
    shared[day] == narrowed
  } else {
    shared[day] == windows[day]
  }
}

// Goes back from the last day, keeping each gathering for as long as the days allow it.
fn choose_back_from(closing: Gathering, shared: [Window]) -> List<Gathering> {
  require shared.all(window => window.has_choice())
  claim result.size == shared.size
  claim every day in 0..shared.size { shared[day].allows(result[day]) }
  claim every day in 1..shared.size {
    if shared[day - 1].allows(result[day]) { result[day - 1] == result[day] }
  }

  var chosen = List.filled(shared.size, closing), gathering = closing
  for day in reverse 0..shared.size {
    if not shared[day].allows(gathering) { gathering = shared[day].first_choice() }
    chosen[day] = gathering
  }

  chosen
}

// Up to any day, other gatherings have had at least as many changes. If they've had no more, theirs
// is one that the current run still shares, so they can't outlast it.
proof fn stays_ahead(
  windows: [Window],
  shared: [Window],
  chosen: [Gathering],
  other: [Gathering],
  day: Int,
) {
  require 0 <= day < windows.size and shared.size == windows.size and chosen.size == windows.size
  require fits(other, windows)
  require every i in 0..shared.size {
    is_shared_on(i, shared, windows) and shared[i].allows(chosen[i])
  }

  require every i in 1..shared.size {
    if shared[i - 1].allows(chosen[i]) { chosen[i - 1] == chosen[i] }
  }

  claim changes_through(chosen, day) <= changes_through(other, day)
  claim changes_through(chosen, day) < changes_through(other, day) or shared[day].allows(other[day])

  if day > 0 { stays_ahead(windows, shared, chosen, other, day - 1) }
}

// A run that has only one time to share goes on for as long as the days allow that time.
proof fn stays_fixed(windows: [Window], shared: [Window], first: Int, day: Int) {
  require can_last(windows, first, day) and shared.size == windows.size
  require every i in 0..shared.size { is_shared_on(i, shared, windows) }
  claim shared[day] == windows[first]

  if day > first { stays_fixed(windows, shared, first, day - 1) }
}
