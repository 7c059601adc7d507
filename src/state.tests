// These tests break each rule in `State.rules` on purpose. The mutations never do, so nothing else
// would notice if a rule were weakened or removed.
import ../share/past { Held }
import ../share/planner { Window }
import ../share/samples { april, at, delays, march, planned, sample }

const in_march = march.first_day().start_of_day()

fn put_worksheet(edit current: State, revision: Int) {
  changed = Figures { ..sample(), notice: "This has changed." }
  current.worksheets.put(
    march.first_day(),
    Private(office, Worksheet { figures: changed, revision }),
  )
}

fn approve(edit current: State, figures: Figures, month: YearMonth = march) {
  approved = Stamp { user_id: "ann", at: in_march }
  current.approvals.put(month.first_day(), Approval {
    timetable: planned(figures),
    revision: 3,
    approved,
  })
}

fn remark() -> Private<Remark> {
  Private(office, Remark {
    text: "No",
    revision: 3,
    written: Stamp { user_id: "ann", at: in_march },
  })
}

fn is_allowed(
  user_id: Str,
  role: Int = 0,
  now: Moment = in_march,
  make_edit: fn(edit State),
) -> Bool {
  broken_by(user_id, role, now, make_edit) is none
}

// Names the rule that `user_id` breaks by this edit, when March is at its third revision and April
// is approved.
fn broken_by(user_id: Str, role: Int, now: Moment = in_march, make_edit: fn(edit State)) -> Text? {
  var before = State {}
  before.worksheets.put(
    march.first_day(),
    Private(office, Worksheet { figures: sample(), revision: 3 }),
  )
  approve(edit before, sample(april), april)
  broken_from(before, user_id, role, now, make_edit)
}

fn broken_from(
  before: State,
  user_id: Str,
  role: Int,
  now: Moment,
  make_edit: fn(edit State),
) -> Text? {
  var after = copy before, tx = saved_state.fake_tx(user_id, now, role)
  make_edit(edit after)
  saved_state.run_rules(before, after, edit tx)
  tx.broken_rule.map(rule => "{rule.text()}")
}

test "only staff can set someone else's name" {
  expect is_allowed("ann", current => current.names.put("ann", "Ann"))
  expect not is_allowed("bo", current => current.names.put("ann", "Ann"))
  expect is_allowed("bo", Role.staff.rank(), current => current.names.put("ann", "Ann"))
}

test "only an admin changes the mosque's name or time zone" {
  role = each(Role.all)
  expect is_allowed("ann", role.rank(), current => current.mosque.zone = "Asia/Dhaka")
    == (role is :admin)
}

test "only staff change the figures" {
  role = each(Role.all)
  expect is_allowed("ann", role.rank(), current => put_worksheet(edit current, 4))
    == (role is :staff | :admin)
}

test "each change to the figures is a new revision" {
  staff = Role.staff.rank()
  expect not is_allowed("ann", staff, current => put_worksheet(edit current, each(2, 3)))
  expect not is_allowed("ann", staff, current => current.worksheets.remove(march.first_day()))
}

test "a month that has ended isn't changed" {
  (staff, april_first) = (Role.staff.rank(), in_march + 24h * 31)
  expect is_allowed("ann", staff, april_first - 1s, current => put_worksheet(edit current, 4))
  expect not is_allowed("ann", staff, april_first, current => put_worksheet(edit current, 4))
}

test "a month that has ended isn't approved, sent back or withdrawn" {
  decision = each(0..3)
  just_ended = in_march + 24h * if decision == 2 { 31 + 30 } else { 31 }
  broken = broken_by("ann", Role.imam.rank(), just_ended, current => match decision {
    0 => approve(edit current, sample())
    1 => current.remarks.put(march.first_day(), remark())
    else => current.approvals.remove(april.first_day())
  })

  expect broken == "a month that has ended isn't changed"
}

test "only the imam approves a month, sends it back or withdraws it" {
  role = each(Role.all)
  expect is_allowed("ann", role.rank(), current => current.remarks.put(march.first_day(), remark()))
    == (role is :imam)
  expect is_allowed("ann", role.rank(), current => approve(edit current, sample()))
    == (role is :imam)
  expect is_allowed("ann", role.rank(), current => current.approvals.remove(april.first_day()))
    == (role is :imam)
}

test "only a month's current figures are approved" {
  others = each(Figures { ..sample(), notice: "An older notice" }, sample(april))
  expect not is_allowed("ann", Role.imam.rank(), current => approve(edit current, others))
}

test "approved gatherings are in their windows, with the fewest changes" {
  // Dhuhr is at 12:30 all month. 12:15 is too soon, and 12:45 is a needless change.
  minute = each(12 * 60 + 15, 12 * 60 + 45)
  expect not is_allowed("ann", Role.imam.rank(), current => {
    approve(edit current, sample())
    _ = current.approvals.update(march.first_day(), row => {
      row.timetable.gatherings.dhuhr[30] = :shared(minute)
    })
  })
}

test "a month's figures are saved under that month" {
  may = YearMonth { year: 2027, month: 5 }
  row = Private(office, Worksheet { figures: sample(may), revision: 4 })
  day = each(may.first_day(), may.last_day(), march.first_day())
  expect broken_by("ann", Role.staff.rank(), current => current.worksheets.put(day, row))
    == if day == may.first_day() { none } else { "a month's figures are saved under that month" }
}

// The figures are misfiled too, or the approval would be refused for not being theirs.
test "a month's approval is saved under that month" {
  var before = State {}
  before.worksheets.put(
    april.first_day(),
    Private(office, Worksheet { figures: sample(), revision: 3 }),
  )
  expect broken_from(
    before,
    "ann",
    Role.imam.rank(),
    in_march,
    current => approve(edit current, sample(), april),
  ) == "a month's approval is saved under that month"
}

test "Isha doesn't run into the next month's Fajr" {
  // April is approved, and its first Fajr is at 05:00. This Isha gathers at 04:45 or at 05:00.
  (delay, is_clear) = each((165, true), (180, false))
  var late = sample()
  late.rules.isha = delays(delay, delay)
  for edit day in late.days {
    day.fajr = at(5, 30)
    day.sunrise = none
    day.isha = at(26, 0)
  }

  var before = State {}
  before.worksheets.put(
    march.first_day(),
    Private(office, Worksheet { figures: late, revision: 3 }),
  )
  approve(edit before, sample(april), april)
  expect broken_from(
    before,
    "ann",
    Role.imam.rank(),
    in_march,
    current => approve(edit current, late),
  ) == if is_clear { none } else { "Isha doesn't run into the next month's Fajr" }
}

const rewrites_the_past =
  "a correction changes no gathering that has been held, and moves none into the past"

// March is published with Dhuhr at 12:45. On the 9th, it's planned whole from these figures.
fn broken_by_replanning(typed: Figures, minute: Int) -> Text? {
  var before = State {}
  approve(edit before, sample().with_rule(:dhuhr, delays(30, 60)))
  before.worksheets.put(
    march.first_day(),
    Private(office, Worksheet { figures: typed, revision: 3 }),
  )
  now = in_march + 24h * 8 + 1m * minute
  broken_from(before, "ann", Role.imam.rank(), now, current => approve(edit current, typed))
}

test "a correction changes no gathering that has been held, or what's shown beside it" {
  var typed = sample().with_rule(:dhuhr, delays(30, 60))
  match each(0..3) {
    0 => typed.rules.dhuhr = delays(40, 60)
    1 => typed.days[8].dhuhr = at(12, 11)
    else => typed.days[8].sunrise = none
  }

  expect broken_by_replanning(typed, at(12, 46)) == rewrites_the_past
}

test "a held gathering isn't said to have followed, even at the same clock time" {
  typed = sample().with_rule(:dhuhr, :follows(35))
  expect broken_by_replanning(typed, at(9, 0)) == rewrites_the_past
}

test "a correction moves no gathering into the past" {
  // Only the 9th's Dhuhr moves, to 12:15.
  var typed = sample().with_rule(:dhuhr, delays(30, 60))
  typed.days[8].dhuhr = at(11, 40)
  expect broken_by_replanning(typed, at(12, 16)) == rewrites_the_past
  expect broken_by_replanning(typed, at(12, 15)) != rewrites_the_past
}

test "a correction doesn't add, move or clear a Jumu'ah once it's held, or into the past" {
  // Dhuhr is planned for 12:30.
  (published, typed, minute) = each(
    (samples.with_jumuah([5], at(12, 15)), samples.with_jumuah([5], at(13, 20)), at(12, 15)),
    (samples.with_jumuah([5], at(12, 15)), sample(), at(12, 15)),
    (sample(), samples.with_jumuah([5], at(13, 20)), at(12, 30)),
    (sample(), samples.with_jumuah([5], at(12, 30)), at(12, 30)),
    (sample(), samples.with_jumuah([5], at(12, 15)), at(12, 15)),
    (samples.with_jumuah([5], at(13, 20)), sample(), at(12, 30)),
  )

  var before = State {}
  approve(edit before, published)
  before.worksheets.put(
    march.first_day(),
    Private(office, Worksheet { figures: typed, revision: 3 }),
  )
  late = each(0, 1)
  now = in_march + 24h * 4 + 1m * (minute + late)
  broken =
    broken_from(before, "ann", Role.imam.rank(), now, current => approve(edit current, typed))
  expect (broken == rewrites_the_past) == (late == 1)
}

test "an approval records just what has been held" {
  // Nothing in a month that isn't published has been held, though its first Fajr's time has passed.
  held = Held { time: at(5, 15), window: Window { earliest: 0, latest: at(6, 0) } }
  expect broken_by("ann", Role.imam.rank(), current => {
    approve(edit current, sample())
    _ = current.approvals.update(march.first_day(), row => {
      row.past.minute = at(5, 16)
      row.past.held.fajr = [held]
    })
  }) == "an approval records just what has been held"
}
