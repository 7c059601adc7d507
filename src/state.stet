// What the server saves, and the rules that it follows. Rows are held in memory, and each change is
// synced to a log on disk before the reply is sent.
import time { Date, YearMonth }
import server/members
import server/private_rows { Private }
import server/saved_state
import server/store
import ../share/clock { minutes_a_day }
import ../share/figures { Figures }
import ../share/jumuah
import ../share/past { Past }
import ../share/prayers { Prayer }
import ../share/timetable { Timetable }
import ./access
import ./mosque_clock { MosqueClock }
import ./neighbours
import ./roles { Role }

// A form shows the message that follows each `where`.
pub type UserName = Text
  where not it.is_blank() and it.char_count() <= 100, "Enter a name of up to 100 characters."

pub type MosqueName = Text
  where not it.is_blank() and it.char_count() <= 80, "Enter a name of up to 80 characters."

// `zone` is a name from the tz database, such as Europe/London.
pub data Mosque { name: MosqueName = "Our mosque", zone: Text = "UTC" }

pub fn Mosque.clock(self) -> MosqueClock { MosqueClock(@zone) }

// The claim on `State.past_of` doesn't prove if it asks `clock()` itself.
pub fn Mosque.minute_reached(self, month: YearMonth, now: Moment) -> Int {
  @clock().minute_reached(month, now)
}

// Who did something, and when.
pub data Stamp { user_id: Text, at: Moment }

// A month's figures as staff have them now. `revision` counts the changes to them.
pub data Worksheet { figures: Figures, revision: Int = 0, changed: Stamp? = none }

pub type RemarkText = Text
  where not it.is_blank() and it.char_count() <= 500, "Say what's needed, in up to 500 characters."

// Why the imam sent a revision of the figures back. It stays until he approves the month.
pub data Remark { text: RemarkText, revision: Int, written: Stamp }

// A month as the imam approved it. Its timetable is all that visitors see, and `past` is what was
// over by then. `typed` has the staff's figures, if they had typed over any of that.
pub data Approval {
  timetable: Timetable,
  revision: Int,
  approved: Stamp,
  past: Past = Past {},
  typed: Figures? = none,
}

pub fn Approval.typed_figures(self) -> Figures { @typed else @timetable.figures }

pub type Approvals = store.Table<Date, Approval>

// The owner of every private row, since the imam and staff share them.
pub const office = "office"

// A month's rows are under its first day.
pub type State {
  // By user id. Show these to others, and not email addresses.
  pub names: store.Table<Text, UserName> = store.Table(),
  pub mosque: Mosque = Mosque {},
  pub worksheets: store.Table<Date, Private<Worksheet>> = store.Table(),
  pub remarks: store.Table<Date, Private<Remark>> = store.Table(),
  pub approvals: Approvals = store.Table(),
}

pub State is store.Tables

pub const database = saved_state.Database<State>.new()

// Users sign in with an email address that they've shown is theirs. Their session is in a cookie.
pub const store_options: saved_state.Options = saved_state.Options {
  members: members.Options {
    token_transport: :cookie,
    names: :confirmed_emails,
    // So that an admin who leaves can be removed by another. Any admin can then demote or disable
    // the rest.
    top_role: Role.admin.rank(),
  },
}

pub State is saved_state.Stored {
  keeps_members = true
  keeps_jobs = true
  staff_role = Role.staff.rank()  // The lowest rank for an export that takes `Staff`.

  // This runs after every change, whichever mutation, job or sign-up made it. If a rule is broken,
  // nothing is saved. state.tests breaks each one on purpose.
  fn rules(before: State, after: State, edit tx: saved_state.Tx) {
    // A new table won't compile until it's listed here. Give it a rule, or write `name: _`.
    State { names, mosque, worksheets, remarks, approvals } = after
    role = roles.with_rank(tx.role)
    reader = private_rows.read_as(office)

    only_own_name = names.all_changes(before.names, (member_id, _, _) => member_id == tx.user_id)
    tx.guard_rule(
      "only staff can set someone else's name",
      only_own_name or tx.role >= Role.staff.rank(),
    )

    only_admins = mosque == before.mosque or access.may(role, :set_up)
    kept_only_admins =
      tx.keeps_rule("only an admin changes the mosque's name or time zone", only_admins)
    proved require kept_only_admins

    only_staff =
      worksheets.all_changes(before.worksheets, (_, _, _) => access.may(role, :edit_figures))
    kept_only_staff = tx.keeps_rule("only staff change the figures", only_staff)
    proved require kept_only_staff

    // A revision is never used twice, so figures that are changed back still count as changed.
    is_counted = worksheets.all_changes(before.worksheets, (_, old_row, new_row) => {
      previous = old_row?.read(reader)?.revision else 0
      new_row?.read(reader) is some(worksheet) and worksheet.revision > previous
    })

    kept_count = tx.keeps_rule("each change to the figures is a new revision", is_counted)
    proved require kept_count

    only_imam = approvals.all_changes(before.approvals, (_, _, _) => access.may(role, :approve))
      and remarks.all_changes(before.remarks, (_, _, _) => access.may(role, :approve))
    kept_only_imam =
      tx.keeps_rule("only the imam approves a month, sends it back or withdraws it", only_imam)
    proved require kept_only_imam

    is_past_left = approvals.all_changes(before.approvals, (first_day, old_row, new_row) => {
      (some(was), some(approval)) = (old_row, new_row) else return true
      reached = before.mosque.minute_reached(first_day.year_month(), tx.now)
      leaves_the_past(was.timetable, approval.timetable, reached)
    })

    kept_past = tx.keeps_rule(
      "a correction changes no gathering that has been held, and moves none into the past",
      is_past_left,
    )
    proved require kept_past

    // The invariants judge a timetable by the past that's saved with it, so that has to be true.
    is_past_true = approvals.all_changes(before.approvals, (first_day, _, new_row) => {
      approval = new_row else return true
      approval.past == before.past_of(first_day.year_month(), tx.now)
    })

    kept_true = tx.keeps_rule("an approval records just what has been held", is_past_true)
    proved require kept_true

    is_current = approvals.all_changes(before.approvals, (first_day, _, new_row) => {
      approval = new_row else return true
      before.worksheets.get(first_day) is some(row)
        and row.read(reader) is some(worksheet)
        and worksheet.revision == approval.revision
        and worksheet.figures == approval.typed_figures()
        and approval.timetable.figures
          == before.in_force(first_day.year_month(), worksheet.figures, approval.past)
    })

    kept_current = tx.keeps_rule("only a month's current figures are approved", is_current)
    proved require kept_current

    // A timetable keeps Isha before Fajr on its own nights. These are the two that it shares.
    are_nights_clear = approvals.all_changes(before.approvals, (first_day, _, new_row) => {
      approval = new_row else return true
      neighbours.overrun_beside(after, first_day.year_month(), approval.timetable, tx.now) is none
    })

    kept_nights = tx.keeps_rule("Isha doesn't run into the next month's Fajr", are_nights_clear)
    proved require kept_nights

    is_open = worksheets.all_changes(before.worksheets, (day, _, _) => before.is_open(day, tx.now))
      and approvals.all_changes(before.approvals, (day, _, _) => before.is_open(day, tx.now))
      and remarks.all_changes(before.remarks, (day, _, _) => before.is_open(day, tx.now))
    tx.guard_rule("a month that has ended isn't changed", is_open)

    // No route even tries to break that rule, or to save a row under the wrong month.
    if not tx.skips_proof {
      proved require if before.is_valid() { is_open }
      proved require if before.is_valid() { after.is_valid() }
    }
  }

  // This is also tested on the rows that a new release starts with.
  fn invariants(before: State, after: State, edit checks: saved_state.Checks) {
    is_sound = after.approvals.all_changes(before.approvals, (_, _, new_row) => {
      approval = new_row else return true
      approval.timetable.is_sound(approval.past)
    })

    kept_sound = checks.keeps_rule(
      "approved gatherings are in their windows, with the fewest changes",
      is_sound,
    )
    proved require kept_sound

    reader = private_rows.read_as(office)
    are_figures_filed = after.worksheets.all_changes(before.worksheets, (day, _, new_row) => {
      row = new_row else return true
      row.read(reader)?.figures.month.first_day() == day
    })

    kept_figures =
      checks.keeps_rule("a month's figures are saved under that month", are_figures_filed)
    proved require kept_figures

    is_approval_filed = after.approvals.all_changes(before.approvals, (day, _, new_row) => {
      approval = new_row else return true
      approval.timetable.figures.month.first_day() == day
    })

    checks.guard_rule("a month's approval is saved under that month", is_approval_filed)

    // These tests let in only a valid state, even at a start.
    proved require if before.is_valid() and checks.have_passed() { after.is_valid() }
  }
}

fn leaves_the_past(was: Timetable, now: Timetable, reached: Int) -> Bool {
  claim result == every prayer: Prayer {
    every day in 0..now.figures.days.size {
      is_left_alone(was, now, prayer, day, reached) and is_midday_left_alone(was, now, day, reached)
    }
  }

  for day in 0..now.figures.days.size {
    if not Prayer.all.all(prayer => is_left_alone(was, now, prayer, day, reached)) { return false }
    if not is_midday_left_alone(was, now, day, reached) { return false }
  }

  true
}

// If a gathering is before the minute `reached` in either timetable, visitors are shown the same
// for it in both.
fn is_left_alone(was: Timetable, now: Timetable, prayer: Prayer, day: Int, reached: Int) -> Bool {
  (some(old_time), some(new_time)) =
    (was.time_of(prayer, day), now.time_of(prayer, day)) else return true
  (some(old_day), some(new_day)) =
    (was.figures.days.get(day), now.figures.days.get(day)) else return true
  if min(old_time, new_time) >= reached - day * minutes_a_day { return true }

  new_time == old_time
    and now.gatherings.get(prayer)[day] == was.gatherings.get(prayer)[day]
    and new_day.get(prayer.start) == old_day.get(prayer.start)
    and (prayer is not :fajr or new_day.sunrise == old_day.sunrise)
}

// The same, for whichever of Jumu'ah and Dhuhr people are called to.
fn is_midday_left_alone(was: Timetable, now: Timetable, day: Int, reached: Int) -> Bool {
  (some(old_time), some(new_time)) =
    (was.call_on(:dhuhr, day)?.time, now.call_on(:dhuhr, day)?.time) else return true
  (some(old_day), some(new_day)) =
    (was.figures.days.get(day), now.figures.days.get(day)) else return true
  if min(old_time, new_time) >= reached - day * minutes_a_day { return true }

  new_time == old_time and new_day.jumuah == old_day.jumuah and new_day.dhuhr == old_day.dhuhr
}

// Any timetable that's sound, given what has been held, keeps the rule above.
pub proof fn sound_corrections_leave_the_past(
  was: Timetable,
  reached: Int,
  past: Past,
  now: Timetable,
) {
  require was.has_past(past, reached) and past.keeps_figures(was.figures, now.figures)
  require every prayer: Prayer {
    timetable.are_best(now.gatherings.get(prayer), now.figures, past, prayer)
  }

  require jumuah.are_allowed(now.figures, past)
  claim leaves_the_past(was, now, reached)
}

// Every row is under its own month. The invariants keep this true, so a claim can start from it.
pub spec fn State.is_valid(self) -> Bool {
  are_filed(@approvals) and every day: Date {
    if @worksheets.row(day) is some(row) {
      row.read(private_rows.read_as(office))?.figures.month.first_day() == day
    }
  }
}

pub spec fn are_filed(approvals: Approvals) -> Bool {
  every day: Date {
    if approvals.row(day) is some(row) { row.timetable.figures.month.first_day() == day }
  }
}

pub proof fn new_state_is_valid() { claim State {}.is_valid() }

fn State.is_open(self, first_day: Date, now: Moment) -> Bool {
  not @mosque.clock().has_ended(first_day.year_month(), now)
}

pub fn State.published(self, month: YearMonth) -> Timetable? {
  @approvals.get(month.first_day())?.timetable
}

// Whether these are the figures that staff had when `month` was last approved.
pub fn State.has_approved(self, month: YearMonth, typed: Figures) -> Bool {
  @approvals.get(month.first_day())?.typed_figures() == typed
}

// What's over in `month`. If that isn't published, it's planned whole.
pub fn State.past_of(self, month: YearMonth, now: Moment) -> Past {
  claim if @approvals.row(month.first_day()) is some(row) {
    row.timetable.has_past(result, @mosque.minute_reached(month, now))
      and row.timetable.keeps_windows(result, row.past)
  } else {
    result == Past {}
  }

  approval = @approvals.get(month.first_day()) else return Past {}
  approval.timetable.past_at(@mosque.minute_reached(month, now), approval.past)
}

// The figures that approving `typed` for `month` would publish.
pub fn State.in_force(self, month: YearMonth, typed: Figures, past: Past) -> Figures {
  if @published(month) is some(current) { past.in_force(typed, current.figures) } else { typed }
}
