// Who may see and do what with the months and the mosque's details. Their queries and mutations ask
// these functions, and don't test the user themselves. Accounts go by rank and not by duty, so
// people.stet and `account.is_admin` have their own tests.
import calls
import time { YearMonth }
import server/backend { User }
import server/private_rows { Private }
import ../share/calendar
import ../share/figures { Day, Figures }
import ../share/prayers { Prayer }
import ./roles { Role }
import ./state { Remark, State, Worksheet }

pub table Duty | refusal: Str {
  see_figures  | "Only the imam and staff can see a month's figures."
  edit_figures | "Only staff can change a month's figures."
  approve      | "Only the imam can approve a month, send it back or withdraw it."
  set_up       | "Only an admin can change the mosque's details."
}

// A higher rank doesn't include a lower one's duties. Those who type the figures can't approve
// them, and the imam can't change what he's asked to approve.
pub table may(role: Role, duty: Duty) -> Bool {
  :staff or :imam or :admin | :see_figures  => true
  :staff or :admin          | :edit_figures => true
  :imam                     | :approve      => true
  :admin                    | :set_up       => true
  _                         | _             => false
}

claim every role: Role { not (may(role, :edit_figures) and may(role, :approve)) }

// The store's rules ask `may` too, so only this would notice a slip in it, or in reading a rank.
pub proof fn ranks_have_their_duties(rank: Int) {
  require Role.all.any(role => role.rank() == rank)
  claim may(roles.with_rank(rank), :approve) == (rank == Role.imam.rank())
  claim may(roles.with_rank(rank), :edit_figures)
    == (rank == Role.staff.rank() or rank == Role.admin.rank())
  claim may(roles.with_rank(rank), :set_up) == (rank == Role.admin.rank())
}

pub fn duties(user: User) -> List<Duty> {
  Duty.all.filter(duty => may(roles.with_rank(user.role), duty))
}

pub fn permit(user: User, duty: Duty) {
  if not may(roles.with_rank(user.role), duty) { fail calls.forbidden(duty.refusal) }
}

// The only way for a query or a mutation to look inside a private row.
pub fn open<T: Copy + Owned>(user: User, row: Private<T>) -> T {
  claim if succeeds { user.role >= Role.staff.rank() }

  permit(user, :see_figures)
  row.read(private_rows.read_as(state.office)) else panic("the office owns every private row")
}

// A month that nobody has begun has no earliest times or periods. Its rules and Jumu'ah's times
// come from the latest month before it.
pub fn worksheet(db: State, user: User, month: YearMonth) -> Worksheet {
  claim if succeeds {
    if db.worksheets.row(month.first_day()) is some(row) {
      row.read(private_rows.read_as(state.office)) is some(saved) and identical(saved, result)
    } else {
      result.revision == 0
        and result.figures.month == month
        and result.figures.notice == ""
        and (every prayer: Prayer { result.figures.periods.get(prayer).is_empty() })
        and every day in result.figures.days { day == Day { jumuah: day.jumuah } }
    }
  }

  permit(user, :see_figures)
  if db.worksheets.get(month.first_day()) is some(row) { return open(user, row) }

  earlier = db.worksheets.all().before(month.first_day()).reversed().limit(1).values()
  row = earlier.first() else return Worksheet { figures: figures.blank(month, figures.usual_rules) }
  Worksheet { figures: figures.blank_after(open(user, row).figures, month) }
}

pub fn months_begun(db: State, user: User) -> List<YearMonth> {
  permit(user, :see_figures)
  db.worksheets.all().keys().map(first_day => first_day.year_month())
}

pub fn remark(db: State, user: User, month: YearMonth) -> Remark? {
  permit(user, :see_figures)
  open(user, try db.remarks.get(month.first_day()))
}

pub fn worksheet_to_edit(db: State, user: User, month: YearMonth, now: Moment) -> Worksheet {
  permit(user, :edit_figures)
  check_not_ended(db, month, now)
  worksheet(db, user, month)
}

pub fn worksheet_to_judge(db: State, user: User, month: YearMonth, now: Moment) -> Worksheet {
  permit(user, :approve)
  check_not_ended(db, month, now)
  worksheet(db, user, month)
}

fn check_not_ended(db: State, month: YearMonth, now: Moment) {
  if db.mosque.clock().has_ended(month, now) {
    fail calls.invalid("{calendar.month_title(month)} has ended, so it can't be changed.")
  }
}

// These let a claim speak of a private row. They're never run.
pub spec fn revision_in(row: Private<Worksheet>) -> Int? {
  row.read(private_rows.read_as(state.office))?.revision
}

pub spec fn figures_in(row: Private<Worksheet>) -> Figures? {
  row.read(private_rows.read_as(state.office))?.figures
}

pub spec fn text_in(row: Private<Remark>) -> Text? {
  row.read(private_rows.read_as(state.office))?.text
}
