// How staff change a month's figures. None of this is seen by visitors.
import calls { Edit, Seen }
import time { Date, YearMonth }
import server/backend { Now, User }
import server/private_rows { Private }
import ../share/calendar
import ../share/clock { Minute }
import ../share/figures { Figures, Notice, Period, Rule }
import ../share/prayers { Mark, Prayer }
import ./access
import ./state { State, Worksheet }

// One cell of the month's table. `day` counts from 0, and `was` is what the person saw there.
pub data TimeEdit { day: Int, mark: Mark, was: Minute?, now: Minute? }

// Each cell is compared by itself, so two people can fill in different parts of a month at once.
export mutation set_times(
  user: User,
  edit db: State,
  now: Now,
  month: YearMonth,
  edits: List<TimeEdit>,
) {
  claim if succeeds and (old db).is_valid() {
    before = access.worksheet(old db, user, month).figures
    are_applied(edits, before, saved_figures(db, month) else before)
      and changes_only(month, old db, db)
  }

  var figures = copy access.worksheet_to_edit(db, user, month, now).figures
  apply_all(edits, edit figures)
  save(edit db, user, now, figures)
}

fn apply_all(edits: [TimeEdit], edit figures: Figures) {
  claim if succeeds { are_applied(edits, old figures, figures) }

  for done, change in edits {
    invariant are_applied(edits[..done], old figures, figures)

    apply(change, edit figures)
  }
}

// Each cell has what its last edit says, and nothing else has changed. A time is only ever replaced
// by someone who saw it.
spec fn are_applied(edits: [TimeEdit], before: Figures, after: Figures) -> Bool {
  if after.month != before.month or after.days.size != before.days.size { return false }
  is_rest_kept = after.rules == before.rules
    and after.periods == before.periods
    and after.notice == before.notice
  are_saved = every i, change in edits {
    is_last = every later in i + 1..edits.size { not edits[later].names(change.day, change.mark) }
    0 <= change.day < after.days.size
      and (not is_last or after.days[change.day].get(change.mark) == change.now)
  }

  were_seen = every day in 0..before.days.size {
    every mark: Mark {
      was = before.days[day].get(mark)
      after.days[day].get(mark) == was
        or any change in edits { change.names(day, mark) and change.was == was }
    }
  }

  is_rest_kept and are_saved and were_seen
}

spec fn TimeEdit.names(self, day: Int, mark: Mark) -> Bool { @day == day and @mark == mark }

fn apply(change: TimeEdit, edit figures: Figures) {
  // An edit that's possible is refused only if a colleague has put something else in its cell.
  claim succeeds
    == ((old figures).days.get(change.day) is some(times)
      and (times.get(change.mark) == change.was or times.get(change.mark) == change.now)
      and (change.now is none or clock.is_possible(change.mark, change.now else 0))
      and (change.mark is not :jumuah or (old figures).is_friday(change.day)))

  day = figures.days.get(change.day)
    else fail calls.invalid("{calendar.month_title(figures.month)} has no such day.")
  cell = "{change.mark.title} on {calendar.day_and_month(figures.date_of(change.day))}"
  if change.mark is :jumuah and not figures.is_friday(change.day) {
    fail calls.invalid("There's no {cell}, which isn't a Friday.")
  }

  if change.now is some(minute) and not clock.is_possible(change.mark, minute) {
    fail calls.invalid("{cell} can't be at {clock.text(minute)}.")
  }

  saved = day.get(change.mark)
  if saved != change.was and saved != change.now {
    what = if saved is some(minute) {
      "set {cell} to {clock.text(minute)}"
    } else {
      "cleared {cell}"
    }

    fail calls.invalid("Someone else has just {what}, so your change wasn't saved.")
  }

  figures.days[change.day].set(change.mark, change.now)
}

export mutation set_rule(
  user: User,
  edit db: State,
  now: Now,
  month: YearMonth,
  prayer: Prayer,
  rule: Edit<Rule>,
) -> Rule {
  claim if succeeds and (old db).is_valid() {
    before = access.worksheet(old db, user, month).figures
    after = saved_figures(db, month) else before
    rule.over(before.rules.get(prayer)) == result
      and after.days == before.days
      and after.periods == before.periods
      and after.notice == before.notice
      and changes_only(month, old db, db)
      and every other: Prayer {
        after.rules.get(other) == if other == prayer { result } else { before.rules.get(other) }
      }
  }

  var figures = copy access.worksheet_to_edit(db, user, month, now).figures
  typed = rule.over(figures.rules.get(prayer))
  figures.rules.get(prayer) = typed
  save(edit db, user, now, figures)
  typed
}

// A period is checked against those that are saved now, whatever the sender's page shows.
export mutation add_period(
  user: User,
  edit db: State,
  now: Now,
  month: YearMonth,
  prayer: Prayer,
  period: Period,
) {
  claim if succeeds and (old db).is_valid() {
    before = access.worksheet(old db, user, month).figures
    swaps_period(before, saved_figures(db, month) else before, prayer, none, period)
      and changes_only(month, old db, db)
  }

  figures = access.worksheet_to_edit(db, user, month, now).figures
  save(edit db, user, now, adding(figures, prayer, period))
}

// `first_day` says which period it is, as it was shown.
export mutation alter_period(
  user: User,
  edit db: State,
  now: Now,
  month: YearMonth,
  prayer: Prayer,
  first_day: Int,
  period: Edit<Period>,
) -> Period {
  claim if succeeds and (old db).is_valid() {
    before = access.worksheet(old db, user, month).figures
    changes_only(month, old db, db) and any was in before.periods.get(prayer) {
      was.first_day == first_day
        and period.over(was) == result
        and swaps_period(before, saved_figures(db, month) else before, prayer, was, result)
    }
  }

  figures = access.worksheet_to_edit(db, user, month, now).figures
  saved = period_from(figures, prayer, first_day)
  typed = period.over(saved)
  altered = adding(figures.without_period(prayer, saved), prayer, typed)
  prove swaps_period(figures, altered, prayer, saved, typed)
  save(edit db, user, now, altered)
  typed
}

export mutation remove_period(
  user: User,
  edit db: State,
  now: Now,
  month: YearMonth,
  prayer: Prayer,
  seen: Seen<Period>,
) {
  claim if succeeds and (old db).is_valid() {
    before = access.worksheet(old db, user, month).figures
    before.periods.get(prayer).has(seen.value)
      and swaps_period(before, saved_figures(db, month) else before, prayer, seen.value, none)
      and changes_only(month, old db, db)
  }

  figures = access.worksheet_to_edit(db, user, month, now).figures
  saved = period_from(figures, prayer, seen.value.first_day)
  seen.check_unchanged(saved, message: period_has_changed)
  save(edit db, user, now, figures.without_period(prayer, saved))
}

const period_has_changed =
  "Someone else has just altered or removed that period, so your change wasn't saved."

fn period_from(figures: Figures, prayer: Prayer, first_day: Int) -> Period {
  figures.periods.get(prayer).first_where(period => period.first_day == first_day)
    else fail calls.invalid(period_has_changed)
}

fn adding(figures: Figures, prayer: Prayer, period: Period) -> Figures {
  if figures.refusal_of(prayer, period) is some(reason) { fail calls.invalid(reason) }
  figures.with_period(prayer, period)
}

// The prayer has lost one period and gained another, and nothing else has changed.
spec fn swaps_period(
  before: Figures,
  after: Figures,
  prayer: Prayer,
  lost: Period?,
  gained: Period?,
) -> Bool {
  is_rest_kept =
    after.days == before.days and after.rules == before.rules and after.notice == before.notice
  are_others_kept = every other: Prayer {
    other == prayer or after.periods.get(other) == before.periods.get(other)
  }

  is_rest_kept and are_others_kept and every period: Period {
    after.periods.get(prayer).has(period)
      == (period == gained or (period != lost and before.periods.get(prayer).has(period)))
  }
}

export mutation set_notice(
  user: User,
  edit db: State,
  now: Now,
  month: YearMonth,
  notice: Edit<Notice>,
) -> Notice {
  claim if succeeds and (old db).is_valid() {
    before = access.worksheet(old db, user, month).figures
    after = saved_figures(db, month) else before
    notice.over(before.notice) == result
      and after.notice == result
      and after.days == before.days
      and after.rules == before.rules
      and after.periods == before.periods
      and changes_only(month, old db, db)
  }

  var figures = copy access.worksheet_to_edit(db, user, month, now).figures
  typed = notice.over(figures.notice)
  figures.notice = typed
  save(edit db, user, now, figures)
  typed
}

// Saving the figures as they were isn't a change, so it doesn't get in the way of an approval.
fn save(edit db: State, user: User, now: Moment, take figures: Figures) {
  claim if succeeds {
    before = access.worksheet(old db, user, figures.month).figures
    (saved_figures(db, figures.month) else before) == figures
      and changes_only(figures.month, old db, db)
  }

  // Any change is the month's next revision.
  claim if succeeds and not identical(db.worksheets, (old db).worksheets) {
    db.worksheets.row(figures.month.first_day()) is some(row)
      and access.revision_in(row) == access.worksheet(old db, user, figures.month).revision + 1
  }

  month = figures.month
  previous = access.worksheet(db, user, month)
  if figures == previous.figures { return }

  changed = state.Stamp { user_id: user.id, at: now }
  worksheet = Worksheet { figures, revision: previous.revision + 1, changed }
  db.worksheets.put(month.first_day(), Private(state.office, worksheet))
}

// What the claims above get from `over`. A form saves what was typed, and only over what it showed.
pub proof fn replaces_only_the_rule_shown(was: Rule, typed: Rule, stored: Rule) {
  claim if Edit.of(was, typed).over(stored) returns saved {
    saved == typed and (stored == was or stored == typed)
  }
}

pub proof fn replaces_only_the_period_shown(was: Period, typed: Period, stored: Period) {
  claim if Edit.of(was, typed).over(stored) returns saved {
    saved == typed and (stored == was or stored == typed)
  }
}

pub proof fn replaces_only_the_notice_shown(was: Notice, typed: Notice, stored: Notice) {
  claim if Edit.of(was, typed).over(stored) returns saved {
    saved == typed and (stored == was or stored == typed)
  }
}

spec fn saved_figures(db: State, month: YearMonth) -> Figures? {
  access.figures_in(try db.worksheets.row(month.first_day()))
}

// No other month's figures have changed, and nor has anything that visitors see.
spec fn changes_only(month: YearMonth, before: State, after: State) -> Bool {
  identical(after, State { ..before, worksheets: after.worksheets }) and every day: Date {
    day == month.first_day() or after.worksheets.row(day) == before.worksheets.row(day)
  }
}
