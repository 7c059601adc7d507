// How staff change a month's figures. None of this is seen by visitors.
import calls { Edit }
import time { YearMonth }
import server/backend { Now, User }
import server/private_rows { Private }
import ../share/calendar
import ../share/clock { Minute }
import ../share/figures { Delay, Figures, Notice }
import ../share/prayers { Mark, Prayer }
import ./access
import ./state { State, Worksheet }

// One cell of the month's table. `day` counts from 0, and `was` is what the person saw there.
pub data TimeEdit { day: Int, mark: Mark, was: Minute?, now: Minute? }

// Each cell is compared by itself, so two people can fill in different parts of a month at once.
export mutation set_times(
  user: User,
  edit db: State,
  now: Now,
  month: YearMonth,
  edits: List<TimeEdit>,
) {
  var figures = copy access.worksheet_to_edit(db, user, month, now).figures
  for change in edits { apply(change, edit figures) }
  save(edit db, user, now, figures)
}

fn apply(change: TimeEdit, edit figures: Figures) {
  day = figures.days.get(change.day)
    else fail calls.invalid("{calendar.month_title(figures.month)} has no such day.")
  cell = "{change.mark.title} on {calendar.day_and_month(figures.date_of(change.day))}"
  if change.now is some(minute) and not clock.is_possible(change.mark, minute) {
    fail calls.invalid("{cell} can't be at {clock.text(minute)}.")
  }

  saved = day.get(change.mark)
  if saved != change.was and saved != change.now {
    what = if saved is some(minute) {
      "set {cell} to {clock.text(minute)}"
    } else {
      "cleared {cell}"
    }

    fail calls.invalid("Someone else has just {what}, so your change wasn't saved.")
  }

  figures.days[change.day].set(change.mark, change.now)
}

export mutation set_delay(
  user: User,
  edit db: State,
  now: Now,
  month: YearMonth,
  prayer: Prayer,
  delay: Edit<Delay>,
) -> Delay {
  var figures = copy access.worksheet_to_edit(db, user, month, now).figures
  typed = delay.over(figures.delays.get(prayer))
  figures.delays.get(prayer) = typed
  save(edit db, user, now, figures)
  typed
}

export mutation set_notice(
  user: User,
  edit db: State,
  now: Now,
  month: YearMonth,
  notice: Edit<Notice>,
) -> Notice {
  var figures = copy access.worksheet_to_edit(db, user, month, now).figures
  typed = notice.over(figures.notice)
  figures.notice = typed
  save(edit db, user, now, figures)
  typed
}

// Saving the figures as they were isn't a change, so it doesn't get in the way of an approval.
fn save(edit db: State, user: User, now: Moment, take figures: Figures) {
  month = figures.month
  previous = access.worksheet(db, user, month)
  if figures == previous.figures { return }

  changed = state.Stamp { user_id: user.id, at: now }
  worksheet = Worksheet { figures, revision: previous.revision + 1, changed }
  db.worksheets.put(month.first_day(), Private(state.office, worksheet))
}
