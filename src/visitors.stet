// What anyone may see, with or without an account.
import time { Date, YearMonth }
import server/backend { Now }
import server/private_rows { Private }
import ../share/gathering { Gathering }
import ../share/prayers { ByPrayer }
import ../share/timetable { Timetable }
import ./neighbours
import ./state { Approvals, Remark, State, Worksheet }
import ./today { Jumuah, Schedule, Upcoming }

// `minute` is the time by the mosque's clock. `coming` is the next month that's approved.
pub data Today {
  date: Date,
  minute: Int,
  schedule: Schedule?,
  upcoming: Upcoming?,
  coming_jumuah: Jumuah?,
  coming: YearMonth?,
}

export query this_day(db: State, now: Now) -> Today by anyone {
  claim succeeds and result.date == db.mosque.clock().today(now)
  claim if succeeds and db.is_valid() {
    if result.schedule is some(told) {
      told.has_approved_times(db.approvals, result.date)
        and told.has_first_changes(db.approvals, result.date)
    } else {
      today.approved_month(db.approvals, result.date.year_month()) is none
    }
  }

  claim if succeeds and db.is_valid() {
    today.is_upcoming(result.upcoming, db.approvals, db.mosque.clock(), now)
      and today.is_coming(result.coming_jumuah, db.approvals, result.date)
  }

  clock = db.mosque.clock()
  date = clock.today(now)
  Today {
    date,
    minute: clock.minutes_since(date, now),
    schedule: today.schedule(db.approvals, clock, now),
    upcoming: today.upcoming(db.approvals, clock, now),
    coming_jumuah: today.coming_jumuah(db.approvals, date),
    coming: approved_after(db.approvals, date.year_month()),
  }
}

// `earlier` and `later` are the nearest months that are approved.
pub data PublicMonth {
  month: YearMonth,
  timetable: Timetable?,
  last_told: ByPrayer<Gathering?>,
  today: Date,
  earlier: YearMonth?,
  later: YearMonth?,
}

// With no month, it gives the current one.
export query month(db: State, now: Now, wanted: YearMonth?) -> PublicMonth by anyone {
  claim succeeds and result.month == (wanted else db.mosque.clock().today(now).year_month())
  claim if succeeds and db.is_valid() {
    result.timetable == today.approved_month(db.approvals, result.month)
  }

  date = db.mosque.clock().today(now)
  shown = wanted else date.year_month()
  PublicMonth {
    month: shown,
    timetable: db.published(shown),
    last_told: neighbours.last_told_before(db, shown),
    today: date,
    earlier: approved_before(db.approvals, shown),
    later: approved_after(db.approvals, shown),
  }
}

fn approved_before(approvals: Approvals, limit: YearMonth) -> YearMonth? {
  approvals.all().before(limit.first_day()).reversed().limit(1).keys().first()?.year_month()
}

fn approved_after(approvals: Approvals, limit: YearMonth) -> YearMonth? {
  approvals.all().after(limit.first_day()).limit(1).keys().first()?.year_month()
}

pub type Unapproved = worksheet(Private<Worksheet>) | remark(Private<Remark>) | no_remark

// Nothing calls this. It's proved, and shows that neither the staff's figures nor the imam's
// remarks make any difference to the visitors' queries.
pub fn hides_worksheets(
  edit db: State,
  now: Now,
  wanted: YearMonth?,
  first_day: Date,
  take row: Unapproved,
) -> ProofOnly<Bool> fails nothing {
  claim result

  before = (outcome(() => this_day(db, now)), outcome(() => month(db, now, wanted)))
  match take row {
    :worksheet(worksheet) => db.worksheets.put(first_day, worksheet)
    :remark(remark) => db.remarks.put(first_day, remark)
    :no_remark => _ = db.remarks.remove(first_day)
  }

  after = (outcome(() => this_day(db, now)), outcome(() => month(db, now, wanted)))
  proof_only(identical(before, after))
}

// A refusal could give something away too, so it's compared as a reply is.
type Outcome<T, E> = replied(T) | refused(E)

fn outcome<T, E>(reply: fn() -> T fails E) -> Outcome<T, E> {
  :replied(reply() catch failure { return :refused(failure) })
}
