// What the imam and staff see of each month.
import time { YearMonth }
import server/backend { Now, User }
import ../share/figures { Figures }
import ../share/prayers { ByPrayer }
import ../share/timetable { Precedent, Timetable }
import ./access
import ./account
import ./approval
import ./state { Remark, Stamp, State, Worksheet }

// Who did something, and when by the mosque's clock.
pub data Byline { name: Text, when: Text }

// What the imam asked for when he sent the month back.
pub data Request { text: Text, written: Byline }

pub data Published { timetable: Timetable, revision: Int, approved: Byline }

// This is about the figures as they are now. An earlier version may be published meanwhile.
pub type Status = not_started | unfinished | waiting | sent_back | approved

pub data Month {
  status: Status,
  figures: Figures,
  revision: Int,
  changed: Byline?,
  precedents: ByPrayer<Precedent>,
  proposed: Timetable?,  // This is none until the figures allow one.
  published: Published?,
  request: Request?,
  has_ended: Bool,
  may_edit: Bool,
  may_approve: Bool,
}

export query one(user: User, db: State, now: Now, month: YearMonth) -> Month {
  worksheet = access.worksheet(db, user, month)
  precedents = approval.precedents(db, month)
  has_ended = db.mosque.has_ended(month, now)
  duties = access.duties(user)
  proposed = timetable.plan(worksheet.figures, precedents)
  remark = access.remark(db, user, month)
  Month {
    status: status_of(worksheet, proposed, db.published(month), remark),
    figures: worksheet.figures,
    revision: worksheet.revision,
    changed: worksheet.changed.map(stamp => byline(db, stamp)),
    precedents,
    proposed,
    published: db.approvals.get(month.first_day()).map(row => Published {
      timetable: row.timetable,
      revision: row.revision,
      approved: byline(db, row.approved),
    }),
    request: remark.map(it => Request { text: it.text, written: byline(db, it.written) }),
    has_ended,
    may_edit: duties.has(:edit_figures) and not has_ended,
    may_approve: duties.has(:approve) and not has_ended,
  }
}

fn status_of(
  worksheet: Worksheet,
  proposed: Timetable?,
  published: Timetable?,
  remark: Remark?,
) -> Status {
  if worksheet.revision == 0 { return :not_started }
  if proposed is none { return :unfinished }
  if proposed == published { return :approved }
  if remark?.revision == worksheet.revision { :sent_back } else { :waiting }
}

fn byline(db: State, stamp: Stamp) -> Byline {
  when = db.mosque.time_zone().format("%-d %B at %H:%M", stamp.at)
  Byline { name: account.name_of(db, stamp.user_id), when }
}
