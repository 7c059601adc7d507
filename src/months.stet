// What the imam and staff see of each month.
import json { Json }
import time { Date, YearMonth }
import server/backend { Now, User }
import ../share/calendar
import ../share/clock
import ../share/figures { Figures }
import ../share/gathering { Gathering }
import ../share/obstacles
import ../share/past { Past }
import ../share/prayers { ByPrayer, Prayer }
import ../share/timetable { Precedent, Timetable }
import ./access
import ./account
import ./approval { Edition, Proposal }
import ./mosque_clock { MosqueClock }
import ./neighbours
import ./state { Mosque, Remark, Stamp, State, Worksheet }
import ./today

// Who did something, and when by the mosque's clock.
pub data Byline { name: Text, when: Text }

// A saved `Remark`, as the page is given it.
pub data ShownRemark { text: Text, written: Byline }

pub data Published { timetable: Timetable, edition: Edition, approved: Byline }

// This is about the figures as they are now. An earlier version may be published meanwhile.
pub type Status = not_started | unfinished | waiting | sent_back | approved | lapsed

pub data Month {
  status: Status,
  figures: Figures,
  past: Past,
  in_force: Figures,  // The figures, but for any that are typed over a held gathering.
  revision: Int,
  changed: Byline?,
  precedents: ByPrayer<Precedent>,
  last_told: ByPrayer<Gathering?>,
  proposed: Timetable?,  // This is none until the figures allow one.
  proposal: Proposal?,   // What an approval of that has to send.
  clash: Text?,          // Why that can't be approved, given the months on either side.
  skipped: List<Text>,   // The gatherings at a time that the clocks skip.
  offsets: List<Int>,    // How many minutes the clocks are ahead of UTC at each day's noon.
  published: Published?,
  remark: ShownRemark?,
  has_ended: Bool,
  may_edit: Bool,
  may_approve: Bool,
}

// A page that was open before an upgrade still looks for the remark under its first name.
pub Month is Json { remark as "request" }

export query one(user: User, db: State, now: Now, month: YearMonth) -> Month {
  worksheet = access.worksheet(db, user, month)
  mosque_clock = db.mosque.clock()
  precedents = approval.precedents(db, month)
  has_ended = mosque_clock.has_ended(month, now)
  duties = access.duties(user)
  past = db.past_of(month, now)
  in_force = db.in_force(month, worksheet.figures, past)
  proposed = timetable.plan(in_force, precedents, past)
  clash = if proposed is some(planned) { neighbours.clash(db, month, planned, now) } else { none }
  is_ready = proposed is not none and clash is none
  remark = access.remark(db, user, month)
  Month {
    status: status_of(
      worksheet,
      is_ready,
      db.has_approved(month, worksheet.figures),
      remark,
      has_ended,
    ),
    figures: worksheet.figures,
    past,
    in_force,
    revision: worksheet.revision,
    changed: worksheet.changed.map(stamp => byline(db, stamp)),
    precedents,
    last_told: neighbours.last_told_before(db, month),
    proposed,
    proposal: proposed.map(planned => approval.proposal_of(worksheet, planned)),
    clash,
    skipped: skipped_gatherings(mosque_clock, in_force, past, precedents),
    offsets: mosque_clock.noon_offsets(month),
    published: db.approvals.get(month.first_day()).map(row => Published {
      timetable: row.timetable,
      edition: approval.edition_of(row),
      approved: byline(db, row.approved),
    }),
    remark: remark.map(it => ShownRemark { text: it.text, written: byline(db, it.written) }),
    has_ended,
    may_edit: duties.has(:edit_figures) and not has_ended,
    may_approve: duties.has(:approve) and not has_ended,
  }
}

// Each prayer is planned by itself, as on its chart, so this needn't wait for the others.
fn skipped_gatherings(
  mosque_clock: MosqueClock,
  figures: Figures,
  past: Past,
  precedents: ByPrayer<Precedent>,
) -> List<Text> {
  var lines = List<Text>()
  for prayer in Prayer.all {
    planned = timetable.plan_prayer(figures, prayer, precedents.get(prayer), past) else continue
    for day in 0..planned.size {
      date = figures.date_of(day)
      call = figures.call_on(planned, prayer, day) else panic("a planned day has its time")
      if not mosque_clock.skips(date, call.time) { continue }
      lines.push(
        "{prayer.title_if(call.is_jumuah)} on {calendar.day_and_month(date)} gathers at {clock.text(call.time)}, which the mosque's clocks skip."
      )
    }
  }

  lines
}

pub data Summary {
  key month: YearMonth,
  status: Status,
  is_published: Bool,
  missing_times: Int,
  changes: Int?,
}

// `covered_until` is the last day of the approved months that follow on from today.
pub data Overview {
  coming: List<Summary>,
  ended: List<Summary>,
  today: Date,
  covered_until: Date?,
  needs_set_up: Bool,
}

const months_offered = 6
const coming_months_listed = 30
const ended_months_listed = 12

// Lists the next few months, the nearest later ones that have been begun, and the latest that have
// ended.
export query overview(user: User, db: State, now: Now) -> Overview {
  // Each month that's listed has to be planned, so no saved data may make the lists long.
  claim if succeeds { result.coming.size + result.ended.size <= 42 }

  date = db.mosque.clock().today(now)
  current = date.year_month()
  begun = access.months_begun(db, user)
  last_offered = current.plus_months(months_offered - 1) else current
  coming = current.through(last_offered) + begun.filter(month => month > last_offered)
  ended = begun.filter(month => month < current).reversed()
  Overview {
    coming: coming[..min(coming.size, coming_months_listed)].map(
      month => summary(one(user, db, now, month))
    ),
    ended: ended[..min(ended.size, ended_months_listed)].map(
      month => summary(one(user, db, now, month))
    ),
    today: date,
    covered_until: today.schedule(db.approvals, db.mosque.clock(), now)?.known_until,
    needs_set_up: db.mosque == Mosque {} and access.duties(user).has(:set_up),
  }
}

fn summary(month: Month) -> Summary {
  Summary {
    month: month.figures.month,
    status: month.status,
    is_published: month.published is not none,
    missing_times: obstacles.missing_times(month.in_force),
    changes: month.proposed?.change_count(),
  }
}

fn status_of(
  worksheet: Worksheet,
  is_ready: Bool,
  is_approved: Bool,
  remark: Remark?,
  has_ended: Bool,
) -> Status {
  if worksheet.revision == 0 { return :not_started }
  if is_approved { return :approved }
  if has_ended { return :lapsed }
  if not is_ready { return :unfinished }
  if remark?.revision == worksheet.revision { :sent_back } else { :waiting }
}

fn byline(db: State, stamp: Stamp) -> Byline {
  Byline { name: account.name_of(db, stamp.user_id), when: db.mosque.clock().text_of(stamp.at) }
}
