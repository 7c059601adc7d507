// The imam's decisions, which are the only way that visitors' times change.
import calls { Seen }
import time { Date, YearMonth }
import server/backend { Now, User }
import server/private_rows { Private }
import ../share/figures { Day }
import ../share/gathering { Gathering }
import ../share/obstacles
import ../share/prayers { ByPrayer, Prayer }
import ../share/timetable { Precedent, Timetable }
import ./access
import ./neighbours
import ./state { Approval, Remark, RemarkText, Stamp, State, Worksheet }

// A month as the imam opened it. The revision stands for the typed figures, and `kept_days` has any
// day that would be published otherwise, since it has been held. Time passing can alter those and
// the gatherings, which approving the month before can move too.
pub data Proposal { revision: Int, gatherings: ByPrayer<List<Gathering>>, kept_days: List<Day?> }

pub fn proposal_of(worksheet: Worksheet, planned: Timetable) -> Proposal {
  kept_days = List.filled_by(planned.figures.days.size, i => {
    day = planned.figures.days[i]
    if worksheet.figures.days.get(i) == day { none } else { some(day) }
  })

  Proposal { revision: worksheet.revision, gatherings: planned.gatherings, kept_days }
}

// Tells a month's approvals apart. The same revision can be withdrawn and approved again.
pub data Edition { revision: Int = 0, approved_at: Moment = Moment.epoch() }

pub fn edition_of(approval: Approval) -> Edition {
  Edition { revision: approval.revision, approved_at: approval.approved.at }
}

pub fn precedents(db: State, month: YearMonth) -> ByPrayer<Precedent> {
  claim every prayer: Prayer {
    result.get(prayer).carried == neighbours.carried_into(db, month).get(prayer)
      and result.get(prayer).published
        == db.approvals.row(month.first_day())?.timetable.gatherings.get(prayer)
  }

  (carried, current) = (neighbours.carried_into(db, month), db.published(month))
  prayers.for_each(prayer => Precedent {
    carried: carried.get(prayer),
    published: current.map(it => copy it.gatherings.get(prayer)),
  })
}

const changed_by_staff = "Staff changed the figures after you opened them, so nothing was saved. Please look at them again."
const not_ready = "This month's figures don't allow a timetable yet."

// `opened` comes from the browser, so it's only compared. What's saved is planned afresh.
export mutation approve(
  user: User,
  edit db: State,
  now: Now,
  month: YearMonth,
  opened: Seen<Proposal>,
) {
  // It succeeds only if the figures are at the revision that he opened, and publishes what he saw.
  claim if succeeds {
    (old db).worksheets.row(month.first_day()) is some(row)
      and access.revision_in(row) == opened.value.revision
      and db.approvals.row(month.first_day())?.timetable.gatherings == opened.value.gatherings
  }

  claim if succeeds {
    typed = access.worksheet(old db, user, month).figures
    db.approvals.row(month.first_day())?.timetable.figures is some(saved)
      and saved.notice == typed.notice
      and every i, day in saved.days { day == (opened.value.kept_days[i] else typed.days[i]) }
  }

  // Among the best plans, it publishes one that keeps to what worshippers have already been told.
  claim if succeeds {
    db.approvals.row(month.first_day())?.timetable is some(saved) and every prayer: Prayer {
      timetable.keeps_precedent(
        saved.gatherings.get(prayer),
        saved.figures,
        (old db).past_of(month, now),
        prayer,
        precedents(old db, month).get(prayer),
      )
    }
  }

  claim if succeeds {
    db.approvals.differs_only_at((old db).approvals, month.first_day())
  }

  worksheet = access.worksheet_to_judge(db, user, month, now)
  if worksheet.revision != opened.value.revision { fail calls.invalid(changed_by_staff) }
  if worksheet.revision == 0 { fail calls.invalid(not_ready) }

  past = db.past_of(month, now)
  in_force = db.in_force(month, worksheet.figures, past)
  planned = timetable.plan(in_force, precedents(db, month), past)
    else fail calls.invalid(obstacles.for_month(in_force, past).first() else not_ready)

  opened.check_unchanged(
    proposal_of(worksheet, planned),
    message: "The gatherings have moved since you opened this month, or one has been held, so nothing was saved. Please look at them again.",
  )

  if neighbours.clash(db, month, planned, now) is some(reason) { fail calls.invalid(reason) }

  proof if db.approvals.row(month.first_day()) is some(row) {
    state.sound_corrections_leave_the_past(
      row.timetable,
      db.mosque.minute_reached(month, now),
      past,
      planned,
    )
  }

  db.remarks.remove(month.first_day())
  approved = Stamp { user_id: user.id, at: now }
  db.approvals.put(month.first_day(), Approval {
    timetable: planned,
    revision: worksheet.revision,
    approved,
    past,
    typed: if in_force == worksheet.figures { none } else { some(worksheet.figures) },
  })
}

// Asks staff for a change. Whatever is published stays so.
export mutation send_back(
  user: User,
  edit db: State,
  now: Now,
  month: YearMonth,
  opened_revision: Seen<Int>,
  text: RemarkText,
) {
  claim identical(db.approvals, (old db).approvals)

  // The remark is saved, and is about the figures that he opened, which aren't the approved ones.
  claim if succeeds {
    worksheet_now = access.worksheet(old db, user, month)
    worksheet_now.revision == opened_revision.value
      and db.approvals.row(month.first_day())?.typed_figures() != worksheet_now.figures
      and db.remarks.row(month.first_day()) is some(row)
      and access.text_in(row) == text
  }

  worksheet = access.worksheet_to_judge(db, user, month, now)
  opened_revision.check_unchanged(worksheet.revision, message: changed_by_staff)
  if db.has_approved(month, worksheet.figures) {
    fail calls.invalid("This month has been approved since you opened it, so it wasn't sent back.")
  }

  remark = Remark {
    text,
    revision: worksheet.revision,
    written: Stamp { user_id: user.id, at: now },
  }

  db.remarks.put(month.first_day(), Private(state.office, remark))
}

// Takes a month away from visitors. Its figures stay, and can be approved again.
export mutation withdraw(
  user: User,
  edit db: State,
  now: Now,
  month: YearMonth,
  seen: Seen<Edition>,
) {
  // It takes down that month alone, and only the approval that he saw.
  claim if succeeds {
    every day: Date {
      db.approvals.row(day)
        == if day == month.first_day() { none } else { (old db).approvals.row(day) }
    }
  }

  claim if succeeds and (old db).approvals.row(month.first_day()) is some(row) {
    row.revision == seen.value.revision and row.approved.at == seen.value.approved_at
  }

  _ = access.worksheet_to_judge(db, user, month, now)
  approval = db.approvals.get(month.first_day()) else return
  seen.check_unchanged(
    edition_of(approval),
    message: "This month has been approved again since you opened it, so it wasn't withdrawn.",
  )
  db.approvals.remove(month.first_day())
}
