// Where a month stands, and what the imam can do about it.
import calls { Seen }
import widgets/dialog
import widgets/toasts
import ../../share/calendar
import ../../share/checks
import ../../share/differences
import ../../src/approval { Proposal }
import ../../src/months { Month, Status }
import ./findings { Points }
import ./prayer_card { changes_text }

pub view Standing(month: Month) {
  <div class="card stack standing">
    <div><StatusBadge status={month.status}/></div>
    <p class="summary">{summary(month)}</p>
    if month.published is some(published) {
      <p class="muted">
        "Visitors see what {published.approved.name} approved on {published.approved.when}."
      </p>
    } else {
      <p class="muted">"Visitors can't see this month."</p>
    }
    if month.has_ended { <p>"This month has ended, so it can't be changed."</p> }
    if month.may_approve { <Decisions month={month}/> }
  </div>
  <SinceApproval month={month}/>
}

table look_of(status: Status) -> (Str, Literal) {
  :not_started => ("Not started", "")
  :unfinished  => ("In progress", "hue-1")
  :waiting     => ("Waiting for the imam", "warning")
  :approved    => ("Approved", "success")
}

pub view StatusBadge(status: Status) {
  live look = look_of(status)

  <span class="badge {@look.1}">{@look.0}</span>
}

fn summary(month: Month) -> Text {
  if month.proposed is some(planned) {
    return "{changes_text(planned.change_count())} in the month, the fewest that these delays allow."
  }

  missing = checks.missing_times(month.figures)
  if missing == 0 { return "Some days have no time to gather." }
  "{missing.with_noun("time", "times")} still to be typed in."
}

// The screen follows the staff's changes, but an approval is always of the month as he opened it.
// To approve anything newer, he has to say that he has seen what changed.
view Decisions(month: Month) {
  var opened = month
  live is_stale = proposal_in(@opened) != proposal_in(month) or @opened.revision != month.revision
  live title = calendar.month_title(month.figures.month)

  action approve() {
    skip if running

    proposal = proposal_in(@opened) else return
    detail = "Visitors will see its times at once."
    if await dialog.confirm("Approve {@title}?", detail: detail, accept: "Approve and publish") {
      await Server.approval.approve(month.figures.month, Seen.of(proposal))
      toasts.show("{@title} is published.", kind: :success)
    }
  }

  action withdraw(revision: Int) {
    skip if running

    detail = "Visitors will have no times for this month until you approve it again."
    if await dialog.confirm(
      "Withdraw {@title}?",
      detail: detail,
      accept: "Withdraw it",
      is_destructive: true,
    ) {
      await Server.approval.withdraw(month.figures.month, Seen.of(revision))
    }
  }

  if month.status is :waiting {
    <button class="primary" disabled={@is_stale} on.click={approve()}>"Approve {@title}"</button>
  }
  if @is_stale {
    <div class="alert warning stale" role="alert">
      <div class="stack">
        <Points title="This changed after you opened it" points={changes_between(@opened, month)}/>
        <button on.click={@opened = month}>"I've seen the changes"</button>
      </div>
    </div>
  }
  if month.published is some(published) {
    <button class="ghost" on.click={withdraw(published.revision)}>"Withdraw from visitors"</button>
  }
}

fn proposal_in(month: Month) -> Proposal? {
  Proposal { revision: month.revision, gatherings: try month.proposed?.gatherings }
}

fn changes_between(was: Month, now: Month) -> List<Text> {
  var lines = differences.in_figures(was.figures, now.figures)
  if (was.proposed, now.proposed) is (some(old_plan), some(new_plan)) {
    lines += differences.in_gatherings(old_plan, new_plan)
  }

  if lines.is_empty() { ["The figures were changed, and then changed back."] } else { lines }
}

// What approving the month again would do.
view SinceApproval(month: Month) {
  if month.published is some(published) and month.status is not :approved {
    <div class="card stack since-approval">
      <Points
        title="Changed since the approval"
        points={differences.in_figures(published.timetable.figures, month.figures)}
      />
      if month.proposed is some(planned) {
        moves = differences.in_gatherings(published.timetable, planned)
        if moves.is_empty() {
          <strong>"No gathering would move."</strong>
        } else {
          <Points title="Gatherings that would move" points={moves}/>
        }
      }
    </div>
  }
}
