// Where a month stands on its way to being published.
import ../../share/differences
import ../../share/obstacles
import ../../share/runs { changes_text }
import ../../src/months { Month, Status }
import ./decisions { Decisions }
import ./findings { Points }

pub view Standing(month: Month) {
  <div class="card stack standing">
    <div><StatusBadge status={month.status}/></div>
    <p class="summary">{summary(month)}</p>
    if month.published is some(published) {
      <p class="muted">
        "Visitors see what {published.approved.name} approved on {published.approved.when}."
      </p>
    } else {
      <p class="muted">"Visitors can't see this month."</p>
    }
    if month.has_ended { <p>"This month has ended, so it can't be changed."</p> }
    if month.may_approve { <Decisions month={month}/> }
  </div>
  if month.remark is some(remark) and month.status is not :approved {
    <figure class="card stack remark">
      <blockquote class="notice" dir="auto">{remark.text}</blockquote>
      <figcaption class="muted">
        "Sent back by {remark.written.name} on {remark.written.when}"
      </figcaption>
    </figure>
  }
}

table look_of(status: Status) -> (Str, Literal) {
  :not_started => ("Not started", "")
  :unfinished  => ("In progress", "hue-1")
  :waiting     => ("Waiting for the imam", "warning")
  :sent_back   => ("Sent back", "danger")
  :lapsed      => ("Ended unapproved", "")
  :approved    => ("Approved", "success")
}

pub view StatusBadge(status: Status) {
  live look = look_of(status)

  <span class="badge {@look.1}">{@look.0}</span>
}

fn summary(month: Month) -> Text {
  if month.proposed is some(planned) {
    limits = if month.past.has_any() {
      "these delays and the gatherings already held"
    } else {
      "these delays"
    }

    return "{changes_text(planned.change_count())} in the month, the fewest that {limits} allow."
  }

  missing = obstacles.missing_times(month.in_force)
  if missing == 0 { return "Some days have no time to gather." }
  "{missing.with_noun("time", "times")} still to be typed in."
}

// What approving the month again would do.
pub view SinceApproval(month: Month) {
  if month.published is some(published) and month.status is not :approved {
    <div class="card stack since-approval">
      lines = differences.in_figures(published.timetable.figures, month.in_force)
      <Points
        title="Changed since the approval"
        points={if lines.is_empty() { [differences.only_held] } else { lines }}
      />
      if month.proposed is some(planned) {
        moves = differences.in_gatherings(published.timetable, planned)
        if moves.is_empty() {
          <strong>"No gathering would move."</strong>
        } else {
          <Points title="Gatherings that would move" points={moves}/>
        }
      }
    </div>
  }
}
