// The imam's and staff's first screen, which shows which months need whom.
import time
import ../../share/calendar
import ../../share/runs { changes_text }
import ../../src/months { Overview, Summary }
import ./layout { Shell }
import ./standing { StatusBadge }

view OverviewScreen() at "/months" in Shell {
  live overview = await Server.months.overview()

  <title>"Planning"</title>
  <hgroup>
    <h1>"Planning"</h1>
    <p>
      "Staff type in a month's times and delays. Visitors see it once the imam has approved it."
    </p>
  </hgroup>
  if @overview.needs_set_up {
    <p class="alert primary">
      <span>
        "First "
        <a href="/mosque">"name the mosque and choose its time zone"</a>
        ", then "
        <a href="/people">"invite the imam and staff"</a>"."
      </span>
    </p>
  }
  <Coverage overview={@overview}/>
  <MonthCards summaries={@overview.coming}/>
  if not @overview.ended.is_empty() {
    <h2>"Months that have ended"</h2>
    <MonthCards summaries={@overview.ended}/>
  }
}

const days_of_warning = 7

view Coverage(overview: Overview) {
  if overview.covered_until is some(last) {
    if time.days_between(overview.today, last) < days_of_warning {
      <p class="alert warning coverage">
        "Visitors' times run out after {calendar.long_day(last)}."
      </p>
    } else {
      <p class="alert success coverage">"Visitors have times up to {calendar.long_day(last)}."</p>
    }
  } else {
    <p class="alert warning coverage">"Visitors have no times for today."</p>
  }
}

view MonthCards(summaries: List<Summary>) {
  <ul class="month-cards">
    for summary in summaries {
      <li>
        <a
          class="card"
          href="/months/{summary.month}"
          class.untouched={summary.status is :not_started}
        >
          <strong>{calendar.month_title(summary.month)}</strong>
          <div><StatusBadge status={summary.status}/></div>
          <div class="muted">{progress(summary)}</div>
          if summary.is_published and summary.status is not :approved {
            <div class="muted">"An earlier version is published"</div>
          }
        </a>
      </li>
    }
  </ul>
}

fn progress(summary: Summary) -> Text {
  if summary.status is :not_started { return "No times yet" }
  if summary.changes is some(count) { return "{changes_text(count)} of gathering time" }
  if summary.missing_times == 0 { return "Some days have no time to gather" }
  "{summary.missing_times.with_noun("time", "times")} to type in"
}
