// One prayer's rule and periods, and the runs of gatherings that they lead to.
import drafts
import editing { Draft }
import ../../share/figures { Figures }
import ../../share/obstacles
import ../../share/past { Past }
import ../../share/prayers { Prayer }
import ../../share/runs { Run, changes_text }
import ../../share/savings
import ../../share/timetable { Precedent }
import ../../src/worksheets
import ./chart { Chart }
import ./periods { Periods, Trial, with_trial }
import ./rule_fields { RuleFields, SavedRule }

// `figures` are those in force.
pub view PrayerCard(
  figures: Figures,
  past: Past,
  prayer: Prayer,
  precedent: Precedent,
  may_edit: Bool,
) {
  live saved = figures.rules.get(prayer)
  var draft = Draft.of(@saved)
  var trial: Trial? = none

  // The chart follows a rule or a period as it's typed, so that staff can try it before they save.
  live rule = if may_edit { @draft.value() else @saved } else { @saved }
  live tried = with_trial(figures.with_rule(prayer, @rule), prayer, @trial)
  live planned_runs = runs.of(timetable.plan_prayer(@tried, prayer, precedent, past) else [])
  live suggestions = if may_edit { savings.for_prayer(@tried, prayer, past) } else { [] }

  <article class="card stack prayer-card" id="prayer-{prayer.name}">
    <header class="row">
      <h2>{prayer.title}</h2>
      if not @planned_runs.is_empty() {
        <span class="badge primary">{changes_text(@planned_runs.size - 1)}</span>
      }
      if @tried != figures { <span class="badge warning">"Not saved"</span> }
      if may_edit {
        <form
          class="end rule-form"
          edits={edit @draft}
          key={prayer}
          on.submit={await Server.worksheets.set_rule(figures.month, prayer, form)}
        >
          <RuleFields owner="{prayer.title}'s" rule={edit @draft}/>
          <button class.primary={@rule != @saved} aria-label="Save {prayer.title}'s rule">
            "Save"
          </button>
          <drafts.Autosave name="{prayer.name} rule"/>
        </form>
      } else {
        but = if figures.periods.get(prayer).is_empty() { "" } else { ", except in its periods" }
        <p class="end muted">"It {@saved.text()}{but}"</p>
      }
    </header>
    if may_edit and @draft.value() != @saved { <SavedRule subject="rule" rule={@saved}/> }
    <Outcome figures={@tried} past={past} prayer={prayer} planned_runs={@planned_runs}/>
    for i, saving in @suggestions key i {
      when = if past.held_gatherings(prayer).is_empty() { "" } else { " from now on" }
      <p class="muted saving">
        "For {@tried.scope_name(saving.scope)}, a longest delay of {saving.longest} minutes would mean {changes_text(saving.changes).lower_ascii()}{when}."
      </p>
    }
    <Periods figures={figures} prayer={prayer} may_edit={may_edit} trial={edit @trial}/>
  </article>
}

// The chart, and under it the runs, or else why there are none.
view Outcome(figures: Figures, past: Past, prayer: Prayer, planned_runs: List<Run>) {
  live missing = obstacles.missing_days(figures, prayer)

  if @missing < figures.days.size {
    <Chart figures={figures} past={past} prayer={prayer} planned_runs={planned_runs}/>
  }
  if @missing > 0 {
    <p class="muted">"The runs will be found once every day has a time. {@missing} to go."</p>
  }
  if obstacles.for_prayer(figures, prayer, past).first() is some(obstacle) {
    <p class="danger">{obstacle}</p>
  }
  if not planned_runs.is_empty() {
    <ol class="runs">
      for run in planned_runs key run.first_day {
        <li><span>"{run.dates()} "</span><strong>{run.gathering.text()}</strong></li>
      }
    </ol>
  }
}
