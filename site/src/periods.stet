// One prayer's periods, and the forms that add and alter them.
import calls
import drafts
import editing { Draft }
import icons { Icon }
import widgets/dialog
import ../../share/calendar
import ../../share/figures { Figures, Period, Rule }
import ../../share/prayers { Prayer }
import ../../src/worksheets
import ./rule_fields { RuleFields, SavedRule }

// A period as it's being typed, and the saved one that it would replace.
pub data Trial { saved: Period?, typed: Period }

// It's left out if it would be refused, or if the period that it alters has gone.
pub fn with_trial(figures: Figures, prayer: Prayer, trial: Trial?) -> Figures {
  Trial { saved, typed } = trial else return figures
  if saved is some(period) and not figures.periods.get(prayer).has(period) { return figures }
  rest = if saved is some(period) { figures.without_period(prayer, period) } else { figures }
  if rest.refusal_of(prayer, typed) is none { rest.with_period(prayer, typed) } else { figures }
}

type Form = adding | altering(first_day: Int)

fn Form.draft_name(self, prayer: Prayer) -> Text {
  match self {
    :adding => "{prayer.name} new period"
    :altering(first_day) => "{prayer.name} period from day {first_day + 1}"
  }
}

fn unfinished_form(figures: Figures, prayer: Prayer) -> Form? {
  forms = figures.periods.get(prayer).map(period => Form.altering(period.first_day)) + [Form.adding]
  forms.first_where(it => drafts.exists(it.draft_name(prayer)))
}

// One form is open at a time, and `trial` has what's typed in it.
pub view Periods(figures: Figures, prayer: Prayer, may_edit: Bool, edit trial: Trial?) {
  var opened = unfinished_form(figures, prayer)

  fn show(next: Form?) {
    @opened = next
    @trial = none
  }

  if not figures.periods.get(prayer).is_empty() {
    <ul class="periods" aria-label="{prayer.title}'s periods">
      for period in figures.periods.get(prayer) key period.first_day {
        <li>
          if may_edit and @opened is some(:altering(day)) and day == period.first_day {
            <AlterForm
              figures={figures}
              prayer={prayer}
              period={period}
              trial={edit @trial}
              on.close={show(none)}
            />
          } else {
            <PeriodRow
              figures={figures}
              prayer={prayer}
              period={period}
              may_edit={may_edit}
              on.alter={show(:altering(period.first_day))}
            />
          }
        </li>
      }
    </ul>
  }
  if may_edit and @opened is some(:adding) {
    <AddForm figures={figures} prayer={prayer} trial={edit @trial} on.close={show(none)}/>
  } else if may_edit {
    <div>
      <button
        class="ghost small"
        aria-label="Add a period for {prayer.title}"
        on.click={show(:adding)}
      >
        <Icon name={icons.plus}/>"Add a period"
      </button>
    </div>
  }
}

view PeriodRow(figures: Figures, prayer: Prayer, period: Period, may_edit: Bool, on.alter) {
  live decision = calls.deciding_on(period)
  live name = "{prayer.title}'s period on {figures.dates_of(period)}"

  <span><strong>"{figures.dates_of(period)}: "</strong>{period.rule.text()}</span>
  if may_edit {
    <div class="row end">
      <button class="small" aria-label="Alter {@name}" on.click={on.alter()}>"Alter"</button>
      <button
        class="small"
        aria-label="Remove {@name}"
        on.click={
          if await dialog.confirm("Remove {@name}?", accept: "Remove it", is_destructive: true) {
            await Server.worksheets.remove_period(figures.month, prayer, @decision.seen)
          }
        }
      >
        "Remove"
      </button>
    </div>
  }
}

// There are two forms because a view can declare its draft in only one way, which is blank or from
// a saved period. All that they show is in `FormBody`.
view AddForm(figures: Figures, prayer: Prayer, edit trial: Trial?, on.close) {
  var draft =
    Draft<Period>.blank().preset((edit new) => give_rule(edit new, figures.rules.get(prayer)))

  <form
    class="rule-form period-form"
    edits={edit @draft}
    key={prayer}
    on.submit={
      await Server.worksheets.add_period(figures.month, prayer, form)
      await on.close()
    }
  >
    <FormBody
      figures={figures}
      prayer={prayer}
      saved={none}
      period={edit @draft}
      trial={edit @trial}
      on.close={on.close()}
    />
    <drafts.Autosave name={Form.adding.draft_name(prayer)}/>
  </form>
}

// With this line in the preset's own closure, `stet check --fresh` crashes about half the time.
fn give_rule(edit period: Draft<Period>, rule: Rule) { period.rule.set(rule) }

view AlterForm(figures: Figures, prayer: Prayer, period: Period, edit trial: Trial?, on.close) {
  var draft = Draft.of(period)

  <form
    class="rule-form period-form"
    edits={edit @draft}
    key={period.first_day}
    on.submit={
      await Server.worksheets.alter_period(figures.month, prayer, period.first_day, form)
      await on.close()
    }
  >
    <FormBody
      figures={figures}
      prayer={prayer}
      saved={period}
      period={edit @draft}
      trial={edit @trial}
      on.close={on.close()}
    />
    <drafts.Autosave name={Form.altering(period.first_day).draft_name(prayer)}/>
  </form>
}

// `saved` is the period that's being altered, and is none for a new one.
view FormBody(
  figures: Figures,
  prayer: Prayer,
  saved: Period?,
  edit period: Draft<Period>,
  edit trial: Trial?,
  on.close,
) {
  live owner = "{prayer.title} period's"
  live typed = @period.value().map(it => Trial { saved, typed: it })

  task offer_trial {
    restart on @typed

    @trial = @typed
  }

  <span class="together">
    <span>"From"</span>
    <select aria-label="{@owner} first date" value={edit @period.first_day} required>
      <DayOptions figures={figures}/>
    </select>
    <span>"to"</span>
    <select aria-label="{@owner} last date" value={edit @period.last_day} required>
      <DayOptions figures={figures}/>
    </select>
  </span>
  <RuleFields owner={@owner} rule={edit @period.rule}/>
  if saved is some(it) {
    <SavedRule subject="period on {figures.dates_of(it)}" rule={it.rule}/>
  }
  <footer>
    <button class="primary" aria-label="Save {prayer.title}'s period">"Save"</button>
    <button
      type="button"
      aria-label="Cancel {prayer.title}'s period"
      on.click={
        form.reset()
        on.close()
      }
    >
      "Cancel"
    </button>
  </footer>
}

view DayOptions(figures: Figures) {
  <option value="">"Date"</option>
  for day in 0..figures.days.size {
    <option value="{day}">{calendar.short_day(figures.date_of(day))}</option>
  }
}
