// One month, as the imam and staff work on it.
import time { YearMonth }
import ../../share/calendar
import ../../src/months
import ./findings { Findings }
import ./layout { Shell }
import ./month_links { MonthLinks }
import ./times_grid { TimesGrid }

view MonthScreen(month: YearMonth) at "/months/{month}" in Shell {
  live shown = await Server.months.one(month)

  <title>{calendar.month_title(month)}</title>
  <header>
    <hgroup>
      <h1>{calendar.month_title(month)}</h1>
      if @shown.changed is some(changed) {
        <p>"Last changed by {changed.name} on {changed.when}"</p>
      }
    </hgroup>
    <MonthLinks section="months" earlier={month.plus_months(-1)} later={month.plus_months(1)}/>
  </header>
  if @shown.has_ended {
    <p class="alert">"This month has ended, so it can't be changed."</p>
  }
  <Findings figures={@shown.figures}/>
  <TimesGrid figures={@shown.figures} may_edit={@shown.may_edit}/>
}
