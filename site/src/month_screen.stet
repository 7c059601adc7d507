// One month, as the imam and staff work on it.
import drafts
import time { YearMonth }
import widgets/tabs
import ../../share/calendar
import ../../share/obstacles
import ../../share/prayers { Prayer }
import ../../src/months { Month }
import ./chart { Legend }
import ./findings { Findings }
import ./layout { Shell }
import ./month_links { MonthLinks }
import ./prayer_card { PrayerCard }
import ./preview { Preview }
import ./standing { SinceApproval, Standing }
import ./times_grid { JumuahGrid, TimesGrid }

table Tab | title: Str {
  times   | "Earliest times"
  jumuah  | "Jumu'ah"
  runs    | "Delays and runs"
  preview | "Timetable and notice"
}

view MonthScreen(month: YearMonth, edit tab: Tab? = none) at "/months/{month}" in Shell {
  live shown = await Server.months.one(month)

  // This is a var, so that the grid doesn't go away as its last time is typed.
  var first_tab: Tab = if obstacles.missing_times(@shown.in_force) > 0 { :times } else { :runs }
  live selected = @tab else @first_tab

  <title>{calendar.month_title(month)}</title>
  <header>
    <hgroup>
      <h1>{calendar.month_title(month)}</h1>
      if @shown.changed is some(changed) {
        <p>"Last changed by {changed.name} on {changed.when}"</p>
      } else {
        <p>"Nobody has begun this month."</p>
      }
    </hgroup>
    <MonthLinks section="months" earlier={month.plus_months(-1)} later={month.plus_months(1)}/>
  </header>
  <div class="workspace">
    <aside class="stack">
      <Standing month={@shown}/>
      <Findings month={@shown}/>
      <SinceApproval month={@shown}/>
      <drafts.UnsavedDrafts/>
      if not @shown.figures.notice.is_blank() {
        <div class="card stack">
          <strong>"Notice for visitors"</strong>
          <p class="notice" dir="auto">{@shown.figures.notice}</p>
        </div>
      }
    </aside>
    <div>
      <tabs.Tabs
        id="month"
        aria-label="Parts of the month"
        items={Tab.all}
        selected={@selected}
        on.select={@tab = value}
      >
        view label(item) { {item.title} }
      </tabs.Tabs>
      <tabs.Panel id="month" class="stack">
        match @selected {
          :times => <TimesGrid
            figures={@shown.figures}
            past={@shown.past}
            offsets={@shown.offsets}
            may_edit={@shown.may_edit}
          />
          :jumuah => <JumuahGrid
            figures={@shown.figures}
            past={@shown.past}
            may_edit={@shown.may_edit}
          />
          :runs => <PrayerCards month={@shown}/>
          :preview => <Preview month={@shown}/>
        }
      </tabs.Panel>
    </div>
  </div>
}

view PrayerCards(month: Month) {
  <Legend has_held={month.past.has_any()}/>
  for prayer in Prayer.all {
    <PrayerCard
      figures={month.in_force}
      past={month.past}
      prayer={prayer}
      precedent={month.precedents.get(prayer)}
      may_edit={month.may_edit}
    />
  }
}
