// A month's timetable, a day to a row, as it's pinned up in the mosque.
import fields
import time { Date }
import extra/data_table { Query }
import ../../share/calendar
import ../../share/clock
import ../../share/gathering { Gathering }
import ../../share/prayers { ByPrayer, Prayer, daily_marks }
import ../../share/runs { Run }
import ../../share/timetable { Timetable }

data Row { day: Int, date: Text }

Row is fields.Fields

// `last_told` has the gatherings that came before the month, so that a change on the 1st is marked.
pub view MonthTable(timetable: Timetable, last_told: ByPrayer<Gathering?>, today: Date?) {
  live figures = timetable.figures
  live rows = List.filled_by(@figures.days.size, day => Row {
    day,
    date: calendar.short_day(@figures.date_of(day)),
  })

  live marks = daily_marks.filter(mark => @figures.days.any(day => day.get(mark) is not none))
  live columns = [data_table.column("date", "Date", sortable: false)]
    + @marks.map(mark => data_table.column(mark.name, mark.title, has_data: false))
  live table = data_table.table(@rows, row => "{row.day}", @columns, Query { page_size: 31 })

  <p class="muted hint table-key">
    "Gatherings are in bold, after the time that each prayer begins. A "
    <mark>"marked"</mark>
    " time is a change from the day before."
    if @figures.days.any(day => day.jumuah is not none) {
      " Jumu'ah is never marked, and Dhuhr after it is compared with Thursday's."
    }
  </p>
  <Following timetable={timetable}/>
  <data_table.Table table={@table} label="Timetable" cards={false} class="month-table">
    view cell(row, field) {
      date = @figures.date_of(row.day)
      if Prayer.from_name(field) is some(prayer) {
        <PrayerCell
          timetable={timetable}
          prayer={prayer}
          day={row.day}
          last_told={last_told.get(prayer)}
        />
      } else if field == "sunrise" {
        <span class="muted">{@figures.days[row.day].sunrise.map(clock.text) else ""}</span>
      } else {
        <span
          class="date"
          class.friday={calendar.is_friday(date)}
          aria-current={if date == today { "date" }}
        >
          {row.date}
        </span>
      }
    }
  </data_table.Table>
}

// This goes by the gatherings and not the rules, since held ones may have had another.
view Following(timetable: Timetable) {
  live lines = Prayer.all.filter_map(prayer => following_text(timetable, prayer))

  if not @lines.is_empty() {
    <p class="hint following-key">
      for line in @lines { <span>"{line} "</span> }
      <span class="muted">"Those times drift from day to day, which isn't a change."</span>
    </p>
  }
}

fn following_text(timetable: Timetable, prayer: Prayer) -> Text? {
  parts = runs.of(timetable.gatherings.get(prayer))
    .filter(run => run.gathering is :following(_))
    .filter_map(run => run_text(timetable, prayer, run))
  if parts.is_empty() { none } else { "{prayer.title} gathers {parts.join(", and ")}." }
}

// Nobody is told of Dhuhr's gathering on a day that has Jumu'ah.
fn run_text(timetable: Timetable, prayer: Prayer, run: Run) -> Text? {
  days = List.filled_by(run.last_day + 1 - run.first_day, i => run.first_day + i)
  jumuahs = days.count(day => timetable.call_on(prayer, day)?.is_jumuah == true)
  if jumuahs == days.size { return none }

  month = calendar.month_name(timetable.figures.month)
  but = if jumuahs > 0 { ", except where Jumu'ah takes its place" } else { "" }
  "{run.gathering.text()} on {run.dates()} {month}{but}"
}

view PrayerCell(timetable: Timetable, prayer: Prayer, day: Int, last_told: Gathering?) {
  live begins = timetable.figures.days[day].get(prayer.start)
  live call = timetable.call_on(prayer, day)
  live time = @call.map(it => clock.text(it.time)) else ""

  <span class="times">
    <span class="muted">"{@begins.map(clock.text) else ""} "</span>
    if timetable.is_marked(prayer, day, last_told) {
      <mark><strong>{@time}</strong></mark>
    } else {
      <strong>{@time}</strong>
    }
    if @call?.is_jumuah == true {
      <span class="jumuah">" Jumu'ah"</span>
    }
  </span>
}
