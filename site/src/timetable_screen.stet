// An approved month, for visitors to read or print.
import icons { Icon }
import time { YearMonth }
import ../../share/calendar
import ../../src/visitors { PublicMonth }
import ./layout { Shell }
import ./month_links { MonthLinks }
import ./month_table { MonthTable }

view CurrentTimetable() at "/timetable" in Shell {
  live shown = await Server.visitors.month(none)

  <Sheet shown={@shown}/>
}

view ChosenTimetable(month: YearMonth) at "/timetable/{month}" in Shell {
  live shown = await Server.visitors.month(month)

  <Sheet shown={@shown}/>
}

view Sheet(shown: PublicMonth) {
  live title = calendar.month_title(shown.month)

  <title>"Prayer times for {@title}"</title>
  <header>
    <h1>{@title}</h1>
    <MonthLinks section="timetable" earlier={shown.earlier} later={shown.later}/>
    if shown.timetable is not none {
      <button class="screen-only wide-only" on.click={Window.print()}>
        <Icon name={icons.printer}/>"Print"
      </button>
    }
  </header>
  if shown.timetable is some(timetable) {
    if not timetable.figures.notice.is_blank() {
      <p class="alert primary notice" dir="auto">{timetable.figures.notice}</p>
    }
    <MonthTable timetable={timetable} last_told={shown.last_told} today={shown.today}/>
  } else {
    <p class="empty">"The timetable for {@title} hasn't been published."</p>
  }
}
