// Links to the months on either side of the one that's shown.
import icons { Icon }
import time { YearMonth }
import ../../share/calendar

pub view MonthLinks(section: Literal, earlier: YearMonth?, later: YearMonth?) {
  <nav class="row month-links" aria-label="Other months">
    if earlier is some(month) {
      <a class="button ghost" href="/{section}/{month}">
        <Icon name={icons.chevron_left}/>{calendar.month_name(month)}
      </a>
    }
    if later is some(month) {
      <a class="button ghost" href="/{section}/{month}">
        {calendar.month_name(month)}<Icon name={icons.chevron_right}/>
      </a>
    }
  </nav>
}
