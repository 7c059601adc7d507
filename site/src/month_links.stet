// Links to the months on either side of the one that's shown.
import icons { Icon }
import time { YearMonth }

pub view MonthLinks(section: Literal, earlier: YearMonth?, later: YearMonth?) {
  <nav class="row month-links" aria-label="Other months">
    if earlier is some(month) {
      <a class="button ghost" href="/{section}/{month}">
        <Icon name={icons.chevron_left}/>{time.month_names[month.month - 1]}
      </a>
    }
    if later is some(month) {
      <a class="button ghost" href="/{section}/{month}">
        {time.month_names[month.month - 1]}<Icon name={icons.chevron_right}/>
      </a>
    }
  </nav>
}
