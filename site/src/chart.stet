// Draws one prayer's month: when it begins each day, each day's window, and the runs of gatherings.
// Widths are percentages and heights are pixels, so the labels keep their size on a phone.
import ../../share/calendar
import ../../share/clock
import ../../share/figures { Figures, Period }
import ../../share/past { Past }
import ../../share/planner { Window }
import ../../share/prayers { Prayer }
import ../../share/runs { Run }

const height = 200.0

// One day that has a time.
data Column { key day: Int, begins: Int, window: Window, is_held: Bool, is_blocked: Bool }

// The times at the chart's bottom and top, and the minutes between its lines.
data Scale { low: Int, high: Int, step: Int, days: Int }

fn Scale.y(self, time: Int) -> F64 { height * F64(@high - time) / F64(@high - @low) }
fn Scale.x(self, day: Int, across: F64) -> F64 { 100.0 * (F64(day) + across) / F64(@days) }

fn columns_of(figures: Figures, past: Past, prayer: Prayer) -> List<Column> {
  List.filled_by(figures.days.size, day => day).filter_map(day => {
    (window, is_held) =
      (try past.window(figures, prayer, day), past.held_on(prayer, day) is not none)
    is_blocked = not is_held and not past.rest_of(window, day).has_choice()
    some(Column {
      day,
      begins: try figures.days[day].get(prayer.start),
      window,
      is_held,
      is_blocked,
    })
  })
}

fn scale_for(columns: [Column], days: Int) -> Scale {
  earliest = columns.map(column => column.begins).min() else 0
  latest = columns.map(column => max(column.window.earliest, column.window.latest)).max() else 0
  step = [15, 30, 60].first_where(minutes => latest - earliest <= minutes * 8) else 180
  Scale { low: (earliest - 1).floor_div(step) * step, high: (latest / step + 1) * step, step, days }
}

// What has been held is drawn even while the rest has no runs.
pub view Chart(figures: Figures, past: Past, prayer: Prayer, planned_runs: List<Run>) {
  live columns = columns_of(figures, past, prayer)
  live held = past.held_gatherings(prayer)
  live to_come = planned_runs.filter_map(run => run.from(@held.size))
  live scale = scale_for(@columns, figures.days.size)

  <div class="chart">
    <svg height={height} role="img" aria-label="{prayer.title}'s windows and gatherings">
      for period in figures.periods.get(prayer) key period.first_day {
        <Band
          period={period}
          scale={@scale}
          tip="{figures.dates_of(period)}: {period.rule.text()}"
        />
      }
      <Axes scale={@scale}/>
      for column in @columns {
        <DayBar column={column} scale={@scale} tip={describe(figures, column)}/>
      }
      for run in runs.of(@held) key run.first_day {
        <RunMark run={run} columns={@columns} scale={@scale} is_held={true}/>
      }
      for run in @to_come key run.first_day {
        <RunMark run={run} columns={@columns} scale={@scale} is_held={false}/>
      }
    </svg>
  </div>
}

view Band(period: Period, scale: Scale, tip: Text) {
  <rect
    class="period"
    data-tip={tip}
    x="{scale.x(period.first_day, 0.0)}%"
    width="{scale.x(period.last_day - period.first_day, 1.0)}%"
    y="0"
    height={height}
  />
}

view Axes(scale: Scale) {
  for time in scale.low..=scale.high by scale.step {
    <line class="rule" x1="0" x2="100%" y1={scale.y(time)} y2={scale.y(time)}/>
    <text class="time-label" x="-6" y={scale.y(time)}>{clock.text(time)}</text>
  }
  for day in 0..scale.days {
    <text class="date-label" class.minor={day % 5 != 0} x="{scale.x(day, 0.5)}%" y={height + 16.0}>
      "{day + 1}"
    </text>
  }
}

// A following gathering has no window to choose from, so its day has a bead at that minute.
view DayBar(column: Column, scale: Scale, tip: Text) {
  live window = column.window
  live top = scale.y(max(@window.earliest, @window.latest))

  <g data-tip={tip} class.held={column.is_held}>
    if @window.follows_by is none {
      <rect
        class="window"
        class.blocked={column.is_blocked}
        x="{scale.x(column.day, 0.12)}%"
        width="{scale.x(0, 0.76)}%"
        y={@top}
        height={max(scale.y(@window.earliest) - @top, 1.0)}
        rx="2"
      />
    } else {
      <circle
        class="bead"
        class.blocked={column.is_blocked}
        cx="{scale.x(column.day, 0.5)}%"
        cy={@top}
        r="4"
      />
    }
    <circle class="begins" cx="{scale.x(column.day, 0.5)}%" cy={scale.y(column.begins)} r="2"/>
  </g>
}

// A shared run is a line. Following days have their beads already, and only need a label.
view RunMark(run: Run, columns: List<Column>, scale: Scale, is_held: Bool) {
  match run.gathering {
    :shared(time) => <RunLine run={run} time={time} scale={scale} is_held={is_held}/>
    :following(minutes) => {
      middle = (run.first_day + run.last_day) / 2
      nearby = columns.filter(
        it => max(run.first_day, middle - 2) <= it.day <= min(run.last_day, middle + 3)
      )
      highest = nearby.map(it => it.window.earliest).max() else return
      <text
        class="run-label following"
        class.held={is_held}
        x="{(scale.x(run.first_day, 0.0) + scale.x(run.last_day, 1.0)) / 2.0}%"
        y={scale.y(highest) - 9.0}
      >
        "+{minutes} min"
      </text>
    }
  }
}

view RunLine(run: Run, time: Int, scale: Scale, is_held: Bool) {
  live y = scale.y(time)
  live left = scale.x(run.first_day, 0.12)
  live right = scale.x(run.last_day, 0.88)

  <line class="run" class.held={is_held} x1="{@left}%" x2="{@right}%" y1={@y} y2={@y}/>
  <text class="run-label" class.held={is_held} x="{(@left + @right) / 2.0}%" y={@y - 7.0}>
    {clock.text(time)}
  </text>
}

fn describe(figures: Figures, column: Column) -> Text {
  window = column.window
  allowed: Text = if window.follows_by is some(minutes) {
    verb = if column.is_held {
      "held"
    } else if column.is_blocked {
      "can't gather"
    } else {
      "gathers"
    }

    "{verb} {minutes.with_noun("minute", "minutes")} later, at {clock.text(window.earliest)}"
  } else if column.is_held {
    "held within {clock.text(window.earliest)}–{clock.text(window.latest)}"
  } else if window.earliest <= window.latest {
    "may gather {clock.text(window.earliest)}–{clock.text(window.latest)}"
  } else {
    "has no time to gather"
  }

  "{calendar.short_day(figures.date_of(column.day))}: begins {clock.text(column.begins)}, {allowed}"
}

pub view Legend(has_held: Bool) {
  <ul class="legend">
    <li><span class="key-run"></span>"Shared gathering"</li>
    <li><span class="key-bead"></span>"Following gathering"</li>
    if has_held { <li><span class="key-run held"></span>"Already held"</li> }
    <li><span class="key-window"></span>"Allowed window"</li>
    <li><span class="key-period"></span>"Period"</li>
    <li><span class="key-begins"></span>"Earliest time"</li>
  </ul>
}
