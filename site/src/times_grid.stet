// The month's earliest times and Jumu'ah's, in grids that are typed in or pasted into as a
// spreadsheet is.
import browser
import fields
import extra/data_table
import extra/data_table/clipboard_text
import extra/data_table/grid
import widgets/toasts
import ../../share/calendar
import ../../share/clock
import ../../share/doubts { Doubt }
import ../../share/figures { Figures }
import ../../share/past { Past }
import ../../share/prayers { Mark, daily_marks }
import ../../src/worksheets { TimeEdit }

fn suits(mark: Mark, typed: Str) -> Bool { typed.is_blank() or clock.read(mark, typed) is not none }

type FajrText = Text where suits(:fajr, it), "Enter a morning time, such as 5:12."
type SunriseText = Text where suits(:sunrise, it), "Enter a morning time, such as 6:45."
type DhuhrText = Text where suits(:dhuhr, it), "Enter a time near midday, such as 12:10."
type AsrText = Text where suits(:asr, it), "Enter an afternoon time, such as 3:20 or 15:20."
type MaghribText = Text where suits(:maghrib, it), "Enter an evening time, such as 5:45 or 17:45."
type IshaText = Text where suits(:isha, it), "Enter a time at night, such as 7:10 or 19:10."
type JumuahText = Text where suits(:jumuah, it), "Enter a time near midday, such as 1:20 or 13:20."

// The grid finds a field by its name, which for each time is its Mark's.
data Row {
  day: Int,
  date: Text,
  fajr: FajrText,
  sunrise: SunriseText,
  dhuhr: DhuhrText,
  asr: AsrText,
  maghrib: MaghribText,
  isha: IshaText,
  jumuah: JumuahText,
}

Row is fields.Fields

table Row.text(self, mark: Mark) -> Text {
  _ | :fajr    => @fajr
  _ | :sunrise => @sunrise
  _ | :dhuhr   => @dhuhr
  _ | :asr     => @asr
  _ | :maghrib => @maghrib
  _ | :isha    => @isha
  _ | :jumuah  => @jumuah
}

const held_tip: Text = "This gathering has been held, so visitors see it as it was published."

pub view TimesGrid(figures: Figures, past: Past, offsets: List<Int>, may_edit: Bool) {
  live typed = as_typed(figures)

  // Without this choice, five pasted columns would put Dhuhr under Sunrise.
  var wants_sunrise = false
  live has_sunrise = @typed.days.any(day => day.sunrise is not none)
  live marks = daily_marks.filter(mark => mark is not :sunrise or @has_sunrise or @wants_sunrise)

  // The column stays when its last time is cleared, or the cursor would slip into Dhuhr's.
  task keep_sunrise {
    run while @has_sunrise

    @wants_sunrise = true
  }

  if may_edit {
    <p class="muted hint">
      "Choose a cell and type 512 or 5:12, with no am or pm, or double-tap it on a phone. To paste a month from a spreadsheet, choose Fajr's first cell. Add sunrise before you paste six columns. Each time is saved as you go."
    </p>
    if past.has_any() {
      <p class="muted hint held-hint">
        "Times in italics belong to gatherings that have been held. You can type or paste over them, but that changes nothing for visitors, moves no gathering and won't hold up an approval."
      </p>
    }
    <label>
      <input
        type="checkbox"
        role="switch"
        checked={@marks.has(:sunrise)}
        disabled={@has_sunrise}
        on.change={@wants_sunrise = checked}
      />
      "Add sunrise, so that Fajr always gathers before it"
    </label>
  }
  <Cells
    label="Earliest times"
    typed={@typed}
    rows={rows_of(@typed)}
    marks={@marks}
    doubts={doubts.about(@typed, offsets)}
    past={past}
    may_edit={may_edit}
  />
}

// As a column among the earliest times, Jumu'ah would take the last of six that were pasted by
// mistake.
pub view JumuahGrid(figures: Figures, past: Past, may_edit: Bool) {
  live typed = as_typed(figures)
  live fridays = rows_of(@typed).filter(row => figures.is_friday(row.day))
  live last_held = @fridays.last_where(row => past.fixes(:jumuah, row.day))

  <p class="muted hint">
    "On a Friday that has a time here, Jumu'ah gathers then in Dhuhr's place. Any other has Dhuhr."
    if may_edit {
      " Choose a cell and type 120 or 1:20, or double-tap it on a phone. Empty it to clear the time. Each is saved as you go."
    }
  </p>
  if @last_held is some(row) {
    <p class="muted hint held-hint">
      "The Fridays up to {calendar.day_and_month(figures.date_of(row.day))} have been held. "
      if may_edit {
        "You can type over their times, but that changes nothing for visitors."
      } else {
        "Whatever is typed for them here, visitors see them as they were published."
      }
    </p>
  }
  <div class="jumuah-grid">
    <Cells
      label="Jumu'ah times"
      typed={@typed}
      rows={@fridays}
      marks={[:jumuah]}
      doubts={[]}
      past={past}
      may_edit={may_edit}
    />
  </div>
}

view Cells(
  label: Str,
  typed: Figures,
  rows: List<Row>,
  marks: List<Mark>,
  doubts: List<Doubt>,
  past: Past,
  may_edit: Bool,
) {
  live columns = [column("date", "Date")] + marks.map(mark => column(mark.name, mark.title))
  live table = data_table.table(rows, row => "{row.day}", @columns, is_paged: false)
  live cursor = grid.cursor(
    @table,
    can_edit: (_, field) => may_edit and field != "date",
    on.edit: Server.worksheets.set_times(typed.month, value.flat_map(edits_in)),
  )

  // The grid drops whatever is pasted over the dates, and saves the rest.
  fn check_paste(paste: ClipboardEvent) {
    block = @cursor.block else return
    if not may_edit or block.left > 0 { return }
    pasted = clipboard_text.read(paste.clipboard_data?.get_data("text/plain") else "")
    if begin_with_dates(pasted, rows[block.top..]) { return }

    paste.stop_propagation()
    toasts.show(
      "Nothing was pasted, since not every row begins with its own date. To paste just the times, choose {marks[0].title}'s first cell.",
      kind: :error,
      duration: 15s,
    )
  }

  // Only a listener that captures hears a paste before the grid does.
  <grid.Grid
    table={@table}
    cursor={@cursor}
    label={label}
    class="times-grid pin-first"
    on.mount={element.on_paste(paste => check_paste(paste), capture: true)}
  >
    view cell(row, field) {
      doubt = doubts.first_where(it => it.day == row.day and it.mark.name == field)
      is_held = Mark.from_name(field) is some(mark) and past.fixes(mark, row.day)
      <span
        class.doubtful={doubt is not none}
        class.held={is_held}
        data-tip={if is_held { some(held_tip) } else { doubt?.reason }}
      >
        {@table.cell_text(row, field)}
      </span>
    }
  </grid.Grid>
}

// Each date has to be as the grid shows it, or its number alone.
fn begin_with_dates(pasted: [List<Text>], rows: [Row]) -> Bool {
  for i, cells in pasted {
    row = rows.get(i) else return false
    date = (cells.first() else return false).trim()
    if date != row.date and date != "{row.day + 1}" { return false }
  }

  true
}

fn column(field: Str, label: Str) -> data_table.Column {
  data_table.column(field, label, sortable: false, width: 84)
}

// What's typed shows at once, and goes back if the server refuses it.
fn as_typed(take figures: Figures) -> Figures {
  unsaved = Server.worksheets.set_times.pending
    .filter(call => call.args.month == figures.month)
    .flat_map(call => call.args.edits)
  for change in unsaved { figures.days[change.day].set(change.mark, change.now) }
  figures
}

fn rows_of(figures: Figures) -> List<Row> {
  List.filled_by(figures.days.size, day => {
    times = figures.days[day]
    Row {
      day,
      date: calendar.short_day(figures.date_of(day)),
      fajr: text_of(times.fajr),
      sunrise: text_of(times.sunrise),
      dhuhr: text_of(times.dhuhr),
      asr: text_of(times.asr),
      maghrib: text_of(times.maghrib),
      isha: text_of(times.isha),
      jumuah: text_of(times.jumuah),
    }
  })
}

fn text_of(time: Int?) -> Text { time.map(clock.text) else "" }

fn edits_in(change: grid.Edit<Row>) -> List<TimeEdit> {
  Mark.all.filter(mark => change.fields.has(mark.name)).map(mark => TimeEdit {
    day: change.before.day,
    mark,
    was: clock.read(mark, change.before.text(mark)),
    now: clock.read(mark, change.after.text(mark)),
  })
}
