// Scenes in which staff type a month's times into the grid.
import test_tabs { BrowserTab, css }
import server/scenarios { wait }
import ../share/clock
import ../share/figures { Day }
import ../share/prayers { Mark, daily_marks }
import ../share/samples { at, march, march_fridays, sample, with_jumuah }
import ./main { play }
import ./months
import ./people
import ./scenes {
  figures_of, fill, invited, jumuah_address, meet_on, publish_march, set_jumuah, set_time,
  signed_in, staff_member, status_in, times_address, type_in,
}

with scenarios, test_tabs

const date_column: Mark? = none

// `row` counts from 1, so it's the date, or in Jumu'ah's grid the number of the Friday. Sunrise's
// column may not be there, so those after it are counted from the end.
fn cell(row: Int, column: Mark?) -> Text {
  position: Text = match column {
    none => "first-child"
    some(:fajr) => "nth-child(2)"
    some(:jumuah) => "last-child"
    some(mark) => "nth-last-child({6 - Int(mark)})"
  }

  css("[role=grid] tr[aria-rowindex='{row + 1}'] > :{position}")
}

fn press_keys(tab: BrowserTab, keys: Str) {
  for key in keys.words() { tab.press(key) }
}

// The sample month, as a spreadsheet would copy it.
fn six_columns() -> Text {
  sample().days
    .map(day => daily_marks.map(mark => clock.text(day.get(mark) else 0)).join("\t"))
    .join("\n")
}

test "times are typed down a column and across a row, with no am or pm" {
  play(() => {
    maryam = staff_member()
    tab = maryam.open_tab(times_address)
    tab.click(cell(1, :asr))
    press_keys(tab, "3 2 0 enter 3 . 2 1 tab 5 4 6 enter")
    expect tab.texts(css("tbody tr"))[..3] == ["Mon 1 15:20", "Tue 2 15:21 17:46", "Wed 3"]
    expect figures_of(maryam).days[1].maghrib == at(17, 46)
    expect tab.is_visible("Last changed by maryam on 1 March at 09:00")

    tab.click(cell(1, :asr))
    tab.press("delete")
    expect figures_of(maryam).days[0].asr is none
  })
}

test "a time that can't be right is explained, and isn't saved" {
  play(() => {
    maryam = staff_member()
    tab = maryam.open_tab(times_address)
    tab.click(cell(1, :fajr))
    press_keys(tab, "1 7 3 0 enter")
    expect tab.has_text(css("main"), "Enter a morning time, such as 5:12.")
    expect figures_of(maryam).days[0].fajr is none
  })
}

test "a whole month is pasted from a spreadsheet, and saved once if the reply is lost" {
  play(() => {
    maryam = staff_member()
    tab = maryam.open_tab(times_address)
    tab.click("Add sunrise, so that Fajr always gathers before it")
    tab.click(cell(1, :fajr))
    tab.set_network(:lost_reply(1))
    tab.paste(css("[role=grid]"), six_columns())
    wait(40s)
    expect figures_of(maryam) == sample()
    expect maryam.send(Server.months.one(march)).revision == 1
  })
}

test "five pasted columns go to the five prayers, and six aren't squeezed into them" {
  play(() => {
    maryam = staff_member()
    tab = maryam.open_tab(times_address)
    tab.click(cell(1, :fajr))
    tab.paste(css("[role=grid]"), "5:00\t6:45\t12:10\t3:20\t5:45\t7:10")
    expect figures_of(maryam).days[0] == Day {}
    tab.paste(css("[role=grid]"), "5:00\t12:10\t3:20\t5:45\t7:10")
    expect figures_of(maryam).days[0] == Day { ..sample().days[0], sunrise: none }
  })
}

const five_times = "5:00\t12:10\t3:20\t5:45\t7:10"

test "times that are pasted at a date, without that date, aren't saved" {
  play(() => {
    maryam = staff_member()
    tab = maryam.open_tab(times_address)
    tab.paste(css("[role=grid]"), each(six_columns(), "{five_times}", "2\t{five_times}"))
    expect maryam.send(Server.months.one(march)).revision == 0
    expect tab.has_text(css("body"), "To paste just the times, choose Fajr's first cell.")
    expect tab.has_text(css(".hint"), "Add sunrise before you paste six columns.")
  })
}

test "a paste is checked for someone who became staff while the grid was open" {
  play(() => {
    (yusuf, id) = invited("yusuf", :imam)
    tab = yusuf.open_tab(times_address)
    tab.paste(css("[role=grid]"), six_columns())
    expect not tab.has_text(css("body"), "choose Fajr's first cell")

    signed_in("admin").send(Server.people.set_role(id, :staff))
    wait(5s)
    tab.paste(css("[role=grid]"), six_columns())
    expect yusuf.send(Server.months.one(march)).revision == 0
    expect tab.has_text(css("body"), "Nothing was pasted")
  })
}

test "a row that begins with its own date can be pasted at that date" {
  play(() => {
    maryam = staff_member()
    tab = maryam.open_tab(times_address)
    tab.click(cell(1, date_column))
    tab.paste(css("[role=grid]"), "{each("1", "Mon 1")}\t{five_times}")
    expect figures_of(maryam).days[0] == Day { ..sample().days[0], sunrise: none }
    expect not tab.has_text(css("body"), "Nothing was pasted")
  })
}

test "a cell that's corrected while it's still being saved ends up corrected" {
  play(() => {
    maryam = staff_member()
    tab = maryam.open_tab(times_address)
    tab.click(cell(1, :fajr))
    tab.set_network(:late_request(5s))
    press_keys(tab, "5 1 0 enter up 5 0 1 enter")
    expect tab.texts(cell(1, :fajr)) == ["05:01"]
    wait(20s)
    expect figures_of(maryam).days[0].fajr == at(5, 1)
  })
}

test "someone whose cell a colleague has just filled is told, and shown the colleague's time" {
  play(() => {
    tab = staff_member().open_tab(times_address)
    admin = signed_in("admin")
    tab.click(cell(2, :fajr))
    tab.set_network(:late_request(5s))
    press_keys(tab, "5 1 0 enter")
    set_time(admin, 2, :fajr, at(4, 58))
    message = "Someone else has just set Fajr on 2 March to 04:58, so your change wasn't saved."
    wait(6s)
    expect tab.has_text(css("body"), message)
    expect tab.texts(cell(2, :fajr)) == ["04:58"]
  })
}

test "staff are told that typing over a held gathering changes nothing, and it's saved" {
  play(() => {
    publish_march()
    (maryam, _) = meet_on(2, at(12, 31))
    tab = maryam.open_tab(times_address)
    expect tab.has_text(css(".held-hint"), "changes nothing for visitors")
    expect tab.texts(css("[role=grid] .held"))
      == ["06:00", "12:10", "15:00", "17:10", "19:00", "06:00", "12:10"]

    tab.click(cell(1, :maghrib))
    press_keys(tab, "6 5 8 enter")
    tab.click(cell(1, :asr))
    tab.press("delete")
    expect figures_of(maryam).days[0].maghrib == at(18, 58)
    expect status_in(tab) == "Waiting for the imam"
    expect tab.count(css(".obstacles")) == 0 and tab.is_visible("No gathering would move.")
    expect tab.texts(css(".since-approval li"))
      == ["Only the times of gatherings that have been held, which stay as they were published."]
  })
}

test "the imam can read the times, but not type over them" {
  play(() => {
    fill(staff_member())
    tab = invited("yusuf", :imam).0.open_tab(times_address)
    tab.click(cell(1, :fajr))
    press_keys(tab, "4 3 0 delete")
    expect tab.texts(css("tbody tr"))[0] == "Mon 1 05:00 06:45 12:10 15:20 17:45 19:10"
  })
}

test "a likely slip is pointed out and marked, until it's mended" {
  play(() => {
    maryam = staff_member()
    fill(maryam)
    set_time(maryam, 9, :isha, at(19, 48))
    tab = maryam.open_tab(times_address)
    expect tab.texts(css(".doubts li"))
      == ["Isha on 9 March is 31 minutes later than the day before."]
    expect tab.texts(css(".doubtful")) == ["19:48"]
    tab.click(cell(9, :isha))
    press_keys(tab, "7 1 8 enter")
    expect tab.count(css(".doubts, .doubtful")) == 0
  })
}

test "a click in a grid that's partly out of sight changes the day that was clicked" {
  play(() => {
    maryam = staff_member()
    tab = maryam.open_tab(times_address)
    tab.resize(1280, 550)
    tab.click(cell(3, :isha))
    press_keys(tab, "7 1 2 enter")
    expect figures_of(maryam).days.find_where(day => day.isha is not none) == 2
  })
}

test "a colleague's time that arrives while the cell is being typed in isn't overwritten" {
  play(() => {
    tab = staff_member().open_tab(times_address)
    admin = signed_in("admin")
    tab.click(cell(2, :fajr))
    press_keys(tab, "5 1")
    set_time(admin, 2, :fajr, at(4, 58))
    wait(5s)
    press_keys(tab, "0 enter")
    wait(5s)
    expect tab.has_text(css("body"), "Someone else has just set Fajr on 2 March to 04:58")
    expect figures_of(admin).days[1].fajr == at(4, 58)
  })
}

test "a cell that a colleague clears while it's being typed in stays empty" {
  play(() => {
    (maryam, admin) = (staff_member(), signed_in("admin"))
    fill(maryam)
    tab = maryam.open_tab(times_address)
    tab.click(cell(2, :fajr))
    press_keys(tab, "5 : 1 0")
    set_time(admin, 2, :fajr, none)
    wait(5s)
    tab.press("enter")
    message = "Someone else has just cleared Fajr on 2 March, so your change wasn't saved."
    expect tab.has_text(css("body"), message)
    expect tab.texts(cell(2, :fajr)) == [""] and figures_of(maryam).days[1].fajr is none
  })
}

test "sunrises that are cleared and typed again don't go over Dhuhr" {
  play(() => {
    maryam = staff_member()
    set_time(maryam, 1, :sunrise, at(6, 40))
    set_time(maryam, 1, :dhuhr, at(12, 10))
    tab = maryam.open_tab(times_address)
    tab.click(cell(1, :sunrise))
    press_keys(tab, "delete 6 4 5 enter")
    expect figures_of(maryam).days[0] == Day { sunrise: at(6, 45), dhuhr: at(12, 10) }
  })
}

// What can change the grid's columns between choosing a cell and finishing with it.
type Interruption = cell_cleared | sunrise_cleared | sunrise_added

test "whatever happens meanwhile, a time goes into the cell that was chosen, and no other" {
  set_time_limit(3m)
  play(() => {
    (mark, interruption) = (each(daily_marks), each(Interruption.all))
    if mark is :sunrise and interruption is :sunrise_added { return }
    (maryam, colleague) = (staff_member(), signed_in("admin"))
    var month = sample()
    for edit day in month.days { day.sunrise = none }
    if interruption is not :sunrise_added { month.days[0].sunrise = at(6, 45) }
    type_in(maryam, month)

    tab = maryam.open_tab(times_address)
    tab.click(cell(1, mark))
    match interruption {
      :cell_cleared => tab.press("delete")
      :sunrise_cleared => set_time(colleague, 1, :sunrise, none)
      :sunrise_added => set_time(colleague, 1, :sunrise, at(6, 45))
    }

    wait(3s)
    var expected = figures_of(maryam)
    expected.days[0].set(mark, clock.read(mark, "1001"))
    press_keys(tab, "1 0 0 1 enter")
    expect figures_of(maryam) == expected
  })
}

test "each Friday's Jumu'ah is typed as Dhuhr's times are, and can be cleared" {
  play(() => {
    maryam = staff_member()
    fill(maryam)
    tab = maryam.open_tab(times_address)
    tab.click("Jumu'ah")
    tab.click(cell(1, :jumuah))
    press_keys(tab, "1 : 2 0 enter 1 2 0 enter 1 . 2 0 enter 1 3 2 0 enter")
    expect figures_of(maryam) == with_jumuah(march_fridays, at(13, 20))

    tab.click(cell(3, :jumuah))
    tab.press("delete")
    expect tab.texts(css("tbody tr")) == ["Fri 5 13:20", "Fri 12 13:20", "Fri 19", "Fri 26 13:20"]
    press_keys(tab, "2 3 0 0 enter")
    expect tab.has_text(css("main"), "Enter a time near midday, such as 1:20 or 13:20.")
    expect figures_of(maryam) == with_jumuah([5, 12, 26], at(13, 20))
  })
}

test "a Jumu'ah time shows while it's being saved, and doesn't go over a colleague's" {
  play(() => {
    tab = staff_member().open_tab(jumuah_address)
    admin = signed_in("admin")
    tab.click(cell(2, :jumuah))
    tab.set_network(:late_request(5s))
    press_keys(tab, "1 2 0 enter")
    expect tab.texts(cell(2, :jumuah)) == ["13:20"]
    set_jumuah(admin, [12], at(13, 30))
    wait(6s)
    expect tab.has_text(css("body"), "Someone else has just set Jumu'ah on 12 March to 13:30")
    expect tab.texts(cell(2, :jumuah)) == ["13:30"]
  })
}

test "staff are told which Fridays have been held, and the imam can't type Jumu'ah's times" {
  play(() => {
    publish_march()
    (maryam, imam) = meet_on(12, at(12, 31))
    expect maryam.open_tab(jumuah_address)
      .has_text(css(".held-hint"), "The Fridays up to 12 March have been held.")

    tab = imam.open_tab(jumuah_address)
    tab.click(cell(3, :jumuah))
    press_keys(tab, "1 2 0 enter")
    expect tab.texts(css("tbody tr")) == ["Fri 5", "Fri 12", "Fri 19", "Fri 26"]
  })
}

test "Jumu'ah's times can be pasted at a date only if each row begins with its own" {
  play(() => {
    maryam = staff_member()
    fill(maryam)
    tab = maryam.open_tab(jumuah_address)
    tab.click(cell(1, date_column))
    for refused in ["1:20\n1:20\n1:20\n1:20", "05\t1:20"] {
      tab.paste(css("[role=grid]"), refused)
      expect figures_of(maryam) == sample()
      expect tab.has_text(css("body"), "To paste just the times, choose Jumu'ah's first cell.")
    }

    tab.paste(css("[role=grid]"), "5\t1:20\nFri 12\t1:30")
    var expected = with_jumuah([5], at(13, 20))
    expected.days[11].jumuah = at(13, 30)
    expect figures_of(maryam) == expected
  })
}

// What a pasted row can have before its times. Only the first two are its own date.
type Start = shown_date | number | next_number | next_date | wrong_weekday | blank | nothing

test "in either grid, a paste at a date goes to its own days and columns, or nowhere" {
  set_time_limit(3m)
  play(() => {
    maryam = staff_member()
    marks: List<Mark> =
      each(daily_marks, daily_marks.filter(mark => mark is not :sunrise), [:jumuah])
    is_jumuah = marks.has(:jumuah)
    if marks.has(:sunrise) { set_time(maryam, 31, :sunrise, at(5, 45)) }
    tab = maryam.open_tab(if is_jumuah { jumuah_address } else { times_address })
    dates = if is_jumuah { march_fridays } else { [1, 2, 3, 4] }

    // The block is chosen from its right, so the cursor has been in a time's cell too.
    is_block = each(false, true)
    var minute = 0
    for (top, odd_row) in [(0, 0), (0, 2), (1, 1)] {
      for start in Start.all {
        minute += 1
        before = figures_of(maryam)
        var pasted = copy before, lines = List<Text>()
        for i, date in dates[top..top + 3] {
          times = marks.map(mark => at(mark.first_hour + 3, minute + i))
          for j, mark in marks { pasted.days[date - 1].set(mark, times[j]) }
          first_cell = text_for(if i == odd_row { start } else { :number }, date)
          lines.push(first_cell + times.map(clock.text).join("\t"))
        }

        tab.click(cell(top + 1, date_column))
        if is_block { press_keys(tab, "right shift+left") }
        tab.paste(css("[role=grid]"), lines.join("\r\n") + "\r\n")
        expect figures_of(maryam) == if start is :shown_date | :number { pasted } else { before }
      }
    }
  })
}

fn text_for(start: Start, date: Int) -> Text {
  weekdays = ["Sun", "Mon", "Tue", "Wed", "Thu", "Fri", "Sat"]
  (weekday, next_weekday) = (weekdays[date % 7], weekdays[(date + 1) % 7])
  match start {
    :shown_date => "{weekday} {date}\t"
    :number => "{date}\t"
    :next_number => "{date + 1}\t"
    :next_date => "{next_weekday} {date + 1}\t"
    :wrong_weekday => "{next_weekday} {date}\t"
    :blank => "\t"
    :nothing => ""
  }
}
