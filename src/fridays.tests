// Scenes in which Fridays have Jumu'ah. samples.tests has the figures.
import test_tabs { BrowserTab, css, open_tab }
import time { YearMonth }
import server/scenarios { TestClient, kill, start }
import ../share/clock
import ../share/samples { april, at, delays, drifted_april, march, march_fridays, period }
import ./approval
import ./main { play }
import ./months
import ./scenes {
  approve_as_it_is, change_rule, charted_runs, fill, following_key, jumuah_address, march_address,
  march_ready, marked_days, meet_on, open_month, preview_address, put_period, set_jumuah, status_in,
  timetable_address, today_at, type_in, visitors_march, wait_until,
}

with scenarios, test_tabs

// Publishes March with Jumu'ah at 13:20 on every Friday.
fn publish_fridays() -> (TestClient, TestClient) {
  (maryam, imam) = march_ready()
  set_jumuah(maryam, march_fridays, at(13, 20))
  approve_as_it_is(imam)
  (maryam, imam)
}

const midday_card = ".slots li:nth-child(2) :is(h2, .gathering, .begins, .follows, .outlook span)"

fn published_jumuahs() -> List<Text> {
  days = visitors_march().figures.days
  march_fridays.map(date => days[date - 1].jumuah.map(clock.text) else "none")
}

test "on Friday, Jumu'ah is in Dhuhr's place and is next in its turn, and nothing is new" {
  play(() => {
    _ = publish_fridays()
    expect today_at(5, at(9, 0), ".upcoming, .slots [aria-current] h2")
      == ["Next gathering Jumu'ah 13:20 in 4 h 20 min", "Jumu'ah"]
    expect today_at(5, at(9, 1), midday_card) == ["Jumu'ah", "Gathering 13:20", "Begins 12:10"]
    expect today_at(5, at(12, 45), ".upcoming") == ["Next gathering Jumu'ah 13:20 in 35 min"]
    expect today_at(5, at(13, 21), ".upcoming, .badge, .next-change") == [
      "Next gathering Asr 16:00 in 2 h 39 min",
      "Next change: Sunday 14 March, in 9 days Maghrib moves from 18:00 to 18:15",
    ]
    expect today_at(6, at(9, 0), midday_card) == ["Dhuhr", "Gathering 12:30", "Begins 12:10"]
  })
}

test "a change that's planned for a Friday with Jumu'ah is announced for Saturday" {
  play(() => {
    (maryam, imam) = march_ready()
    set_jumuah(maryam, march_fridays, at(13, 20))
    put_period(maryam, :dhuhr, period(12, 31, delays(65, 90)))
    tab = maryam.open_tab(march_address)
    expect charted_runs(tab, :dhuhr) == ["1–11 12:30", "12–31 13:15"]
    expect tab.is_visible("5 changes in the month, the fewest that these delays allow.")
    tab.close()
    approve_as_it_is(imam)

    expect marked_days(:dhuhr) == ["Sat 13"]
    moves = "Dhuhr moves from 12:30 to 13:15"
    expect today_at(10, at(9, 0), ".next-change")
      == ["Next change: Saturday 13 March, in 3 days {moves}"]
    expect today_at(12, at(9, 0), ".next-change")
      == ["Next change: Saturday 13 March, tomorrow {moves}"]
    expect today_at(12, at(9, 1), midday_card)
      == ["Jumu'ah", "Gathering 13:20", "Begins 12:10", "Dhuhr: 13:15 from 13 March"]
    expect today_at(13, at(9, 0), midday_card)
      == ["Dhuhr", "Gathering 13:15", "Begins 12:10", "New today, was 12:30"]
  })
}

// March has Jumu'ah at 13:20 on the 5th and 12th, none on the 19th, and 13:45 on the 26th.
fn publish_three_fridays() {
  (maryam, imam) = march_ready()
  set_jumuah(maryam, [5, 12], at(13, 20))
  set_jumuah(maryam, [26], at(13, 45))
  approve_as_it_is(imam)
}

const dhuhr_column = "tbody tr > :nth-last-child(4)"

test "the timetable gives Jumu'ah in Dhuhr's column, and never marks it" {
  play(() => {
    publish_three_fridays()
    column = open_tab(timetable_address).texts(css(dhuhr_column))
    expect column == List<Text>.filled_by(31, day => match day + 1 {
      5 | 12 => "12:10 13:20 Jumu'ah"
      26 => "12:10 13:45 Jumu'ah"
      else => "12:10 12:30"
    })

    expect marked_days(:dhuhr).is_empty() and visitors_march().change_count() == 4
  })
}

test "when a month ends with Jumu'ah, the next is planned from Friday's Dhuhr but marked from Thursday's" {
  play(() => {
    (maryam, imam) = march_ready()
    may = YearMonth { year: 2027, month: 5 }
    set_jumuah(maryam, [26], at(13, 45))
    for month in [april, may] { fill(maryam, month) }
    put_period(maryam, :dhuhr, period(1, 29, delays(20, 20)), april)
    put_period(maryam, :dhuhr, period(30, 30, delays(50, 50)), april)
    for month in [april, may] { approve_as_it_is(imam, month) }
    for tab in [open_tab("/timetable/2027-05"), maryam.open_tab("/months/2027-05?tab=preview")] {
      expect tab.texts(css("{dhuhr_column} mark")) == ["13:00"]
      expect tab.texts(css(dhuhr_column))[0] == "12:10 13:00"
    }
  })
}

test "the timetable doesn't say that Dhuhr follows its start on a day that has Jumu'ah" {
  play(() => {
    (maryam, imam) = march_ready()
    set_jumuah(maryam, [5, 12], at(13, 20))
    for (first, last) in [(5, 5), (10, 14), (18, 20)] {
      put_period(maryam, :dhuhr, period(first, last, :follows(25)))
    }

    change_rule(maryam, :maghrib, :follows(5))
    approve_as_it_is(imam)
    expect following_key() == [
      "Dhuhr gathers 25 minutes after it begins on 10–14 March, except where Jumu'ah takes its place, and 25 minutes after it begins on 18–20 March.",
      "Maghrib gathers 5 minutes after it begins on 1–31 March.",
    ]
    expect marked_days(:dhuhr) == ["Wed 10", "Mon 15", "Thu 18", "Sun 21"]
    expect today_at(12, at(9, 0), midday_card)
      == ["Jumu'ah", "Gathering 13:20", "Begins 12:10", "Dhuhr: Fixed at 12:30 from 15 March"]
  })
}

test "on the other six days, today's page gives the coming Friday's Jumu'ah, if it has one" {
  play(() => {
    publish_three_fridays()
    coming =
      [6, 11, 12, 13, 19, 20].map(date => today_at(date, at(9, 0), ".coming-jumuah").join(""))
    (twelfth, last) = ("Jumu'ah Friday 12 March at 13:20", "Jumu'ah Friday 26 March at 13:45")
    expect coming == [twelfth, twelfth, "", "", "", last]
  })
}

test "next month's first Jumu'ah is given once that month is approved, even if this one isn't" {
  play(() => {
    (maryam, imam) = march_ready()
    set_jumuah(maryam, [26], at(13, 45))
    if each(true, false) { approve_as_it_is(imam) }
    type_in(maryam, drifted_april())

    expect today_at(29, at(9, 0), ".coming-jumuah").is_empty()
    approve_as_it_is(meet_on(29, at(9, 1)).1, april)
    expect today_at(29, at(9, 2), ".coming-jumuah") == ["Jumu'ah Friday 2 April at 13:45"]
  })
}

test "times that staff change are listed, and visitors see them only once they're approved" {
  play(() => {
    (maryam, imam) = publish_fridays()
    set_jumuah(maryam, [12], at(13, 30))
    set_jumuah(maryam, [19], none)
    tab = imam.open_tab(march_address)
    expect tab.texts(css(".since-approval li")) == [
      "Jumu'ah on 12 March: 13:20 → 13:30",
      "Jumu'ah on 19 March: 13:20 → blank",
      "Friday 12 March: Jumu'ah at 13:20 → Jumu'ah at 13:30",
      "Friday 19 March: Jumu'ah at 13:20 → Dhuhr at 12:30",
    ]
    tab.close()
    expect published_jumuahs() == ["13:20", "13:20", "13:20", "13:20"]

    approve_as_it_is(imam)
    if each(false, true) {
      kill()
      start([])
    }

    expect today_at(12, at(9, 0), midday_card) == ["Jumu'ah", "Gathering 13:30", "Begins 12:10"]
    expect today_at(19, at(9, 0), midday_card) == ["Dhuhr", "Gathering 12:30", "Begins 12:10"]
  })
}

test "a Jumu'ah before Dhuhr begins keeps the month from the imam, until it's mended" {
  play(() => {
    (maryam, imam) = march_ready()
    set_jumuah(maryam, [12], at(12, 9))
    tab = imam.open_tab(preview_address)
    expect status_in(tab) == "In progress"
    expect tab.texts(css(".obstacles li")) == [
      "On 12 March, Jumu'ah would gather at 12:09, before Dhuhr begins at 12:10. Check both times.",
    ]
    expect tab.is_visible("The timetable will be here once Jumu'ah's times have been mended.")

    set_jumuah(maryam, [12], at(12, 10))
    approve_as_it_is(imam)
  })
}

test "Jumu'ah can be put off after Dhuhr's hidden time, and stays as it was once it's held" {
  play(() => {
    _ = publish_fridays()
    (maryam, imam) = meet_on(12, at(12, 45))
    set_jumuah(maryam, march_fridays, at(13, 30))
    approve_as_it_is(imam)
    expect published_jumuahs() == ["13:20", "13:30", "13:30", "13:30"]

    wait_until(12, at(13, 31))
    set_jumuah(maryam, march_fridays, none)
    approve_as_it_is(imam)
    kill()
    start([])
    expect published_jumuahs() == ["13:20", "13:30", "none", "none"]
    expect imam.send(Server.months.one(march)).status is :approved
  })
}

test "an approval is refused if a Jumu'ah that it would move or clear has been held since he opened it" {
  play(() => {
    _ = publish_fridays()
    (maryam, imam) = meet_on(12, at(12, 29))
    set_jumuah(maryam, [12], each(some(at(13, 30)), none))
    opened = open_month(imam)
    wait_until(12, at(13, 21))
    expect imam.send(Server.approval.approve(march, opened)) fails e
      and e.code == "changed_elsewhere"
    approve_as_it_is(imam)
    expect published_jumuahs() == ["13:20", "13:20", "13:20", "13:20"]
  })
}

test "clearing Jumu'ah is refused, with the reason, once Dhuhr's time has passed" {
  play(() => {
    _ = publish_fridays()
    (maryam, imam) = meet_on(12, at(12, 30))
    set_jumuah(maryam, [12], none)
    opened = open_month(imam)
    wait_until(12, at(12, 31))
    expect imam.send(Server.approval.approve(march, opened)) fails e
      and e.message.starts_with("On 12 March, Dhuhr would gather in Jumu'ah's place at 12:30")
  })
}

// Presses Approve, and gives what the question that he's then asked says about Fridays.
fn fridays_asked_about(tab: BrowserTab, title: Str) -> Text {
  tab.click("Approve {title}")
  tab.texts(css("dialog p")).join(" ").replace("Visitors will see its times at once.", "").trim()
}

const no_jumuah = "This month has no Jumu'ah, so each Friday has Dhuhr."

test "asked to confirm, the imam is shown each Friday, even one whose Jumu'ah nobody typed" {
  play(() => {
    (maryam, imam) = march_ready()
    set_jumuah(maryam, [26], at(13, 45))
    expect fridays_asked_about(imam.open_tab(march_address), "March 2027")
      == [
        "Friday 5 March: Dhuhr at 12:30",
        "Friday 12 March: Dhuhr at 12:30",
        "Friday 19 March: Dhuhr at 12:30",
        "Friday 26 March: Jumu'ah at 13:45",
      ].join(" ")

    type_in(maryam, drifted_april())
    expect fridays_asked_about(imam.open_tab("/months/2027-04"), "April 2027")
      == [2, 9, 16, 23, 30].map(date => "Friday {date} April: Jumu'ah at 13:45").join(" ")
  })
}

test "a Dhuhr that follows is given on every day but the Friday that has Jumu'ah" {
  play(() => {
    (maryam, imam) = march_ready()
    change_rule(maryam, :dhuhr, :follows(25))
    set_jumuah(maryam, [12], at(13, 20))
    tab = imam.open_tab(march_address)
    expect fridays_asked_about(tab, "March 2027")
      == [
        "Friday 5 March: Dhuhr at 12:35",
        "Friday 12 March: Jumu'ah at 13:20",
        "Friday 19 March: Dhuhr at 12:35",
        "Friday 26 March: Dhuhr at 12:35",
      ].join(" ")
    tab.click("Approve and publish")
    tab.close()

    expect today_at(12, at(13, 20), ".upcoming, {midday_card}")
      == ["Next gathering Jumu'ah 13:20 now", "Jumu'ah", "Gathering 13:20", "Begins 12:10"]
    expect today_at(13, at(9, 0), midday_card)
      == ["Dhuhr", "Gathering 12:35", "Begins 12:10", "Gathers 25 minutes after it begins"]
  })
}

test "he's told of a month with no Jumu'ah, and of Fridays that were held without one" {
  play(() => {
    first = march_ready().1.open_tab(march_address)
    expect fridays_asked_about(first, "March 2027") == no_jumuah
    first.click("Approve and publish")
    first.close()

    (maryam, imam) = meet_on(12, at(12, 45))
    set_jumuah(maryam, march_fridays, at(13, 20))
    tab = imam.open_tab(jumuah_address)
    expect tab.has_text(css(".held-hint"), "The Fridays up to 12 March have been held.")
    expect fridays_asked_about(tab, "March 2027")
      == [
        "Friday 5 March: Dhuhr at 12:30",
        "Friday 12 March: Dhuhr at 12:30",
        "Friday 19 March: Jumu'ah at 13:20",
        "Friday 26 March: Jumu'ah at 13:20",
      ].join(" ")
    tab.click("Approve and publish")
    expect published_jumuahs() == ["none", "none", "13:20", "13:20"]
  })
}

test "whatever was published, held or typed, he's asked about the Fridays that visitors then get" {
  set_time_limit(2m)
  play(() => {
    var (maryam, imam) = march_ready()
    published: List<Int> = each([], [5, 19], march_fridays)
    set_jumuah(maryam, published, at(13, 20))
    approve_as_it_is(imam)

    (date, minute) = each((12, at(12, 0)), (12, at(14, 0)), (27, at(9, 0)))
    (maryam, imam) = meet_on(date, minute)
    change_rule(maryam, :dhuhr, delays(45, 60))
    set_jumuah(maryam, march_fridays, none)
    if each(false, true) { set_jumuah(maryam, [12, 26], at(13, 45)) }
    tab = imam.open_tab(march_address)
    asked = fridays_asked_about(tab, "March 2027")
    tab.click("Approve and publish")

    column = open_tab(timetable_address).texts(css(dhuhr_column))
    given = march_fridays.map(friday => {
      words = column[friday - 1].words().list()
      "Friday {friday} March: {words.get(2) else "Dhuhr"} at {words[1]}"
    })

    expect asked
      == if given.any(line => line.contains("Jumu'ah")) { given.join(" ") } else { no_jumuah }
  })
}

test "Jumu'ah is shown on a phone and on paper, and fits both" {
  set_time_limit(2m)
  play(() => {
    tab = publish_fridays().0.open_tab(jumuah_address)
    tab.resize(360, 800)
    expect tab.bounding_boxes(css("[role=tab]")).all(box => box.x + box.width <= 360.0)
    for address in [jumuah_address, "/", "/timetable"] {
      tab.visit(address)
      expect not tab.overflows_horizontally(css("html"))
    }

    for (width, is_printing) in [(360, false), (680, true)] {
      tab.resize(width, 1000)
      tab.set_printing(is_printing)
      expect tab.texts(css(dhuhr_column))[4] == "12:10 13:20 Jumu'ah"
      expect tab.bounding_boxes(css("td strong")).all(box => box.x + box.width <= F64(width))
    }
  })
}
