// Scenes in which someone with no account looks up the times. samples.tests has the answers.
import calls { Edit }
import test_tabs { css, open_tab }
import server/scenarios { becomes_true, kill, start, wait }
import ../share/samples { april, at, march, sample }
import ./main { play }
import ./scenes {
  approve_as_it_is, change_delay, fill, march_ready, staff_member, the_imam, timetable_address,
  type_in, withdraw_as_it_is,
}
import ./worksheets

with scenarios, test_tabs

const unpublished = "Today's times haven't been published yet. Please ask at the mosque."

test "a visitor sees today's times, the next gathering and the next change" {
  play(() => {
    approve_as_it_is(march_ready().1)
    kill()
    start([])
    wait(24h * 13 + 5h)
    tab = open_tab("/")
    expect tab.texts(css("hgroup")) == ["Sunday 14 March It's 14:00 at the mosque · Sunrise 06:19"]
    expect tab.texts(css(".upcoming")) == ["Next gathering Asr 16:00 in 2 h"]
    expect tab.texts(css(".slots h2")) == ["Fajr", "Dhuhr", "Asr", "Maghrib", "Isha"]
    expect tab.texts(css(".slots [aria-current] h2")) == ["Asr"]
    expect tab.texts(css(".gathering")).map(text => text.replace("Gathering ", ""))
      == ["05:15", "12:30", "16:00", "18:15", "20:00"]
    expect tab.texts(css(".begins")).map(text => text.replace("Begins ", ""))
      == ["04:34", "12:10", "15:33", "17:58", "19:23"]
    expect tab.texts(css(".outlook span")) == [
      "04:45 from 17 March",
      "16:30 from 27 March",
      "New today, was 18:00",
      "18:30 from 29 March",
    ]
    expect tab.texts(css(".next-change"))
      == ["Next change: Wednesday 17 March, in 3 days Fajr moves from 05:15 to 04:45"]
  })
}

test "a screen that's left open moves on to the next day, and stops at the last approved one" {
  set_time_limit(2m)
  play(() => {
    approve_as_it_is(march_ready().1)
    wait(24h * 29 + 14h + 59m)
    tab = open_tab("/")
    expect tab.texts(css(".upcoming")) == ["Next gathering, tomorrow Fajr 04:45 in 4 h 46 min"]
    expect tab.count(css(".slots [aria-current]")) == 0
    expect tab.is_visible("No more changes up to 31 March")
    expect becomes_true(70s, () => tab.is_visible("Wednesday 31 March"))
    wait(24h)
    expect becomes_true(40s, () => tab.is_visible(unpublished))
  })
}

test "a month's last Isha is still shown after midnight, though the new month isn't approved" {
  play(() => {
    var late = sample()
    for edit day in late.days { day.isha = at(23, 55) }
    type_in(staff_member(), late)
    approve_as_it_is(the_imam())
    wait(24h * 30 + 15h + 5m)
    tab = open_tab("/")
    expect tab.texts(css(".upcoming")) == ["Next gathering Isha 00:15 in 10 min"]
    expect tab.is_visible("Thursday 1 April") and tab.is_visible(unpublished)
  })
}

test "a visitor's screen follows the imam's decisions, and not the staff's typing" {
  play(() => {
    (maryam, imam) = march_ready()
    tab = open_tab("/")
    expect tab.is_visible(unpublished)
    approve_as_it_is(imam)
    expect becomes_true(5s, () => tab.has_text(css(".upcoming"), "Dhuhr 12:30"))

    change_delay(maryam, :dhuhr, 45, 60)
    _ = maryam.send(Server.worksheets.set_notice(march, Edit.of("", "Jumu'ah is at 13:15")))
    wait(5s)
    expect tab.has_text(css(".upcoming"), "Dhuhr 12:30")
      and not tab.received_text().contains("Jumu")
    approve_as_it_is(imam)
    expect becomes_true(5s, () => tab.has_text(css(".upcoming"), "Dhuhr 13:00"))
    expect tab.is_visible("Jumu'ah is at 13:15")

    withdraw_as_it_is(imam)
    expect becomes_true(5s, () => tab.is_visible(unpublished))
  })
}

test "the month's table has every day, and marks each change and today" {
  play(() => {
    (maryam, imam) = march_ready()
    fill(maryam, april)
    for approved in [march, april] { approve_as_it_is(imam, approved) }
    tab = open_tab("/")
    tab.click("Timetable")
    rows = tab.texts(css("tbody tr"))
    expect rows.size == 31
    expect rows[30] == "Wed 31 04:00 04:45 05:45 12:10 12:30 15:50 16:30 18:15 18:30 19:40 20:00"
    expect tab.texts(css("tbody mark")) == ["18:15", "04:45", "16:30", "18:30"]
    expect tab.texts(css("tr:has(mark) .date")) == ["Sun 14", "Wed 17", "Sat 27", "Mon 29"]
    expect tab.texts(css("tbody [aria-current]")) == ["Mon 1"]

    tab.click("April")
    expect tab.texts(css("tbody tr:first-of-type mark")) == ["05:15", "16:00", "18:00"]
    expect tab.texts(css(".month-links a")) == ["March"]
  })
}

test "a month that isn't approved has no table, and visitors are pointed to the next that is" {
  play(() => {
    (maryam, imam) = march_ready()
    fill(maryam, april)
    approve_as_it_is(imam, april)
    tab = open_tab(timetable_address)
    expect tab.is_visible("The timetable for March 2027 hasn't been published.")
    tab.click("Today")
    tab.click("See the timetable for April 2027")
    expect tab.count(css("tbody .date")) == 30
  })
}
