// Scenes in which Fridays have Jumu'ah. samples.tests has the figures.
import test_tabs { css }
import server/scenarios { TestClient, kill, start }
import ../share/clock
import ../share/samples { at, march, march_fridays }
import ./approval { approve_as_it_is, march_ready, open_month }
import ./corrections { meet_on, visitors_march, wait_until }
import ./main { play }
import ./worksheets { set_jumuah }
import ./months

with scenarios, test_tabs

// Publishes March with Jumu'ah at 13:20 on every Friday.
fn publish_fridays() -> (TestClient, TestClient) {
  (maryam, imam) = march_ready()
  set_jumuah(maryam, march_fridays, at(13, 20))
  approve_as_it_is(imam)
  (maryam, imam)
}

fn published_jumuahs() -> List<Text> {
  days = visitors_march().figures.days
  march_fridays.map(date => days[date - 1].jumuah.map(clock.text) else "none")
}

test "a Jumu'ah before Dhuhr begins keeps the month from the imam, until it's mended" {
  play(() => {
    (maryam, imam) = march_ready()
    set_jumuah(maryam, [12], at(12, 9))
    tab = imam.open_tab("/months/2027-03?tab=preview")
    expect tab.texts(css(".standing .badge")) == ["In progress"]
    expect tab.texts(css(".obstacles li")) == [
      "On 12 March, Jumu'ah would gather at 12:09, before Dhuhr begins at 12:10. Check both times.",
    ]
    expect tab.is_visible("The timetable will be here once Jumu'ah's times have been mended.")

    set_jumuah(maryam, [12], at(12, 10))
    approve_as_it_is(imam)
  })
}

test "Jumu'ah can be put off after Dhuhr's hidden time, and stays as it was once it's held" {
  play(() => {
    _ = publish_fridays()
    (maryam, imam) = meet_on(12, at(12, 45))
    set_jumuah(maryam, march_fridays, at(13, 30))
    approve_as_it_is(imam)
    expect published_jumuahs() == ["13:20", "13:30", "13:30", "13:30"]

    wait_until(12, at(13, 31))
    set_jumuah(maryam, march_fridays, none)
    approve_as_it_is(imam)
    kill()
    start([])
    expect published_jumuahs() == ["13:20", "13:30", "none", "none"]
    expect imam.send(Server.months.one(march)).status is :approved
  })
}

test "an approval is refused if a Jumu'ah that it would move or clear has been held since he opened it" {
  play(() => {
    _ = publish_fridays()
    (maryam, imam) = meet_on(12, at(12, 29))
    set_jumuah(maryam, [12], each(some(at(13, 30)), none))
    opened = open_month(imam)
    wait_until(12, at(13, 21))
    expect imam.send(Server.approval.approve(march, opened)) fails e
      and e.code == "changed_elsewhere"
    approve_as_it_is(imam)
    expect published_jumuahs() == ["13:20", "13:20", "13:20", "13:20"]
  })
}

test "clearing Jumu'ah is refused, with the reason, once Dhuhr's time has passed" {
  play(() => {
    _ = publish_fridays()
    (maryam, imam) = meet_on(12, at(12, 30))
    set_jumuah(maryam, [12], none)
    opened = open_month(imam)
    wait_until(12, at(12, 31))
    expect imam.send(Server.approval.approve(march, opened)) fails e
      and e.message.starts_with("On 12 March, Dhuhr would gather in Jumu'ah's place at 12:30")
  })
}
