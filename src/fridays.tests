// Scenes in which Fridays have Jumu'ah. samples.tests has the figures.
import test_tabs { css }
import server/scenarios
import ../share/samples { at }
import ./approval { approve_as_it_is, march_ready }
import ./main { play }
import ./worksheets { set_jumuah }

with scenarios, test_tabs

test "a Jumu'ah before Dhuhr begins keeps the month from the imam, until it's mended" {
  play(() => {
    (maryam, imam) = march_ready()
    set_jumuah(maryam, [12], at(12, 9))
    tab = imam.open_tab("/months/2027-03?tab=preview")
    expect tab.texts(css(".standing .badge")) == ["In progress"]
    expect tab.texts(css(".obstacles li")) == [
      "On 12 March, Jumu'ah would gather at 12:09, before Dhuhr begins at 12:10. Check both times.",
    ]
    expect tab.is_visible("The timetable will be here once Jumu'ah's times have been mended.")

    set_jumuah(maryam, [12], at(12, 10))
    approve_as_it_is(imam)
  })
}
