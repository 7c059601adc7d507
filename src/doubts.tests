// Scenes in which times that may be wrong are pointed out. samples.tests has the figures.
import test_tabs { BrowserTab, css }
import server/scenarios { TestClient }
import ../share/figures { Figures }
import ../share/prayers { daily_marks }
import ../share/samples { sample }
import ./approval { approve_as_it_is, the_imam }
import ./main { play }
import ./skipped { set_zone }
import ./worksheets { staff_member, type_in }

with scenarios, test_tabs

// Moves all the times from the date `first` to the date `last`.
fn moved(take figures: Figures, first: Int, last: Int, minutes: Int) -> Figures {
  for edit day in figures.days[first - 1..last] {
    for mark in daily_marks { day.set(mark, day.get(mark).map(time => time + minutes)) }
  }

  figures
}

fn doubts_in(tab: BrowserTab) -> List<Text> {
  if tab.count(css(".doubts details:not([open])")) > 0 { tab.click(css(".doubts summary")) }
  tab.texts(css(".doubts li"))
}

// Staff and the imam are told just this, and he can approve the month all the same.
fn expect_doubts(typed: Figures, expected: [Text]) {
  (maryam, imam) = (staff_member(), the_imam())
  type_in(maryam, typed)
  for person in [maryam, copy imam] {
    expect doubts_in(person.open_tab("/months/2027-03")) == expected
  }

  approve_as_it_is(imam)
}

test "a March that's typed in winter time is pointed out on the day that the clocks go forward" {
  play(() => {
    set_zone("Europe/London")
    expect_doubts(
      sample(),
      daily_marks.map(mark => "{mark.title} on 28 March hasn't moved with the clocks."),
    )
  })
}

test "times that move with the clocks aren't pointed out" {
  play(() => {
    set_zone("Europe/London")
    expect_doubts(moved(sample(), 28, 31, 60), [])
  })
}

test "times that move by an hour are pointed out if the clocks don't" {
  play(() => expect_doubts(moved(sample(), 28, 31, 60), [
    "Fajr on 28 March is 58 minutes later than the day before.",
    "Sunrise on 28 March is 58 minutes later than the day before.",
    "Dhuhr on 28 March is 60 minutes later than the day before.",
    "Asr on 28 March is 61 minutes later than the day before.",
    "Maghrib on 28 March is 61 minutes later than the day before.",
    "Isha on 28 March is 61 minutes later than the day before.",
  ]))
}

test "a whole row that's an hour early is pointed out, and the next isn't" {
  play(() => expect_doubts(moved(sample(), 10, 10, -60), [
    "Fajr on 10 March is 62 minutes earlier than the day before.",
    "Sunrise on 10 March is 62 minutes earlier than the day before.",
    "Dhuhr on 10 March is 60 minutes earlier than the day before.",
    "Asr on 10 March is 59 minutes earlier than the day before.",
    "Maghrib on 10 March is 59 minutes earlier than the day before.",
    "Isha on 10 March is 59 minutes earlier than the day before.",
  ]))
}
