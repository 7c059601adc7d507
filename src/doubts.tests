// Scenes in which times that may be wrong are pointed out. samples.tests has the figures.
import test_tabs { css }
import time { YearMonth }
import server/scenarios { wait }
import ../share/figures { Figures }
import ../share/prayers { daily_marks }
import ../share/samples { at, sample, steady }
import ./main { play }
import ./scenes {
  approve_as_it_is, doubts_in, figures_of, march_address, set_zone, staff_member, status_in,
  the_imam, type_in,
}

with scenarios, test_tabs

// Moves all the times from the date `first` to the date `last`.
fn moved(take figures: Figures, first: Int, last: Int, minutes: Int) -> Figures {
  for edit day in figures.days[first - 1..last] {
    for mark in daily_marks { day.set(mark, day.get(mark).map(time => time + minutes)) }
  }

  figures
}

// Staff and the imam are told just this, and he can approve the month all the same.
fn expect_doubts(typed: Figures, expected: [Text]) {
  (maryam, imam) = (staff_member(), the_imam())
  type_in(maryam, typed)
  for person in [maryam, copy imam] { expect doubts_in(person.open_tab(march_address)) == expected }

  approve_as_it_is(imam)
}

test "a March that's typed in winter time is pointed out on the day that the clocks go forward" {
  play(() => {
    set_zone("Europe/London")
    expect_doubts(
      sample(),
      daily_marks.map(mark => "{mark.title} on 28 March hasn't moved with the clocks."),
    )
  })
}

test "times that move with the clocks aren't pointed out" {
  play(() => {
    set_zone("Europe/London")
    expect_doubts(moved(sample(), 28, 31, 60), [])
  })
}

test "times that move by an hour are pointed out if the clocks don't" {
  play(() => expect_doubts(moved(sample(), 28, 31, 60), [
    "Fajr on 28 March is 58 minutes later than the day before.",
    "Sunrise on 28 March is 58 minutes later than the day before.",
    "Dhuhr on 28 March is 60 minutes later than the day before.",
    "Asr on 28 March is 61 minutes later than the day before.",
    "Maghrib on 28 March is 61 minutes later than the day before.",
    "Isha on 28 March is 61 minutes later than the day before.",
  ]))
}

test "a whole row that's an hour early is pointed out, and the next isn't" {
  play(() => expect_doubts(moved(sample(), 10, 10, -60), [
    "Fajr on 10 March is 62 minutes earlier than the day before.",
    "Sunrise on 10 March is 62 minutes earlier than the day before.",
    "Dhuhr on 10 March is 60 minutes earlier than the day before.",
    "Asr on 10 March is 59 minutes earlier than the day before.",
    "Maghrib on 10 March is 59 minutes earlier than the day before.",
    "Isha on 10 March is 59 minutes earlier than the day before.",
  ]))
}

test "a time that moves by only half as much as the clocks go back is pointed out" {
  play(() => {
    set_zone("Europe/London")
    var typed = moved(steady(YearMonth { year: 2027, month: 10 }), 31, 31, -60)
    typed.days[30].dhuhr = at(11, 40)
    maryam = staff_member()
    type_in(maryam, typed)
    tab = maryam.open_tab("/months/2027-10")
    expect doubts_in(tab) == [
      "Dhuhr on 31 October is 30 minutes earlier than the day before, though the clocks go back 60 minutes.",
    ]
    expect status_in(tab) == "Waiting for the imam"
  })
}

test "in any zone, a day is pointed out just when it's over 7 minutes from where the clocks put it" {
  set_time_limit(3m)

  // Each has the first noon after a change in 2027, and how far the clocks moved.
  (zone, month_number, date, minutes) = each(
    ("Europe/London", 10, 31, -60),
    ("America/New_York", 3, 14, 60),
    ("America/Nuuk", 3, 28, 60),      // That's at 23:00 on the 27th.
    ("Pacific/Auckland", 4, 4, -60),  // In UTC, that's on the 3rd.
    ("Australia/Lord_Howe", 10, 3, 30),
    ("Asia/Dhaka", 3, 28, 0),
  )

  play(() => {
    set_zone(zone)
    month = YearMonth { year: 2027, month: month_number }
    last = month.last_day().day
    right = moved(steady(month), date, last, minutes)
    maryam = staff_member()
    tab = maryam.open_tab("/months/{month}?tab=times")
    for first_wrong in [1, 2, date] {
      for error in [-60, -8, -7, 0, 7, 8, 60] {
        type_in(maryam, moved(right, first_wrong, last, error), over: figures_of(maryam, month))
        wait(3s)
        count = if first_wrong > 1 and error.abs() > 7 { 5 } else { 0 }
        doubts = doubts_in(tab)
        expect doubts.size == count and doubts.all(line => line.contains(" on {first_wrong} "))
        expect tab.count(css(".doubtful")) == count
        expect tab.count(css("tr[aria-rowindex='{first_wrong + 1}'] .doubtful")) == count
      }
    }
  })
}
