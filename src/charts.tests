// Scenes in which staff set the delays and read the runs. samples.tests has the answers.
import test_tabs { BrowserTab, css }
import server/scenarios
import ../share/samples { at, delays, period }
import ./main { play }
import ./scenes {
  approve_as_it_is, change_delay, change_rule, charted_runs, figures_of, march_address, march_ready,
  meet_on, publish_march, put_period, runs_address, set_time, staff_member,
}

with scenarios, test_tabs

fn number(tab: BrowserTab, target: Str, attribute: Str) -> F64 {
  text = tab.attribute(target, attribute) else panic("it has no {attribute}")
  text.replace("%", "").to_float() else panic("{text} isn't a number")
}

fn is_near(a: F64, b: F64) -> Bool { (a - b).abs() < 0.01 }

test "each prayer lists its runs and counts its changes" {
  play(() => {
    tab = march_ready().0.open_tab(march_address)
    expect charted_runs(tab, :fajr) == ["1–16 05:15", "17–31 04:45"]
    expect charted_runs(tab, :dhuhr) == ["1–31 12:30"]
    expect charted_runs(tab, :asr) == ["1–26 16:00", "27–31 16:30"]
    expect charted_runs(tab, :maghrib) == ["1–13 18:00", "14–28 18:15", "29–31 18:30"]
    expect charted_runs(tab, :isha) == ["1–31 20:00"]
    expect tab.texts(css(".prayer-card .badge"))
      == ["1 change", "No changes", "1 change", "2 changes", "No changes"]
  })
}

test "the chart draws a run and a window against the right times and dates" {
  play(() => {
    tab = march_ready().0.open_tab(runs_address)
    at_0445 = number(tab, css("#prayer-fajr .time-label", text: "04:45"), "y")
    minute = (number(tab, css("#prayer-fajr .time-label", text: "04:30"), "y") - at_0445) / 15.0
    on_16th = number(tab, css("#prayer-fajr .date-label", text: "16"), "x")
    on_17th = number(tab, css("#prayer-fajr .date-label", text: "17"), "x")

    last_run = css("#prayer-fajr line.run:last-of-type")
    expect is_near(number(tab, last_run, "y1"), at_0445)
    expect on_16th < number(tab, last_run, "x1") < on_17th and number(tab, last_run, "x2") > 99.0

    expect on_16th < number(tab, css("#prayer-fajr line.run:nth-last-of-type(2)"), "x2") < on_17th

    day = "#prayer-fajr g:nth-of-type(17)"
    expect tab.attribute(css(day), "data-tip") == "Wed 17: begins 04:28, may gather 04:43–05:13"
    expect is_near(number(tab, css("{day} rect"), "y"), at_0445 - 28.0 * minute)
    expect is_near(number(tab, css("{day} rect"), "height"), 30.0 * minute)
    expect is_near(number(tab, css("{day} circle"), "cy"), at_0445 + 17.0 * minute)
    expect is_near(number(tab, css("{day} circle"), "cx"), on_17th)
  })
}

test "a suggested delay can be tried before it's saved" {
  play(() => {
    (maryam, _) = march_ready()
    tab = maryam.open_tab(runs_address)
    expect tab.texts(css("#prayer-asr .saving"))
      == ["For the month's rule, a longest delay of 55 minutes would mean no changes."]
    tab.type("Asr's longest delay", "55")
    expect charted_runs(tab, :asr) == ["1–31 16:15"] and tab.is_visible("Not saved")
    expect figures_of(maryam).rules.asr == delays(15, 50)

    tab.click("Save Asr's rule")
    expect figures_of(maryam).rules.asr == delays(15, 55)
    expect not tab.is_visible("Not saved")
  })
}

test "delays that make no sense are explained, and aren't saved" {
  play(() => {
    maryam = staff_member()
    tab = maryam.open_tab(runs_address)
    (typed, reason) = each(
      ("60", "The shortest delay can't be more than the longest."),
      ("-5", "Enter from 0 to 240 minutes."),
    )
    tab.type("Asr's shortest delay", typed)
    tab.click("Save Asr's rule")
    expect tab.has_text(css("#prayer-asr"), reason)
    expect figures_of(maryam).rules.asr == delays(15, 50)
  })
}

test "days with no quarter hour are marked, and a missing time is counted" {
  play(() => {
    (maryam, _) = march_ready()
    change_delay(maryam, :maghrib, 5, 18)
    set_time(maryam, 4, :fajr, none)
    tab = maryam.open_tab(runs_address)
    expect tab.count(css(".blocked")) == 2
    expect tab.count(css("#prayer-maghrib g:is(:nth-of-type(12), :nth-of-type(27)) .blocked")) == 2
    expect tab.has_text(
      css(".obstacles"),
      "For the month's rule, a longest delay of 19 minutes would be enough.",
    )
    expect tab.has_text(css("#prayer-fajr"), "1 to go.")
    expect charted_runs(tab, :maghrib).is_empty() and charted_runs(tab, :fajr).is_empty()
  })
}

test "a day whose window is closed says so, and so do the month's page and Planning" {
  play(() => {
    (maryam, _) = march_ready()
    set_time(maryam, 5, :asr, at(12, 20))
    tab = maryam.open_tab(runs_address)
    expect tab.attribute(css("#prayer-dhuhr g:nth-of-type(5)"), "data-tip")
      == "Fri 5: begins 12:10, has no time to gather"
    expect tab.texts(css(".standing .summary")) == ["Some days have no time to gather."]
    tab.click("Timetable and notice")
    expect tab.is_visible("The timetable will be here once every prayer has its runs.")
    tab.click("Planning")
    expect tab.texts(css(".month-cards li"))[0]
      == "March 2027 In progress Some days have no time to gather"
  })
}

test "the imam is told of a day that can't follow, and that a rule leaves out its periods" {
  play(() => {
    (maryam, imam) = march_ready()
    change_rule(maryam, :maghrib, :follows(85))
    put_period(maryam, :fajr, period(5, 9, :follows(10)))
    tab = imam.open_tab(runs_address)
    expect tab.attribute(css("#prayer-maghrib g:nth-of-type(1)"), "data-tip")
      == "Mon 1: begins 17:45, can't gather 85 minutes later, at 19:10"
    expect tab.texts(css("#prayer-fajr header p"))
      == ["It shares quarter hours, 15 to 45 minutes after it begins, except in its periods"]
  })
}

test "narrow days are named with the rule or the period that they're under" {
  play(() => {
    (maryam, _) = march_ready()
    change_delay(maryam, :maghrib, 5, 18)
    put_period(maryam, :maghrib, period(26, 27, delays(6, 10)))
    expect maryam.open_tab(runs_address).texts(css(".obstacles li")) == [
      "Maghrib's window has no quarter hour in it on 12 March. For the month's rule, a longest delay of 19 minutes would be enough.",
      "Maghrib's window has no quarter hour in it on 26 March and 1 other day. For the period on 26–27 March, a longest delay of 20 minutes would be enough.",
    ]
  })
}

test "the imam sees the delays, and has no form for them" {
  play(() => {
    tab = march_ready().1.open_tab(runs_address)
    expect tab.has_text(css("#prayer-isha"), "10 to 50 minutes after it begins")
    expect tab.count(css(".prayer-card form")) == 0
  })
}

test "times at the very ends of the day are charted, and explained" {
  play(() => {
    (maryam, _) = march_ready()
    set_time(maryam, 1, :fajr, 0)
    set_time(maryam, 2, :sunrise, 0)
    set_time(maryam, 31, :isha, 26 * 60 + 59)
    change_delay(maryam, :isha, 200, 240)
    tab = maryam.open_tab(runs_address)
    expect tab.count(css(".chart g")) == 155
    expect tab.has_text(
      css(".obstacles"),
      "On 2 March, Fajr has no quarter hour before Sunrise at 00:00.",
    )
  })
}

test "held gatherings are charted apart, in the windows that they were approved under" {
  play(() => {
    publish_march()
    (earlier, imam) = meet_on(9, at(14, 0))
    change_delay(earlier, :dhuhr, 40, 60)
    approve_as_it_is(imam)
    (maryam, _) = meet_on(20, at(9, 0))
    set_time(maryam, 3, :dhuhr, at(12, 40))
    tab = maryam.open_tab(runs_address)
    tab.type("Dhuhr's shortest delay", "15")
    tab.type("Dhuhr's longest delay", "25")
    expect charted_runs(tab, :dhuhr) == ["1–9 12:30", "10–19 13:00", "20–31 12:30"]
    expect [3, 19, 20].map(
      date => tab.attribute(css("#prayer-dhuhr g:nth-of-type({date})"), "data-tip") else ""
    )
      == [
        "Wed 3: begins 12:10, held within 12:25–13:10",
        "Fri 19: begins 12:10, held within 12:50–13:10",
        "Sat 20: begins 12:10, may gather 12:25–12:35",
      ]
    expect tab.count(css("#prayer-dhuhr g.held")) == 19
      and tab.count(css("#prayer-fajr g.held")) == 20
    expect tab.texts(css("#prayer-dhuhr .run-label.held")) == ["12:30", "13:00"]
    expect tab.is_visible("Already held")

    // Fajr's one run is split where the held days end.
    on_20th = number(tab, css("#prayer-fajr .date-label", text: "20"), "x")
    on_21st = number(tab, css("#prayer-fajr .date-label", text: "21"), "x")
    expect on_20th
      < number(tab, css("#prayer-fajr line.run.held"), "x2")
      < number(tab, css("#prayer-fajr line.run:not(.held)"), "x1")
      < on_21st

    tab.type("Dhuhr's longest delay", "16")
    expect charted_runs(tab, :dhuhr).is_empty() and tab.count(css("#prayer-dhuhr .blocked")) == 12
    expect tab.texts(css("#prayer-dhuhr .run-label")) == ["12:30", "13:00"]
  })
}

test "a suggested delay counts only the changes that are still to come" {
  play(() => {
    approve_as_it_is(march_ready().1)
    (maryam, _) = meet_on(29, at(19, 0))
    tab = maryam.open_tab(runs_address)
    expect tab.count(css(".saving")) == 0

    // Asr has been held at 16:30 since the 27th, and begins at 15:49 on the 30th.
    tab.type("Asr's longest delay", "35")
    expect tab.texts(css(".saving"))
      == ["For the month's rule, a longest delay of 41 minutes would mean no changes from now on."]
  })
}

test "following days are beads at their own minutes, and a held one keeps the minutes that it had" {
  play(() => {
    (earlier, imam) = march_ready()
    change_rule(earlier, :maghrib, :follows(5))
    approve_as_it_is(imam)
    (maryam, _) = meet_on(12, at(9, 0))
    tab = maryam.open_tab(runs_address)
    tab.type("Maghrib's minutes to follow by", "15")
    expect tab.count(css("#prayer-maghrib .bead")) == 31 and tab.count(css(".bead")) == 31
    expect tab.count(css("#prayer-maghrib :is(.window, .run)")) == 0
    expect tab.texts(css("#prayer-maghrib .run-label")) == ["+5 min", "+15 min"]
    expect tab.texts(css("#prayer-maghrib .run-label.held")) == ["+5 min"]

    // It's 18:00 on the 11th, and 18:15 on the 16th.
    for (date, time) in [(11, "18:00"), (16, "18:15")] {
      bead = css("#prayer-maghrib g:nth-of-type({date}) .bead")
      expect is_near(
        number(tab, bead, "cy"),
        number(tab, css("#prayer-maghrib .time-label", text: time), "y"),
      )
      expect is_near(
        number(tab, bead, "cx"),
        number(tab, css("#prayer-maghrib .date-label", text: "{date}"), "x"),
      )
    }

    expect tab.attribute(css("#prayer-maghrib g:nth-of-type(11)"), "data-tip")
      == "Thu 11: begins 17:55, held 5 minutes later, at 18:00"
    expect tab.attribute(css("#prayer-maghrib g:nth-of-type(12)"), "data-tip")
      == "Fri 12: begins 17:56, gathers 15 minutes later, at 18:11"

    tab.type("Maghrib's minutes to follow by", "85")
    expect tab.count(css(".bead.blocked")) == 20
  })
}

test "a period is a band over just its own days, which the imam sees too" {
  play(() => {
    (maryam, imam) = march_ready()
    put_period(maryam, :isha, period(6, 9, delays(45, 75)))
    tab = imam.open_tab(runs_address)
    band = css("#prayer-isha .period")
    (left, width) = (number(tab, band, "x"), number(tab, band, "width"))
    on = [5, 6, 9, 10].map(
      date => number(tab, css("#prayer-isha .date-label", text: "{date}"), "x")
    )
    expect on[0] < left < on[1] and on[2] < left + width < on[3]
    expect tab.count(css(".chart .period")) == 1
    expect tab.attribute(css("#prayer-isha g:nth-of-type(6)"), "data-tip")
      == "Sat 6: begins 19:15, may gather 20:00–20:30"
    expect tab.texts(css(".periods li"))
      == ["6–9 March: shares quarter hours, 45 to 75 minutes after it begins"]
    expect tab.count(css(".prayer-card button")) == 0
  })
}

test "the page tells following by no minutes from sharing, as the server does" {
  play(() => {
    (maryam, _) = march_ready()
    change_delay(maryam, :dhuhr, 0, 30)
    put_period(maryam, :dhuhr, period(3, 4, :follows(0)))
    tab = maryam.open_tab(runs_address)
    expect charted_runs(tab, :dhuhr) == ["1–2 12:15", "3–4 0 minutes after it begins", "5–31 12:15"]
    expect tab.count(css(".bead")) == 2
    expect tab.is_visible("6 changes in the month, the fewest that these delays allow.")
  })
}
