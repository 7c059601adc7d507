// Scenes in which a prayer follows its start for the whole month. samples.tests has the figures.
import test_tabs { css, open_tab }
import server/scenarios { kill, start }
import ../share/samples { april, at, march }
import ./approval
import ./main { play }
import ./scenes {
  approve_as_it_is, change_delay, change_rule, charted_runs, figures_of, following_key,
  march_address, march_ready, marked_days, meet_on, open_month, publish_march, published_runs,
  published_times, set_time, status_in, today_at, wait_until,
}

with scenarios, test_tabs

test "staff make Maghrib follow by 5, which has no changes, and the next month inherits that" {
  play(() => {
    (maryam, imam) = march_ready()
    tab = maryam.open_tab(march_address)
    tab.type("Maghrib's kind of rule", "follows")
    tab.type("Maghrib's minutes to follow by", "5")
    expect tab.texts(css("#prayer-maghrib .badge")) == ["No changes", "Not saved"]
    expect charted_runs(tab, :maghrib) == ["1–31 5 minutes after it begins"]
    tab.click("Save Maghrib's rule")
    expect tab.is_visible("2 changes in the month, the fewest that these delays allow.")
    expect imam.open_tab(march_address).is_visible("It follows its start by 5 minutes")

    approve_as_it_is(imam)
    expect published_times(:maghrib, [1, 31]) == ["17:50", "18:20"]
    expect marked_days(:maghrib).is_empty() and marked_days(:fajr) == ["Wed 17"]
    expect figures_of(maryam, april).rules.maghrib == :follows(5)
  })
}

test "visitors are given a following gathering's exact time, and its drift isn't news" {
  play(() => {
    (maryam, imam) = march_ready()
    change_rule(maryam, :maghrib, :follows(5))
    approve_as_it_is(imam)
    wait_until(12, at(17, 58))
    tab = open_tab("/")
    expect tab.texts(css(".upcoming")) == ["Next gathering Maghrib 18:01 in 3 min"]
    expect tab.texts(css(".slots [aria-current] :is(.gathering, .begins, .follows)"))
      == ["Gathering 18:01", "Begins 17:56", "Gathers 5 minutes after it begins"]
    expect tab.count(css(".follows")) == 1
    expect tab.texts(css(".outlook span")) == ["04:45 from 17 March", "16:30 from 27 March"]
    expect tab.texts(css(".next-change"))
      == ["Next change: Wednesday 17 March, in 5 days Fajr moves from 05:15 to 04:45"]

    tab.click("Timetable")
    expect tab.texts(css("tbody tr"))[11].contains("17:56 18:01")
    expect following_key() == ["Maghrib gathers 5 minutes after it begins on 1–31 March."]
  })
}

test "a change to following is put in words, with the new clock time" {
  play(() => {
    approve_as_it_is(march_ready().1)
    expect following_key().is_empty()
    (maryam, imam) = meet_on(12, at(18, 1))
    change_rule(maryam, :maghrib, :follows(2))
    approve_as_it_is(imam)
    tab = open_tab("/")
    expect tab.texts(css(".next-change p"))
      == ["Maghrib moves from 18:00 to 2 minutes after it begins, which that day is 17:59"]
    expect tab.is_visible("From 13 March, 2 minutes after it begins (17:59 that day)")
    tab.close()

    expect today_at(13, at(17, 0), ".slots [aria-current] :is(.gathering, .follows, .badge)")
      == ["Gathering 17:59", "Gathers 2 minutes after it begins", "New today, was fixed at 18:00"]
  })
}

test "a prayer follows by 0 to 240 minutes" {
  play(() => {
    (maryam, _) = march_ready()
    (typed, is_saved) = each((-1, false), (0, true), (240, true), (241, false))
    tab = maryam.open_tab(march_address)
    tab.type("Isha's kind of rule", "follows")
    tab.type("Isha's minutes to follow by", "{typed}")
    tab.click("Save Isha's rule")
    expect (figures_of(maryam).rules.isha is :follows(minutes) and minutes == typed) == is_saved
    expect tab.has_text(css("#prayer-isha"), "Enter from 0 to 240 minutes.") != is_saved
  })
}

test "a correction can't follow into the past, and held gatherings keep the rule that they had" {
  play(() => {
    approve_as_it_is(march_ready().1)
    var (maryam, imam) = meet_on(12, at(17, 59))
    change_rule(maryam, :maghrib, :follows(2))
    for minute in [at(17, 59), at(18, 0)] {
      if minute > at(17, 59) { wait_until(12, minute) }
      tab = imam.open_tab(march_address)
      expect status_in(tab) == "In progress"
      expect tab.texts(css(".obstacles li")) == [
        "On 12 March, Maghrib would gather at 17:58, which has already passed. Change the figures, or wait until that gathering has been held as it's published.",
      ]
      tab.close()
    }

    wait_until(12, at(18, 1))
    approve_as_it_is(imam)
    expect published_runs(:maghrib) == ["1–12 18:00", "13–31 2 minutes after it begins"]
    expect published_times(:maghrib, [12, 13]) == ["18:00", "17:59"]

    (maryam, imam) = meet_on(20, at(9, 0))
    change_delay(maryam, :maghrib, 3, 20)
    approve_as_it_is(imam)
    if each(false, true) {
      kill()
      start([])
    }

    expect published_runs(:maghrib)
      == ["1–12 18:00", "13–19 2 minutes after it begins", "20–28 18:15", "29–31 18:30"]
    expect published_times(:maghrib, [19]) == ["18:05"]
    expect marked_days(:maghrib) == ["Sat 13", "Sat 20", "Mon 29"]
    expect following_key() == ["Maghrib gathers 2 minutes after it begins on 13–19 March."]
  })
}

test "an approval is refused if a gathering that he saw following has been held as a shared one" {
  play(() => {
    publish_march()
    (maryam, imam) = meet_on(9, at(12, 29))
    change_rule(maryam, :dhuhr, :follows(20))  // That's still 12:30.
    opened = open_month(imam)
    wait_until(9, at(12, 31))
    expect imam.send(Server.approval.approve(march, opened)) fails e
      and e.code == "changed_elsewhere"
    approve_as_it_is(imam)
    expect published_runs(:dhuhr) == ["1–9 12:30", "10–31 20 minutes after it begins"]
  })
}

test "typing over a following gathering's earliest time moves it only if it hasn't been held" {
  play(() => {
    (earlier, judge) = march_ready()
    change_rule(earlier, :maghrib, :follows(5))
    approve_as_it_is(judge)
    (maryam, imam) = meet_on(9, at(17, 59))
    for date in [9, 10] { set_time(maryam, date, :maghrib, at(17, 57)) }
    approve_as_it_is(imam)
    expect published_times(:maghrib, [9, 10]) == ["17:58", "18:02"]
  })
}
