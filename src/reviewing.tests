// Scenes in which the imam reviews a month through the page.
import test_tabs { css }
import server/scenarios { becomes_true, wait }
import ../share/samples { april, at, sharing }
import ./main { play }
import ./scenes {
  approve_as_it_is, approve_by_page, change_delay, figures_of, fill, march_address, march_ready,
  meet_on, ninth_has_passed, preview_address, publish_march, published, published_runs, set_time,
  signed_in, status_in, wait_until,
}

with scenarios, test_tabs

test "the imam approves a month, though the reply is lost, and later withdraws it" {
  play(() => {
    (_, imam) = march_ready()
    tab = imam.open_tab(march_address)
    expect status_in(tab) == "Waiting for the imam"
    expect tab.is_visible("4 changes in the month, the fewest that these delays allow.")
    tab.set_network(:lost_reply(1))
    approve_by_page(tab)
    wait(10s)
    expect status_in(tab) == "Approved" and not tab.is_visible("Approve March 2027")
    expect tab.is_visible("Visitors see what yusuf approved on 1 March at 09:00.")

    tab.click("Withdraw from visitors")
    tab.click("Withdraw it")
    expect published(imam) is none and tab.is_visible("Visitors can't see this month.")
  })
}

test "a change while he's reading is listed, and he can't approve until he has seen it" {
  play(() => {
    (maryam, imam) = march_ready()
    tab = imam.open_tab(march_address)
    change_delay(maryam, :dhuhr, 45, 60)
    wait(3s)
    tab.click("Timetable and notice")
    expect tab.is_disabled("Approve March 2027")
    expect tab.texts(css(".stale li"))
      == ["Dhuhr's delay: 15–60 → 45–60 minutes", "Dhuhr, 1–31 March: 12:30 → 13:00"]

    tab.click("I've seen the changes")
    approve_by_page(tab)
    expect published(imam)?.dhuhr == sharing(31, at(13, 0))
  })
}

test "a change that's undone while he's reading still has to be seen" {
  play(() => {
    (maryam, imam) = march_ready()
    tab = imam.open_tab(march_address)
    for shortest in [45, 15] {
      change_delay(maryam, :dhuhr, shortest, 60)
      wait(3s)
    }

    expect tab.texts(css(".stale li")) == ["The figures were changed, and then changed back."]
    expect tab.is_disabled("Approve March 2027") and tab.is_disabled("Send back to staff")

    tab.click("I've seen the changes")
    approve_by_page(tab)
    expect published_runs(:dhuhr) == ["1–31 12:30"]
  })
}

test "a change while he's being asked to confirm has his approval refused" {
  play(() => {
    (maryam, imam) = march_ready()
    tab = imam.open_tab(march_address)
    tab.click("Approve March 2027")
    set_time(maryam, 9, :dhuhr, at(12, 11))
    wait(3s)
    tab.click("Approve and publish")
    expect tab.has_text(css("body"), "Staff changed the figures after you opened them")
    expect tab.texts(css(".stale li")) == ["Dhuhr on 9 March: 12:10 → 12:11"]
    expect published(imam) is none
  })
}

test "after a correction, he's shown what differs from the published month" {
  play(() => {
    (maryam, imam) = march_ready()
    approve_as_it_is(imam)
    set_time(maryam, 9, :dhuhr, at(12, 11))
    tab = imam.open_tab(march_address)
    expect status_in(tab) == "Waiting for the imam" and tab.is_visible("No gathering would move.")

    set_time(maryam, 9, :dhuhr, at(12, 16))
    tab.reload()
    expect tab.texts(css(".since-approval li"))
      == ["Dhuhr on 9 March: 12:10 → 12:16", "Dhuhr, 1–31 March: 12:30 → 12:45"]
    tab.click("Timetable and notice")
    expect tab.texts(css("tbody tr"))[8].contains("12:16 12:45")

    set_time(maryam, 9, :dhuhr, at(12, 10))
    expect becomes_true(3s, () => status_in(tab) == "Approved")
  })
}

test "staff write a notice and preview the timetable, but aren't offered the approval" {
  play(() => {
    (maryam, imam) = march_ready()
    tab = maryam.open_tab(preview_address)
    tab.type("Notice for visitors", "Jumu'ah is at 13:00")
    tab.click("Save the notice")
    expect figures_of(maryam).notice == "Jumu'ah is at 13:00"
    expect tab.texts(css("tbody mark")) == ["18:15", "04:45", "16:30", "18:30"]
    expect tab.count(css(".standing button")) == 0
    expect imam.open_tab(march_address).is_visible("Jumu'ah is at 13:00")
  })
}

test "a month that's unfinished or has ended offers the imam nothing to press" {
  play(() => {
    (maryam, imam) = march_ready()
    set_time(maryam, 9, :asr, none)
    tab = imam.open_tab(march_address)
    expect status_in(tab) == "In progress" and tab.is_visible("1 time still to be typed in.")
    expect not tab.is_visible("Approve March 2027")
    tab.close()

    set_time(maryam, 9, :asr, at(15, 28))
    wait(24h * 31)
    later = signed_in("yusuf").open_tab(march_address)
    expect later.is_visible("This month has ended, so it can't be changed.")
    expect status_in(later) == "Ended unapproved"
    expect later.count(css(".standing button")) == 0
  })
}

test "a month that's sent back shows staff why, and waits for him again once they've changed it" {
  play(() => {
    (maryam, imam) = march_ready()
    (study, office) = (imam.open_tab(march_address), maryam.open_tab(march_address))
    study.click("Send back to staff")
    study.type("What should they change?", "Dhuhr at 13:00, please.")
    study.click("Send it back")
    expect becomes_true(3s, () => status_in(office) == "Sent back")
    expect office.texts(css(".remark"))
      == ["Dhuhr at 13:00, please. Sent back by yusuf on 1 March at 09:00"]

    change_delay(maryam, :dhuhr, 45, 60)
    expect becomes_true(3s, () => status_in(office) == "Waiting for the imam")
    expect office.is_visible("Dhuhr at 13:00, please.")
    approve_as_it_is(imam)
    change_delay(maryam, :dhuhr, 45, 61)
    office.reload()
    expect office.count(css(".remark")) == 0
  })
}

test "if a gathering is held while he's being asked to confirm, he has to look again" {
  play(() => {
    publish_march()
    (maryam, imam) = meet_on(9, at(12, 29))
    change_delay(maryam, :dhuhr, 40, 60)
    set_time(maryam, 9, :dhuhr, at(12, 12))
    tab = imam.open_tab(march_address)
    expect tab.has_text(css(".since-approval"), "Dhuhr, 9–31 March: 12:30 → 13:00")
    tab.click("Approve March 2027")
    wait_until(9, at(12, 31))
    wait(3s)
    tab.click("Approve and publish")
    expect tab.has_text(css("body"), "or one has been held, so nothing was saved")
    expect tab.texts(css(".stale li")) == [
      "Dhuhr on 9 March: 12:12 → 12:10",
      "Dhuhr, 9 March: 13:00 → 12:30",
      "Time has passed. A gathering can't be moved once it's held, or into the past.",
    ]

    tab.click("I've seen the changes")
    approve_by_page(tab)
    expect published_runs(:dhuhr) == ["1–9 12:30", "10–31 13:00"]
    expect tab.is_visible(
      "1 change in the month, the fewest that these delays and the gatherings already held allow."
    )
    expect status_in(tab) == "Approved" and tab.count(css(".stale")) == 0
  })
}

test "staff and the imam are told when a gathering has no quarter hour left, until it's held" {
  play(() => {
    publish_march(shortest_dhuhr_delay: 40)
    (maryam, imam) = meet_on(9, at(13, 0))
    change_delay(maryam, :dhuhr, 15, 25)
    (office, study) = (maryam.open_tab(march_address), imam.open_tab(march_address))
    for tab in [copy office, copy study] {
      expect status_in(tab) == "In progress"
        and tab.texts(css(".obstacles li")) == [ninth_has_passed]
      expect tab.count(css(".blocked")) == 1
    }

    expect becomes_true(70s, () => status_in(study) == "Waiting for the imam")
    expect study.count(css(".obstacles")) == 0 and study.has_text(css(".stale"), "Time has passed.")
  })
}

test "a withdrawal shows him what planning the whole month would move" {
  play(() => {
    publish_march()
    (maryam, imam) = meet_on(9, at(9, 0))
    change_delay(maryam, :dhuhr, 40, 60)
    tab = imam.open_tab(march_address)
    tab.click("Withdraw from visitors")
    tab.click("Withdraw it")
    expect tab.texts(css(".stale li"))
      == ["Dhuhr, 1–8 March: 12:30 → 13:00", "The month has been withdrawn."]
  })
}

test "once a gathering has been held, he's warned that a withdrawn month is planned whole" {
  play(() => {
    publish_march()
    tab = signed_in("yusuf").open_tab(march_address)
    tab.click("Withdraw from visitors")
    expect tab.has_text(css("dialog"), "It would then be planned whole")
  })
}

test "he isn't warned of that before the month's first gathering" {
  play(() => {
    (maryam, imam) = march_ready()
    fill(maryam, april)
    approve_as_it_is(imam, april)
    tab = imam.open_tab("/months/2027-04")
    tab.click("Withdraw from visitors")
    expect tab.has_text(css("dialog"), "Visitors will have no times for this month")
    expect not tab.has_text(css("dialog"), "planned whole")
  })
}
