// Scenes in which a published month is corrected after it has begun.
import calls { Edit }
import test_tabs { css, open_tab }
import server/scenarios { kill, start, wait }
import ../share/figures { Figures }
import ../share/samples { at, march }
import ../share/timetable { Timetable }
import ./approval
import ./main { play }
import ./months
import ./scenes {
  approve_as_it_is, change_delay, meet_on, ninth_has_passed, open_month, publish_march,
  published_runs, set_time, set_zone, visitors_march, wait_until, withdraw_as_it_is,
}
import ./worksheets

with scenarios, test_tabs

test "a correction in the morning starts that day, and visitors are told that it's new" {
  play(() => {
    publish_march()
    (maryam, imam) = meet_on(9, at(9, 0))
    change_delay(maryam, :dhuhr, 40, 60)
    approve_as_it_is(imam)
    expect published_runs(:dhuhr) == ["1–8 12:30", "9–31 13:00"]
    expect open_tab("/").texts(css(".outlook span")) == ["New today, was 12:30"]
  })
}

test "a gathering isn't moved to a time that has passed" {
  play(() => {
    publish_march(shortest_dhuhr_delay: 40)
    (maryam, imam) = meet_on(9, at(12, 35))
    change_delay(maryam, :dhuhr, 15, 35)
    approve_as_it_is(imam)
    expect published_runs(:dhuhr) == ["1–8 13:00", "9–31 12:45"]
    expect open_tab("/").texts(css(".upcoming")) == ["Next gathering Dhuhr 12:45 in 10 min"]
  })
}

test "a correction after the gathering starts tomorrow, and stays through the next and a restart" {
  play(() => {
    publish_march()
    var (maryam, imam) = meet_on(9, at(14, 0))
    change_delay(maryam, :dhuhr, 40, 60)
    approve_as_it_is(imam)
    expect published_runs(:dhuhr) == ["1–9 12:30", "10–31 13:00"]
    tab = open_tab("/")
    expect tab.texts(css(".next-change"))
      == ["Next change: Wednesday 10 March, tomorrow Dhuhr moves from 12:30 to 13:00"]
    tab.close()

    (maryam, imam) = meet_on(20, at(9, 0))
    expect maryam.send(Server.months.one(march)).status is :approved
    change_delay(maryam, :dhuhr, 15, 25)
    approve_as_it_is(imam)
    kill()
    start([])
    expect published_runs(:dhuhr) == ["1–9 12:30", "10–19 13:00", "20–31 12:30"]
  })
}

test "an approval is refused if a gathering that it would move has been held since he opened it" {
  play(() => {
    publish_march()
    (maryam, imam) = meet_on(9, at(12, 29))
    change_delay(maryam, :dhuhr, 40, 60)
    opened = open_month(imam)
    if each(true, false) {
      wait(119s)
      imam.send(Server.approval.approve(march, opened))
      expect published_runs(:dhuhr) == ["1–8 12:30", "9–31 13:00"]
    } else {
      wait_until(9, at(12, 31))
      expect imam.send(Server.approval.approve(march, opened)) fails e
        and e.code == "changed_elsewhere"
      expect published_runs(:dhuhr) == ["1–31 12:30"]
      approve_as_it_is(imam)
      expect published_runs(:dhuhr) == ["1–9 12:30", "10–31 13:00"]
    }
  })
}

test "time passing refuses an approval just when it alters an earliest time that he saw" {
  play(() => {
    publish_march()
    (maryam, imam) = meet_on(9, at(12, 29))
    date = each(8, 9, 10)
    set_time(maryam, date, :dhuhr, at(12, 12))
    opened = open_month(imam)
    wait_until(9, at(12, 31))
    expect (imam.post_call(Server.approval.approve(march, opened)).status() == 200) == (date != 9)
  })
}

test "what's typed over held days blocks nothing, and visitors never see it" {
  play(() => {
    publish_march()
    before = visitors_march()
    (maryam, imam) = meet_on(9, at(9, 0))
    set_time(maryam, 3, :dhuhr, each(some(at(12, 40)), none))
    set_time(maryam, 3, :maghrib, at(18, 58))
    set_time(maryam, 9, :sunrise, at(6, 5))
    _ = maryam.send(Server.worksheets.set_notice(march, Edit.of("", "No parking")))
    approve_as_it_is(imam)
    expect imam.send(Server.months.one(march)).status is :approved
    expect visitors_march()
      == Timetable { ..before, figures: Figures { ..before.figures, notice: "No parking" } }

    later = meet_on(each(10, 31), at(23, 0)).1.send(Server.months.one(march))
    expect later.status is :approved and later.proposed == visitors_march()
  })
}

test "the last held time lasts until the figures no longer allow it" {
  play(() => {
    publish_march()
    (maryam, imam) = meet_on(9, at(9, 0))
    for date in 20..=31 { set_time(maryam, date, :dhuhr, at(12, 20)) }
    approve_as_it_is(imam)
    expect published_runs(:dhuhr) == ["1–19 12:30", "20–31 12:45"]
  })
}

test "if a gathering has no quarter hour left, the month waits until it has been held" {
  play(() => {
    publish_march(shortest_dhuhr_delay: 40)
    (maryam, imam) = meet_on(9, at(12, 30))
    change_delay(maryam, :dhuhr, 15, 25)
    opened = open_month(imam)
    wait_until(9, each(at(12, 35), at(13, 0)))
    expect imam.send(Server.months.one(march)).status is :unfinished
    expect imam.send(Server.approval.approve(march, opened)) fails e
      and e.message == ninth_has_passed

    wait_until(9, at(13, 1))
    approve_as_it_is(imam)
    expect published_runs(:dhuhr) == ["1–9 13:00", "10–31 12:30"]
  })
}

test "a month that has been withdrawn is planned whole" {
  play(() => {
    publish_march()
    (maryam, imam) = meet_on(9, at(9, 0))
    withdraw_as_it_is(imam)
    change_delay(maryam, :dhuhr, 40, 60)
    approve_as_it_is(imam)
    expect published_runs(:dhuhr) == ["1–31 13:00"]
  })
}

test "what has been held goes by the time zone that's set at the time" {
  play(() => {
    publish_march()
    (maryam, imam) = meet_on(9, at(9, 0))
    set_zone("Asia/Dhaka")
    change_delay(maryam, :dhuhr, 40, 60)
    approve_as_it_is(imam)
    expect published_runs(:dhuhr) == ["1–9 12:30", "10–31 13:00"]
  })
}

test "typing over a held day after he has opened the month still has him look again" {
  play(() => {
    publish_march()
    (maryam, imam) = meet_on(9, at(9, 0))
    change_delay(maryam, :dhuhr, 40, 60)
    opened = open_month(imam)
    set_time(maryam, 3, :dhuhr, at(12, 40))
    expect imam.send(Server.approval.approve(march, opened)) fails e
      and e.message.starts_with("Staff changed the figures")
    approve_as_it_is(imam)
  })
}
