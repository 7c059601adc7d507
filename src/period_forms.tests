// Scenes in which staff add, alter and remove periods through the page.
import calls { Edit, Seen }
import test_tabs { BrowserTab, css }
import server/scenarios { wait }
import ../share/samples { delays, march, period, ramadan }
import ./main { play }
import ./scenes {
  approve_as_it_is, charted_runs, figures_of, march_ready, put_period, runs_address, signed_in,
}
import ./worksheets

with scenarios, test_tabs

// Types a period in which Fajr follows by 10, and doesn't save it.
fn begin_period(tab: BrowserTab, first: Str, last: Str) {
  tab.click("Add a period for Fajr")
  tab.type("Fajr period's first date", first)
  tab.type("Fajr period's last date", last)
  tab.type("Fajr period's kind of rule", "follows")
  tab.type("Fajr period's minutes to follow by", "10")
}

test "a period is tried on the chart, saved once though the reply is lost, altered and removed" {
  play(() => {
    (maryam, _) = march_ready()
    tab = maryam.open_tab(runs_address)
    begin_period(tab, "Mon 1", "Tue 9")
    expect charted_runs(tab, :fajr)
      == ["1–9 10 minutes after it begins", "10–23 05:00", "24–31 04:30"]
    expect tab.is_visible("Not saved") and figures_of(maryam).periods.fajr.is_empty()
    tab.set_network(:lost_reply(1))
    tab.click("Save Fajr's period")
    wait(10s)
    expect figures_of(maryam).periods.fajr == [ramadan]
    expect tab.texts(css(".periods li > span")) == ["1–9 March: follows its start by 10 minutes"]
    expect not tab.is_visible("Not saved") and tab.count(css(".period-form")) == 0

    tab.click("Alter Fajr's period on 1–9 March")
    tab.type("Fajr period's first date", "Tue 2")
    tab.type("Fajr period's kind of rule", "shares")
    tab.type("Fajr period's shortest delay", "0")
    tab.type("Fajr period's longest delay", "16")
    expect charted_runs(tab, :fajr) == ["1 05:15", "2–23 05:00", "24–31 04:30"]
    tab.click("Save Fajr's period")
    expect figures_of(maryam).periods.fajr == [period(2, 9, delays(0, 16))]
    expect not tab.is_visible("Not saved") and tab.count(css(".period-form")) == 0

    tab.click("Remove Fajr's period on 2–9 March")
    tab.click("Remove it")
    expect figures_of(maryam).periods.fajr.is_empty()
    expect charted_runs(tab, :fajr) == ["1–16 05:15", "17–31 04:45"]
  })
}

test "a new period starts with the month's rule" {
  play(() => {
    tab = march_ready().0.open_tab(runs_address)
    tab.click("Add a period for Maghrib")
    expect tab.value("Maghrib period's shortest delay") == "3"
    expect tab.value("Maghrib period's longest delay") == "20"
  })
}

test "a period that runs backwards is explained, and so is one that overlaps a colleague's unseen" {
  play(() => {
    (maryam, _) = march_ready()
    (admin, tab) = (signed_in("admin"), maryam.open_tab(runs_address))
    (first, last, reason) = each(
      ("Fri 12", "Wed 10", "A period can't end before it begins."),
      ("Tue 9", "Fri 12", "Fajr already has a period on 1–9 March, and its periods can't overlap."),
    )
    begin_period(tab, first, last)
    tab.set_network(:late_request(5s), optional: true)  // A backwards one is never sent.
    tab.click("Save Fajr's period")
    put_period(admin, :fajr, ramadan)
    wait(15s)
    expect tab.has_text(css(".period-form"), reason)
    expect figures_of(maryam).periods.fajr == [ramadan]
  })
}

test "a period that's half typed is still there after a detour, until it's canceled" {
  play(() => {
    (maryam, _) = march_ready()
    is_new = each(true, false)
    if not is_new { put_period(maryam, :fajr, period(1, 9, :follows(5))) }
    tab = maryam.open_tab(runs_address)
    saved_runs = charted_runs(tab, :fajr)
    if is_new {
      begin_period(tab, "Mon 1", "Tue 9")
    } else {
      tab.click("Alter Fajr's period on 1–9 March")
      tab.type("Fajr period's minutes to follow by", "10")
    }

    if each(true, false) { tab.reload() } else { tab.click("Timetable and notice") }
    wait(3s)
    tab.click("Delays and runs")
    expect tab.value("Fajr period's minutes to follow by") == "10"
    expect charted_runs(tab, :fajr)[0] == "1–9 10 minutes after it begins"

    tab.click("Cancel Fajr's period")
    expect charted_runs(tab, :fajr) == saved_runs and not tab.is_visible("Not saved")
    tab.reload()
    expect tab.count(css(".period-form")) == 0
  })
}

test "a colleague's change to the period that's being altered isn't undone unseen" {
  play(() => {
    (maryam, _) = march_ready()
    put_period(maryam, :fajr, ramadan)
    (admin, tab) = (signed_in("admin"), maryam.open_tab(runs_address))
    tab.click("Alter Fajr's period on 1–9 March")
    tab.type("Fajr period's minutes to follow by", "12")
    theirs = period(1, 9, :follows(17))
    _ = admin.send(Server.worksheets.alter_period(march, :fajr, 0, Edit.of(ramadan, theirs)))
    wait(3s)
    tab.click("Save Fajr's period")
    expect figures_of(maryam).periods.fajr == [theirs] and tab.has_text(css(".period-form"), "17")

    admin.send(Server.worksheets.remove_period(march, :fajr, Seen.of(theirs)))
    wait(3s)
    expect charted_runs(tab, :fajr) == ["1–16 05:15", "17–31 04:45"]
      and tab.count(css(".period-form")) == 0
  })
}

test "a delay that's suggested for a period is tried and saved there" {
  play(() => {
    (maryam, _) = march_ready()
    put_period(maryam, :asr, period(1, 9, delays(15, 50)))
    tab = maryam.open_tab(runs_address)
    expect tab.texts(css("#prayer-asr .saving"))
      == ["For the period on 1–9 March, a longest delay of 55 minutes would mean no changes."]
    tab.click("Alter Asr's period on 1–9 March")
    tab.type("Asr period's longest delay", "55")
    expect tab.texts(css("#prayer-asr .badge")) == ["No changes", "Not saved"]
    tab.click("Save Asr's period")
    expect charted_runs(tab, :asr) == ["1–31 16:15"]
    expect figures_of(maryam).periods.asr == [period(1, 9, delays(15, 55))]
  })
}

test "rules, periods and what visitors are told of them fit a phone" {
  set_time_limit(2m)
  play(() => {
    (maryam, imam) = march_ready()
    put_period(maryam, :maghrib, period(1, 1, :follows(10)))
    put_period(maryam, :maghrib, period(2, 9, :follows(30)))
    put_period(maryam, :isha, period(1, 1, :follows(240)))
    put_period(maryam, :asr, period(1, 9, delays(15, 50)))
    approve_as_it_is(imam)
    wait(24h)
    tab = signed_in("maryam").open_tab(runs_address)
    tab.resize(360, 800)
    tab.click("Alter Asr's period on 1–9 March")
    expect tab.bounding_boxes(css(".prayer-card :is(select, input, button, li)"))
      .all(box => box.x + box.width <= 360.0)
    for address in [runs_address, "/", "/timetable"] {
      tab.visit(address)
      expect not tab.overflows_horizontally(css("html"))
    }
  })
}
