import calls { Edit }
import test_tabs { css, open_tab }
import server/scenarios { wait }
import ../share/samples { april, at, march }
import ./main { play }
import ./scenes {
  approve_as_it_is, change_delay, fill, invited, march_ready, sign_in_by_form, signed_in,
  staff_member,
}
import ./worksheets { TimeEdit }

with scenarios, test_tabs

test "a new mosque's admin signs in, and is told where to begin" {
  play(() => {
    tab = open_tab("/")
    tab.click("Staff sign-in")
    sign_in_by_form(tab, "admin", "a-password")
    expect tab.is_visible("Visitors have no times for today.")
    expect tab.count(css(".month-cards li"), showing: "Not started") == 6
    tab.click("name the mosque and choose its time zone")
    expect tab.address() == "/mosque"
  })
}

test "the overview says where each month stands" {
  play(() => {
    (maryam, imam) = march_ready()
    approve_as_it_is(imam)
    fill(maryam, april)
    change_delay(maryam, :asr, 15, 55)
    one_time = TimeEdit { day: 0, mark: :fajr, was: none, now: at(6, 0) }
    maryam.send(Server.worksheets.set_times(YearMonth { year: 2028, month: 2 }, [one_time]))

    tab = imam.open_tab("/months")
    expect tab.texts(css(".coverage")) == ["Visitors have times up to Wednesday 31 March."]
    expect tab.texts(css(".month-cards li")) == [
      "March 2027 Waiting for the imam 3 changes of gathering time An earlier version is published",
      "April 2027 Waiting for the imam 4 changes of gathering time",
      "May 2027 Not started No times yet",
      "June 2027 Not started No times yet",
      "July 2027 Not started No times yet",
      "August 2027 Not started No times yet",
      "February 2028 In progress 144 times to type in",
    ]
  })
}

test "the overview warns in the last week that's approved, and then lists that month as ended" {
  play(() => {
    approve_as_it_is(march_ready().1)
    wait(24h * 24)
    tab = signed_in("maryam").open_tab("/months")
    expect tab.texts(css(".coverage")) == ["Visitors' times run out after Wednesday 31 March."]
    tab.close()

    wait(24h * 7)
    shown = signed_in("maryam").send(Server.months.overview())
    expect shown.covered_until is none and shown.coming[0].month == april
    expect shown.ended.map(it => (it.month, it.status)) == [(march, :approved)]
  })
}

test "however many months have been begun, the overview lists just the nearest" {
  play(() => {
    maryam = staff_member()
    begun = march.through(YearMonth { year: 2032, month: 2 })
    for month in begun {
      _ = maryam.send(Server.worksheets.set_notice(month, Edit.of("", "Hello")))
    }

    expect maryam.send(Server.months.overview()).coming.map(it => it.month) == begun[..30]

    // It's now May 2028.
    wait(24h * 440)
    later = signed_in("maryam").send(Server.months.overview())
    expect later.coming.map(it => it.month) == begun[14..44]
    expect later.ended.map(it => it.month) == begun[2..14].reversed()
  })
}

test "a member isn't offered the planning screens, and is told why if they go there" {
  play(() => {
    tab = invited("omar").0.open_tab("/months")
    expect tab.texts(css("nav a")) == ["Today", "Timetable"]
    expect tab.is_visible("Only the imam and staff can see a month's figures.")
  })
}

test "the first and last months of the calendar can be opened" {
  play(() => {
    (address, title) = each(("0000-01", "January 0"), ("9999-12", "December 9999"))
    admin = signed_in("admin")
    for tab in [
      admin.open_tab("/months/{address}?tab=preview"),
      admin.open_tab("/timetable/{address}"),
    ] {
      expect tab.texts(css("h1")) == [title]
    }
  })
}

test "a Jumu'ah that the clocks skip is pointed out in Dhuhr's place" {
  // Samoa left out Friday 30 December 2011.
  var typed = samples.sample(YearMonth { year: 2011, month: 12 })
  typed.days[29].jumuah = samples.at(13, 20)
  lines =
    skipped_gatherings(MosqueClock("Pacific/Apia"), typed, samples.no_past, samples.no_precedents)
  expect lines.size == 5
    and lines[1] == "Jumu'ah on 30 December gathers at 13:20, which the mosque's clocks skip."
}
