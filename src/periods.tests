// Scenes in which a prayer has its own rule for some days. samples.tests has the figures.
import calls { Edit, Seen }
import tasks
import test_tabs { css, open_tab }
import server/scenarios { kill, start }
import ../share/samples { april, at, delays, drifted_april, march, period, ramadan, sample }
import ./approval
import ./main { play }
import ./scenes {
  approve_as_it_is, change_rule, figures_of, following_key, march_address, march_ready, marked_days,
  meet_on, open_month, published, published_runs, published_times, put_period, signed_in,
  staff_member, today_at, type_in, wait_until,
}
import ./worksheets

with scenarios, test_tabs

test "Fajr follows through Ramadan, and visitors are told when it goes back to a fixed time" {
  play(() => {
    (maryam, imam) = march_ready()
    put_period(maryam, :fajr, ramadan)
    approve_as_it_is(imam)
    kill()
    start([])
    expect published_runs(:fajr) == ["1–9 10 minutes after it begins", "10–23 05:00", "24–31 04:30"]
    expect published_times(:fajr, [1, 9]) == ["05:10", "04:54"]
    expect marked_days(:fajr) == ["Wed 10", "Wed 24"]
    expect following_key() == ["Fajr gathers 10 minutes after it begins on 1–9 March."]

    wait_until(5, at(9, 0))
    tab = open_tab("/")
    expect tab.texts(css(".next-change")) == [
      "Next change: Wednesday 10 March, in 5 days Fajr moves from 10 minutes after it begins to 05:00",
    ]
    expect tab.is_visible("Fixed at 05:00 from 10 March") and tab.count(css(".slots .badge")) == 0
    tab.close()

    expect today_at(10, at(4, 0), ".slots [aria-current] :is(.gathering, .follows, .badge)")
      == ["Gathering 05:00", "New today, was 10 minutes after it begins"]
  })
}

test "a switch is marked and announced, though the clock time stays" {
  play(() => {
    (maryam, imam) = march_ready()
    put_period(maryam, :dhuhr, period(10, 12, :follows(20)))
    approve_as_it_is(imam)
    expect published_times(:dhuhr, [9, 10, 12, 13]) == ["12:30", "12:30", "12:30", "12:30"]
    expect marked_days(:dhuhr) == ["Wed 10", "Sat 13"]
    expect open_tab("/").texts(css(".next-change p"))
      == ["Dhuhr moves from 12:30 to 20 minutes after it begins, which that day is 12:30"]
  })
}

test "following by other minutes is announced, and is new on the day" {
  play(() => {
    (maryam, imam) = march_ready()
    change_rule(maryam, :maghrib, :follows(5))
    put_period(maryam, :maghrib, period(20, 31, :follows(10)))
    approve_as_it_is(imam)

    expect today_at(19, at(9, 0), ".next-change :is(h2, p)") == [
      "Next change: Saturday 20 March, tomorrow",
      "Maghrib moves from 5 minutes after it begins to 10 minutes after it begins, which that day is 18:14",
    ]

    expect today_at(20, at(9, 0), ".slots li:nth-child(4) :is(.gathering, .badge)")
      == ["Gathering 18:14", "New today, was 5 minutes after it begins"]
  })
}

test "a period is refused, with the reason, if it overlaps one of that prayer's or leaves the month" {
  play(() => {
    (maryam, colleague) = (staff_member(), signed_in("admin"))
    put_period(maryam, :fajr, ramadan)
    expect put_period(colleague, :fajr, period(9, 12, :follows(5))) fails e
      and e.message == "Fajr already has a period on 1–9 March, and its periods can't overlap."
    for outside in [period(0, 3, :follows(5)), period(29, 31, :follows(5))] {
      expect put_period(colleague, :fajr, outside, april) fails e
        and e.message == "A period has to begin and end in April 2027."
    }

    backwards = colleague.post(
      "/_calls/worksheets/add_period",
      `{"month":"2027-03","prayer":"fajr","period":{"first_day":11,"last_day":9,"rule":{"follows":5}}}`,
    )
    expect backwards.status() == 400 and backwards.contains("A period can't end before it begins.")

    put_period(colleague, :fajr, period(10, 12, :follows(5)))
    put_period(colleague, :isha, period(9, 12, :follows(5)))
    expect figures_of(maryam).periods.fajr == [ramadan, period(10, 12, :follows(5))]
    expect figures_of(maryam).periods.isha == [period(9, 12, :follows(5))]
  })
}

test "of overlapping periods that are sent at once, just one is saved" {
  play(() => {
    simulate(only: [], () => {
      staff = ["ali", "bilal", "hana"].map(name => staff_member(name))
      replies = tasks.map_index(3, i => {
        put_period(staff[i], :fajr, period(20 + i, 20 + i, :follows(5)))
        staff[i].post_call(
          Server.worksheets.add_period(march, :fajr, period(1 + i, 9, :follows(5)))
        )
      })

      winner = replies.find_where(reply => reply.status() == 200) else panic("nobody saved")
      expect replies.count(reply => reply.contains("can't overlap")) == 2
      expect figures_of(staff[0]).periods.fajr.map(it => it.first_day) == [winner, 19, 20, 21]
    })
  })
}

test "a period can be altered over its own days, but not over another's" {
  play(() => {
    maryam = staff_member()
    (later, moved) = (period(20, 22, :follows(5)), period(5, 19, delays(10, 30)))
    for added in [later, ramadan] { put_period(maryam, :fajr, added) }
    too_long = Edit.of(ramadan, period(5, 20, :follows(10)))
    expect maryam.send(Server.worksheets.alter_period(march, :fajr, 0, too_long)) fails e
      and e.message.starts_with("Fajr already has a period on 20–22 March")
    expect figures_of(maryam).periods.fajr == [ramadan, later]
    _ = maryam.send(Server.worksheets.alter_period(march, :fajr, 0, Edit.of(ramadan, moved)))
    expect figures_of(maryam).periods.fajr == [moved, later]
  })
}

test "a period that a colleague has changed isn't altered or removed unseen" {
  play(() => {
    maryam = staff_member()
    put_period(maryam, :fajr, ramadan)
    theirs =
      each(period(1, 9, :follows(15)), period(1, 8, :follows(10)), period(2, 9, :follows(10)))
    _ = signed_in("admin")
      .send(Server.worksheets.alter_period(march, :fajr, 0, Edit.of(ramadan, theirs)))
    mine = Edit.of(ramadan, period(1, 10, :follows(10)))
    expect maryam.send(Server.worksheets.alter_period(march, :fajr, 0, mine)) fails _
    expect maryam.send(Server.worksheets.remove_period(march, :fajr, Seen.of(ramadan))) fails e
      and e.message.starts_with("Someone else has just altered or removed that period")
    expect figures_of(maryam).periods.fajr == [theirs]
  })
}

test "a period that's added and removed after he opened the month has his approval refused" {
  play(() => {
    (maryam, imam) = march_ready()
    opened = open_month(imam)
    put_period(maryam, :fajr, ramadan)
    maryam.send(Server.worksheets.remove_period(march, :fajr, Seen.of(ramadan)))
    expect figures_of(maryam) == sample()
    expect imam.send(Server.approval.approve(march, opened)) fails e
      and e.message.starts_with("Staff changed the figures")
    expect published(imam) is none
  })
}

test "following up to the minute when the next prayer begins blocks the month, and names the days" {
  play(() => {
    (maryam, imam) = march_ready()
    (too_late, in_time) = (period(20, 21, :follows(85)), period(20, 21, :follows(84)))
    put_period(maryam, :maghrib, too_late)
    tab = imam.open_tab(march_address)
    expect not tab.is_visible("Approve March 2027")
    expect tab.texts(css(".obstacles li")) == [
      "On 20 March, Maghrib would gather at 19:29, which isn't before Isha at 19:29. Check both times, or follow by fewer minutes.",
      "On 21 March, Maghrib would gather at 19:30, which isn't before Isha at 19:30. Check both times, or follow by fewer minutes.",
    ]

    _ = maryam.send(Server.worksheets.alter_period(march, :maghrib, 19, Edit.of(too_late, in_time)))
    approve_as_it_is(imam)
    expect published_times(:maghrib, [20, 21, 22]) == ["19:28", "19:29", "18:15"]
    expect marked_days(:maghrib) == ["Sun 14", "Sat 20", "Mon 22", "Mon 29"]
  })
}

test "a period's held days stay when it's removed, and the imam is shown what would change" {
  play(() => {
    (earlier, judge) = march_ready()
    put_period(earlier, :fajr, ramadan)
    approve_as_it_is(judge)
    (maryam, imam) = meet_on(5, at(9, 0))
    maryam.send(Server.worksheets.remove_period(march, :fajr, Seen.of(ramadan)))
    expect imam.open_tab(march_address).texts(css(".since-approval li"))[..2] == [
      "Fajr's period on 1–9 March is removed",
      "Fajr, 6–9 March: 10 minutes after it begins → 05:15",
    ]
    approve_as_it_is(imam)
    expect published_runs(:fajr) == ["1–5 10 minutes after it begins", "6–16 05:15", "17–31 04:45"]
    expect following_key() == ["Fajr gathers 10 minutes after it begins on 1–5 March."]
  })
}

test "a new month inherits the rules but no periods, and the next change looks into it" {
  play(() => {
    (maryam, imam) = march_ready()
    change_rule(maryam, :maghrib, :follows(5))
    put_period(maryam, :fajr, period(25, 31, :follows(10)))
    type_in(maryam, drifted_april())
    begun = figures_of(maryam, april)
    expect begun.rules == figures_of(maryam).rules and begun.periods == sample(april).periods

    has_period = each(false, true)
    if has_period { put_period(maryam, :fajr, period(1, 8, :follows(10)), april) }
    for month in [march, april] { approve_as_it_is(imam, month) }
    wait_until(31, at(9, 0))
    tab = open_tab("/")
    expect tab.texts(css(".slots li:nth-child(1) .outlook span"))
      == [if has_period { "Fixed at 04:00 from 9 April" } else { "Fixed at 04:15 from 1 April" }]
    expect tab.count(css(".slots li:nth-child(4) .outlook span")) == 0

    tab.visit("/timetable/2027-04")
    expect tab.count(css("tbody tr:first-of-type > :nth-last-child(6) mark"))
      == if has_period { 0 } else { 1 }
    expect tab.count(css("tbody tr > :nth-last-child(2) mark")) == 0
  })
}
