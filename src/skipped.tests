// Scenes on the night when the clocks go forward.
import calls
import test_tabs
import time
import tzdata
import server/scenarios { TestClient }
import ../share/clock
import ../share/prayers { Prayer }
import ../share/samples { at, delays, march, no_past, planned, sharing, steady }
import ../share/timetable { Precedent }
import ./main { play }
import ./months
import ./scenes {
  approve_as_it_is, change_delay, change_rule, doubts_in, published, runs_address, set_zone,
  staff_member, the_imam, type_in,
}

with scenarios, test_tabs

fn warnings_for(viewer: TestClient) -> List<Text> { doubts_in(viewer.open_tab(runs_address)) }

// These scenes type the same times all month, which is pointed out too when the clocks change.
fn unmoved_on(date: Int) -> List<Text> {
  Prayer.all.map(prayer => "{prayer.title} on {date} March hasn't moved with the clocks.")
}

test "a gathering that the clocks skip is pointed out, and doesn't stop an approval" {
  play(() => {
    skipped: List<Text> = ["Fajr on 28 March gathers at 03:15, which the mosque's clocks skip."]
    (zone, expected) =
      each(("Europe/Helsinki", skipped + unmoved_on(28)), ("Europe/London", unmoved_on(28)))

    set_zone(zone)
    var typed = steady()
    for edit day in typed.days { day.fajr = at(2, 50) }
    (maryam, imam) = (staff_member(), the_imam())
    type_in(maryam, typed)
    for person in [maryam, copy imam] { expect warnings_for(person) == expected }

    approve_as_it_is(imam)
    expect published(imam)?.fajr == sharing(31, at(3, 15))
  })
}

test "a following gathering is pointed out too, and the clocks make no change of it" {
  play(() => {
    set_zone("Europe/Helsinki")
    var typed = steady()
    for i, edit day in typed.days {
      day.fajr = if i < 28 { at(2, 55) } else { at(3, 55) }
    }

    maryam = staff_member()
    type_in(maryam, typed)
    change_rule(maryam, :fajr, :follows(7))
    expect warnings_for(maryam)
      .has("Fajr on 28 March gathers at 03:02, which the mosque's clocks skip.")
    expect maryam.send(Server.months.one(march)).proposed?.change_count() == 0
  })
}

// Watches the clock from before March until after it, and notes each quarter hour that it shows, as
// minutes from the month's start.
fn shown_in(zone_name: Str) -> Set<Int> {
  zone = tzdata.load(zone_name) else panic("no such zone")
  Set.of(List.filled_by(35 * 96, quarter => {
    local = zone.to_local(march.first_day().start_of_day() - 24h + 15m * quarter)
    time.days_between(march.first_day(), local.date) * 1440 + at(local.time.hour, local.time.minute)
  }))
}

test "just the gatherings that no clock shows are pointed out, even while the month is unfinished" {
  set_time_limit(2m)

  // Their clocks go forward at 23:00, 00:00, 01:00, 02:00 and 03:00, and the last two's don't.
  (zone, unmoved) = each(
    ("America/Nuuk", unmoved_on(28)),
    ("Asia/Beirut", unmoved_on(28)),
    ("Europe/London", unmoved_on(28)),
    ("America/New_York", unmoved_on(14)),
    ("Europe/Helsinki", unmoved_on(28)),
    ("America/Havana", List<Text>()),
    ("Asia/Dhaka", List<Text>()),
  )
  hour = each(0..=4)
  play(() => {
    set_zone(zone)
    var typed = steady().with_rule(:fajr, delays(0, 0))
    typed.rules.isha = delays(15, 15)
    for edit day in typed.days {
      day.fajr = at(hour, 0)
      day.isha = at(23 + min(hour, 3), 30)
    }

    if hour % 2 == 1 { typed.days[4].asr = none }
    shown = shown_in(zone)
    var expected = List<Text>()
    for prayer in Prayer.all {
      for day, gathering in timetable.plan_prayer(typed, prayer, Precedent {}, no_past) else [] {
        minute = typed.time_of(gathering, prayer, day) else panic("it's planned")
        if shown.has(day * 1440 + minute) { continue }
        expected.push(
          "{prayer.title} on {day + 1} March gathers at {clock.text(minute)}, which the mosque's clocks skip."
        )
      }
    }

    maryam = staff_member()
    type_in(maryam, typed)
    change_delay(maryam, :fajr, 0, 0)
    change_delay(maryam, :isha, 15, 15)
    expect warnings_for(maryam) == expected + unmoved
  })
}
