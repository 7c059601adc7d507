import tzdata
import ../share/figures { Figures }
import ../share/samples { april, at, march, no_precedents, sample }
import ./state { Approval, Stamp }

fn approved(months: [Figures]) -> Approvals {
  var approvals = state.State {}.approvals
  for figures in months {
    planned = timetable.plan(figures, no_precedents) else panic("the sample is complete")
    stamp = Stamp { user_id: "yusuf", at: Moment.epoch() }
    approvals.put(figures.month.first_day(), Approval {
      timetable: planned,
      revision: 1,
      approved: stamp,
    })
  }

  approvals
}

fn schedule_at(utc: Str, months: [Figures] = [sample()], zone_name: Str = "UTC") -> Schedule {
  zone = tzdata.load(zone_name) else panic("no such zone")
  now = time.parse("2027-{utc}Z") else panic("not a time")
  schedule(approved(months), zone, now) else panic("that month isn't approved")
}

fn on(month: Int, day: Int) -> Date { Date { year: 2027, month, day } }

fn next_up(shown: Schedule) -> (Prayer, Int)? {
  shown.upcoming.map(it => (it.prayer, it.minutes_left))
}

test "the next change is the first after today, and today's own is shown as new" {
  expect schedule_at("03-13T23:59:00").next_changes
    == [Change { prayer: :maghrib, date: on(3, 14), from: at(18, 0), to: at(18, 15) }]
  on_14th = schedule_at("03-14T00:00:00")
  expect on_14th.next_changes
    == [Change { prayer: :fajr, date: on(3, 17), from: at(5, 15), to: at(4, 45) }]
  expect on_14th.slots.map(it => it.yesterday) == [none, none, none, at(18, 0), none]
}

test "a change is found in the next month, but not beyond one that isn't approved" {
  both = schedule_at("03-30T12:00:00", [sample(), sample(april)])
  expect both.next_changes.map(it => (it.prayer, it.date))
    == [(:fajr, on(4, 1)), (:asr, on(4, 1)), (:maghrib, on(4, 1))]
  expect both.known_until == on(4, 30)

  with_gap = schedule_at("03-30T12:00:00", [sample(), sample(YearMonth { year: 2027, month: 5 })])
  expect with_gap.next_changes.is_empty() and with_gap.known_until == on(3, 31)
}

test "a gathering is the next one until its minute is over" {
  expect next_up(schedule_at("03-01T12:28:30")) == (:dhuhr, 2)
  expect next_up(schedule_at("03-01T12:30:59")) == (:dhuhr, 0)
  expect next_up(schedule_at("03-01T12:31:00")) == (:asr, 209)
}

test "after Isha comes tomorrow's Fajr, if that's approved" {
  expect schedule_at("03-16T21:00:00").upcoming
    == Upcoming { prayer: :fajr, date: on(3, 17), gathering: at(4, 45), minutes_left: 465 }
  expect schedule_at("03-31T21:00:00").upcoming is none
}

test "just after midnight, last night's late Isha is still to come" {
  var late = sample()
  for edit day in late.days { day.isha = at(23, 55) }
  expect next_up(schedule_at("03-02T00:05:00", [late])) == (:isha, 10)
}

test "the day is the mosque's, and a wait allows for the clocks going forward" {
  expect schedule_at("03-16T19:00:00", zone_name: "Asia/Dhaka").slots[0].gathering == at(4, 45)
  expect next_up(schedule_at("03-27T23:00:00", zone_name: "Europe/London")) == (:fajr, 4 * 60 + 45)
}

expect schedule(approved([sample(april)]), Zone.new_utc(), march.last_day().start_of_day()) is none
