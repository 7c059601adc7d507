import calls { Edit }
import tasks
import test_tabs { css }
import server/scenarios { TestClient, anonymous, wait }
import ../share/samples { april, at, march, sharing, short_nights }
import ./main { play }
import ./months
import ./scenes {
  approve_as_it_is, change_delay, change_rule, fill, invited, march_address, march_ready,
  open_month, published, set_time, signed_in, staff_member, status_in, the_imam, type_in,
  withdraw_as_it_is, withdrawal,
}
import ./worksheets { TimeEdit }

with scenarios

test "what's published is what the imam opened, until he approves a change" {
  play(() => {
    (maryam, imam) = march_ready()
    opened = open_month(imam)
    imam.send(Server.approval.approve(march, opened))
    change_delay(maryam, :dhuhr, 45, 60)
    expect published(imam) == opened.value.gatherings
    approve_as_it_is(imam)
    expect published(imam)?.dhuhr == sharing(31, at(13, 0))
  })
}

test "an approval is refused after any change to the figures, even one that's undone" {
  play(() => {
    (maryam, imam) = march_ready()
    opened = open_month(imam)
    match each(0..5) {
      0 => set_time(maryam, 9, :dhuhr, at(12, 11))
      1 => change_delay(maryam, :dhuhr, 15, 61)
      2 => _ = maryam.send(Server.worksheets.set_notice(march, Edit.of("", "Jumu'ah is at 13:00")))
      3 => for time in [some(at(13, 20)), none] { set_time(maryam, 5, :jumuah, time) }
      else => for minute in [11, 10] { set_time(maryam, 9, :dhuhr, at(12, minute)) }
    }

    expect imam.send(Server.approval.approve(march, opened)) fails e
      and e.message == changed_by_staff
    expect imam.send(Server.approval.send_back(march, Seen.of(opened.value.revision), "No")) fails e
      and e.message == changed_by_staff
    expect published(imam) is none
  })
}

test "saving the same figures again, or working on another month, doesn't stop an approval" {
  play(() => {
    (maryam, imam) = march_ready()
    opened = open_month(imam)
    set_time(maryam, 9, :dhuhr, at(12, 10))
    fill(maryam, april)
    imam.send(Server.approval.approve(march, opened))
  })
}

test "when an edit races an approval, the edit is never published unseen" {
  play(() => {
    (maryam, imam) = march_ready()
    opened = open_month(imam)
    change = TimeEdit { day: 0, mark: :dhuhr, was: at(12, 10), now: at(12, 20) }
    replies = simulate(only: [], () => tasks.map_index(2, i => {
      if i == 0 {
        imam.post_call(Server.approval.approve(march, opened))
      } else {
        maryam.post_call(Server.worksheets.set_times(march, [change]))
      }
    }))

    expect replies[1].status() == 200
    expect published(imam)
      == if replies[0].status() == 200 { some(opened.value.gatherings) } else { none }
  })
}

test "an approval that's sent again is saved, even if the server crashes or its disk fails" {
  play(() => {
    (_, imam) = march_ready()
    opened = open_month(imam)
    same_call = imam.with_header("idempotency-key", "march")
    _ = simulate(() => same_call.post_call(Server.approval.approve(march, opened)))
    same_call.send(Server.approval.approve(march, opened))
    expect published(imam) == opened.value.gatherings
  })
}

test "times that a caller makes up aren't published, and nor is an unfinished month" {
  play(() => {
    (_, imam) = march_ready()
    var forged = copy open_month(imam).value
    forged.gatherings.dhuhr = sharing(31, at(12, 45))
    expect imam.send(Server.approval.approve(march, Seen.of(forged))) fails e
      and e.code == "changed_elsewhere"
    forged.revision = 0
    expect imam.send(Server.approval.approve(april, Seen.of(forged))) fails e
      and e.message == "This month's figures don't allow a timetable yet."
  })
}

test "nobody but the imam approves, sends back or withdraws" {
  play(() => {
    (maryam, imam) = march_ready()
    approve_as_it_is(imam)
    opened = open_month(imam)
    for person in [maryam, signed_in("admin"), invited("omar").0, anonymous()] {
      expect person.post_call(Server.approval.approve(march, opened)).status() is 401 | 403
      sending_back = Server.approval.send_back(march, Seen.of(opened.value.revision), "No")
      expect person.post_call(sending_back).status() is 401 | 403
      expect person.post_call(withdrawal(imam)).status() is 401 | 403
    }
  })
}

test "a withdrawal from a screen that's out of date doesn't take down a newer approval" {
  play(() => {
    (maryam, imam) = march_ready()
    approve_as_it_is(imam)
    stale = withdrawal(imam)
    change_delay(maryam, :dhuhr, 45, 60)
    approve_as_it_is(imam)
    expect imam.send(stale) fails e and e.code == "changed_elsewhere"
    withdraw_as_it_is(imam)
    expect published(imam) is none
  })
}

test "a withdrawal that arrives late doesn't take down a new approval of the same figures" {
  play(() => {
    (_, imam) = march_ready()
    approve_as_it_is(imam)
    late = withdrawal(imam)
    withdraw_as_it_is(imam)
    approve_as_it_is(imam)
    expect imam.send(late) fails e and e.code == "changed_elsewhere"
    expect published(imam) is not none
  })
}

test "a month isn't sent back once it has been approved, since nobody would see the remark" {
  play(() => {
    (_, imam) = march_ready()
    opened = Seen.of(open_month(imam).value.revision)
    approve_as_it_is(imam)
    expect imam.send(Server.approval.send_back(march, opened, "No")) fails e
      and e.message == "This month has been approved since you opened it, so it wasn't sent back."
  })
}

test "a month that has ended can't be approved or withdrawn" {
  play(() => {
    approve_as_it_is(march_ready().1)
    wait(24h * 31)
    imam = signed_in("yusuf")
    ended = "March 2027 has ended, so it can't be changed."
    expect approve_as_it_is(imam) fails e and e.message == ended
    expect withdraw_as_it_is(imam) fails e and e.message == ended
  })
}

// Gives March a Dhuhr of 13:00, though April's delays would allow 12:30 too.
fn approve_late_dhuhr(staff: TestClient, imam: TestClient) {
  change_delay(staff, :dhuhr, 45, 60)
  approve_as_it_is(imam)
}

test "a month begins with the approved time that the last one ended on, and he's shown that first" {
  play(() => {
    (maryam, imam) = march_ready()
    fill(maryam, april)
    opened = open_month(imam, april)
    expect opened.value.gatherings.dhuhr == sharing(30, at(12, 30))
    approve_late_dhuhr(maryam, imam)
    expect imam.send(Server.approval.approve(april, opened)) fails e
      and e.message.starts_with("The gatherings have moved")
    expect open_month(imam, april).value.gatherings.dhuhr == sharing(30, at(13, 0))
  })
}

test "a correction keeps the published gatherings if they're still the best" {
  play(() => {
    (maryam, imam) = march_ready()
    approve_late_dhuhr(maryam, imam)
    change_delay(maryam, :dhuhr, 15, 60)
    expect open_month(imam).value.gatherings.dhuhr == sharing(31, at(13, 0))
  })
}

// March's last Isha gathers at 01:15, and April's first Fajr begins at `fajr`.
fn meet_at(fajr: Int) -> (TestClient, TestClient) {
  var ending = short_nights(march), beginning = short_nights(april)
  ending.days[30].isha = at(24, 40)
  beginning.days[0].fajr = fajr
  maryam = staff_member()
  for typed in [ending, beginning] { type_in(maryam, typed) }
  (maryam, the_imam())
}

const too_late = "Isha on 31 March would gather at 01:15, but Fajr on 1 April begins at 01:15. Check that Fajr, or shorten Isha's delay in March."

test "a month's last Isha can't run into the next one's first Fajr, whichever is approved first" {
  play(() => {
    (first, second) = each((march, april), (april, march))
    (maryam, imam) = meet_at(at(1, 15))
    approve_as_it_is(imam, first)
    expect approve_as_it_is(imam, second) fails e and e.message == too_late
    expect published(imam, second) is none

    change_delay(maryam, :isha, 10, 30)
    for month in [march, april] { approve_as_it_is(imam, month) }
    expect published(imam)?.isha.last() == some(:shared(at(25, 0)))
  })
}

test "nor can an Isha that follows" {
  play(() => {
    (maryam, imam) = meet_at(at(1, 15))
    approve_as_it_is(imam, april)
    change_rule(maryam, :isha, :follows(35))
    expect approve_as_it_is(imam) fails e and e.message == too_late
    change_rule(maryam, :isha, :follows(34))
    approve_as_it_is(imam)
  })
}

test "the last Isha may gather a minute before that Fajr" {
  play(() => {
    (_, imam) = meet_at(at(1, 16))
    for month in each([march, april], [april, march]) { approve_as_it_is(imam, month) }
    expect published(imam)?.isha.last() == some(:shared(at(25, 15)))
  })
}

test "once that gathering is over, it doesn't keep the new month from being approved" {
  play(() => {
    approve_as_it_is(meet_at(at(1, 15)).1)
    wait(24h * 30 + 16h + 15m)
    imam = signed_in("yusuf")
    expect approve_as_it_is(imam, april) fails e and e.message == too_late
    wait(1m)
    approve_as_it_is(imam, april)
  })
}

test "staff are told why a month clashes with its neighbour, and it doesn't wait for the imam"
    with test_tabs {
  play(() => {
    (maryam, imam) = meet_at(at(1, 15))
    approve_as_it_is(imam, april)
    tab = maryam.open_tab(march_address)
    expect status_in(tab) == "In progress"
    expect tab.has_text(css(".obstacles"), "Isha on 31 March would gather at 01:15")
  })
}

type LastIsha = Int where 24 * 60 + 20 <= it <= 25 * 60
type FirstFajr = Int where 50 <= it <= 90
type ShortestDelay = Int where 0 <= it <= 50
type MinutesIntoApril = Int where 0 <= it <= 90

test "a month waits for the imam just when he can approve it" (
  isha: LastIsha,
  fajr: FirstFajr,
  shortest: ShortestDelay,
  is_march_first: Bool,
  late: MinutesIntoApril?,
) {
  set_time_limit(2m)
  play(() => {
    var (maryam, imam) = meet_at(fajr)
    set_time(maryam, 31, :isha, isha)
    change_delay(maryam, :isha, shortest, 50)
    for i, month in if is_march_first { [march, april] } else { [april, march] } {
      if i == 1 and late is some(minutes) {
        wait(24h * 30 + 15h + 1m * minutes)
        imam = signed_in("yusuf")
      }

      shown = imam.send(Server.months.one(month))
      gatherings = prayers.for_each(_ => List<Gathering>())
      opened = Seen.of(shown.proposal
        else Proposal { revision: shown.revision, gatherings, kept_days: [] })
      is_approved = imam.post_call(Server.approval.approve(month, opened)).status() == 200
      expect is_approved == (shown.status is :waiting)
    }
  })
}
