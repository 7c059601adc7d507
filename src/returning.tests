// Scenes in which the imam leaves a month and comes back to it.
import test_tabs { BrowserTab, css }
import server/scenarios { TestClient, wait }
import ../share/clock
import ../share/samples { at, sharing }
import ./main { play }
import ./scenes { approve_by_page, change_delay, march_address, march_ready, published }

with scenarios, test_tabs

const approve = "Approve March 2027"
const send_back = "Send back to staff"
const seen_them = "I've seen the changes"

fn dhuhr_shown(tab: BrowserTab) -> Text { tab.texts(css("#prayer-dhuhr .runs strong")).join(" ") }

test "a change to the figures that Back showed him is listed, and he has to see it" {
  play(() => {
    (maryam, imam) = march_ready()
    tab = imam.open_tab(march_address)
    tab.click("April")
    if each(true, false) {
      tab.set_network(:offline)
      tab.back()
      expect dhuhr_shown(tab) == "12:30"
      change_delay(maryam, :dhuhr, 45, 60)
      tab.set_network(:ok)
    } else {
      change_delay(maryam, :dhuhr, 45, 60)
      wait(3s)
      tab.set_network(:late_reply(1.5s), only: "months/one")
      tab.back()
      expect dhuhr_shown(tab) == "12:30"
    }

    wait(10s)
    expect dhuhr_shown(tab) == "13:00"
    expect tab.texts(css(".stale li"))
      == ["Dhuhr's delay: 15–60 → 45–60 minutes", "Dhuhr, 1–31 March: 12:30 → 13:00"]
    expect tab.is_disabled(approve) and tab.is_disabled(send_back)

    tab.click(seen_them)
    approve_by_page(tab)
    expect published(imam)?.dhuhr == sharing(31, at(13, 0))
  })
}

test "if the change comes while he's being asked to confirm what Back showed, the question goes" {
  play(() => {
    (maryam, imam) = march_ready()
    tab = imam.open_tab(march_address)
    tab.click("April")
    tab.set_network(:offline)
    tab.back()
    tab.click(approve)
    expect tab.is_visible("Approve and publish")
    change_delay(maryam, :dhuhr, 45, 60)
    tab.set_network(:ok)
    wait(10s)
    expect not tab.is_visible("Approve and publish")
    expect published(imam) is none and tab.is_disabled(approve)
    expect tab.has_text(css(".stale"), "Dhuhr, 1–31 March: 12:30 → 13:00")
  })
}

test "after Back, he's warned of nothing if staff changed nothing" {
  play(() => {
    (_, imam) = march_ready()
    tab = imam.open_tab(march_address)
    tab.click("April")
    tab.set_network(:offline)
    tab.back()
    tab.set_network(:ok)
    wait(10s)
    expect tab.count(css(".stale")) == 0
    approve_by_page(tab)
    expect published(imam)?.dhuhr == sharing(31, at(12, 30))
  })
}

type Way = back | forward | link
type Connection = good | slow | dropped

// Staff may change the figures while he's away, and again just as he has come back.
data Trip {
  changes_while_away: Bool = false,
  changes_on_return: Bool = false,
  sees_changes: Bool = false,
}

// A change that he hasn't seen is still listed after the next trip, and one that he has isn't.
const trips: List<Trip> = [
  Trip {},
  Trip { changes_while_away: true },
  Trip { sees_changes: true },
  Trip {},
  Trip { changes_on_return: true },
  Trip { changes_while_away: true, changes_on_return: true, sees_changes: true },
  Trip { changes_on_return: true, sees_changes: true },
]

test "however he comes back, he can decide just when he has seen every change" {
  set_time_limit(3m)
  (way, connection) = (each(Way.all), each(Connection.all))
  play(() => {
    (maryam, imam) = march_ready()
    tab = imam.open_tab("/months")
    tab.click(css(".month-cards strong", text: "March 2027"))

    // Each change puts Dhuhr a quarter of an hour later.
    var accepted = at(12, 30), saved = at(12, 30)
    for trip in trips {
      if way is :forward { tab.back() } else { tab.click("April") }
      if trip.changes_while_away { saved = put_dhuhr_off(maryam, saved) }
      match connection {
        :good => {}
        :slow => tab.set_network(:late_reply(1.5s), only: "months/one")
        :dropped => tab.set_network(:offline)
      }

      match way {
        :back => tab.back()
        :forward => tab.forward()
        :link => tab.click("March")
      }

      if trip.changes_on_return { saved = put_dhuhr_off(maryam, saved) }
      if connection is :dropped { tab.set_network(:ok) }
      wait(10s)

      has_changed = saved != accepted
      expect dhuhr_shown(tab) == clock.text(saved)
      expect tab.is_disabled(approve) == has_changed and tab.is_disabled(send_back) == has_changed
      expect (tab.texts(css(".stale li")).last() else "")
        == if has_changed {
          "Dhuhr, 1–31 March: {clock.text(accepted)} → {clock.text(saved)}"
        } else {
          ""
        }

      if has_changed and trip.sees_changes {
        tab.click(seen_them)
        accepted = saved
      }
    }
  })
}

fn put_dhuhr_off(staff: TestClient, time: Int) -> Int {
  delay = time + 15 - at(12, 10)
  change_delay(staff, :dhuhr, delay, delay)
  time + 15
}
