// Scenes in which a published month is corrected after it has begun.
import test_tabs { css, open_tab }
import server/scenarios { TestClient, anonymous, wait }
import ../share/clock
import ../share/runs
import ../share/samples { at, march, steady }
import ../share/timetable { Timetable }
import ./account { signed_in }
import ./approval { approve_as_it_is, the_imam }
import ./main { play }
import ./visitors
import ./worksheets { change_delay, staff_member, type_in }

with scenarios, test_tabs

// Publishes a March whose days are all the same.
pub fn publish_march(shortest_dhuhr_delay: Int = 15) {
  maryam = staff_member()
  type_in(maryam, steady())
  change_delay(maryam, :dhuhr, shortest_dhuhr_delay, 60)
  approve_as_it_is(the_imam())
}

pub fn wait_until(date: Int, minute: Int) {
  wait(march.first_day().with_day(date).start_of_day() + 1m * minute - Clock.now())
}

// Waits until that time in March, when a member of staff and the imam sign in.
pub fn meet_on(date: Int, minute: Int) -> (TestClient, TestClient) {
  wait_until(date, minute)
  (signed_in("maryam"), signed_in("yusuf"))
}

fn visitors_march() -> Timetable {
  anonymous().send(Server.visitors.month(march)).timetable else panic("it isn't published")
}

pub fn dhuhr_runs() -> List<Text> {
  runs.of(visitors_march().gatherings.dhuhr).map(run => "{run.dates()} {clock.text(run.time)}")
}

test "a correction in the morning starts that day, and visitors are told that it's new" {
  play(() => {
    publish_march()
    (maryam, imam) = meet_on(9, at(9, 0))
    change_delay(maryam, :dhuhr, 40, 60)
    approve_as_it_is(imam)
    expect dhuhr_runs() == ["1–8 12:30", "9–31 13:00"]
    expect open_tab("/").texts(css(".outlook span")) == ["New today, was 12:30"]
  })
}

test "a gathering isn't moved to a time that has passed" {
  play(() => {
    publish_march(shortest_dhuhr_delay: 40)
    (maryam, imam) = meet_on(9, at(12, 35))
    change_delay(maryam, :dhuhr, 15, 35)
    approve_as_it_is(imam)
    expect dhuhr_runs() == ["1–8 13:00", "9–31 12:45"]
    expect open_tab("/").texts(css(".upcoming")) == ["Next gathering Dhuhr 12:45 in 10 min"]
  })
}
