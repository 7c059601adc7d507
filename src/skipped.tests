// Scenes on the night when the clocks go forward.
import calls { Edit }
import test_tabs { css }
import server/scenarios { TestClient }
import ../share/samples { at, march, steady }
import ./account { signed_in }
import ./approval { approve_as_it_is, published, the_imam }
import ./main { play }
import ./mosque
import ./worksheets { staff_member, type_in }

with scenarios, test_tabs

fn set_zone(zone: Str) {
  admin = signed_in("admin")
  was = admin.send(Server.mosque.details())
  _ = admin.send(Server.mosque.update(Edit.of(was, mosque.Details { ..was, zone })))
}

fn warnings_for(viewer: TestClient) -> List<Text> {
  viewer.open_tab("/months/2027-03?tab=runs").texts(css(".doubts li"))
}

test "a gathering that the clocks skip is pointed out, and doesn't stop an approval" {
  play(() => {
    (zone, expected) = each(
      (
        "Europe/Helsinki",
        some("Fajr on 28 March gathers at 03:15, which the mosque's clocks skip."),
      ),
      ("Europe/London", none),
    )

    set_zone(zone)
    var typed = steady()
    for edit day in typed.days { day.fajr = at(2, 50) }
    (maryam, imam) = (staff_member(), the_imam())
    type_in(maryam, typed)
    for person in [maryam, copy imam] {
      expect warnings_for(person).join("\n") == (expected else "")
    }

    approve_as_it_is(imam)
    expect published(imam)?.fajr == some(List.filled(31, at(3, 15)))
  })
}
