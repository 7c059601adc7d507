import test_tabs { css, open_tab }
import server/scenarios
import ./main { play }
import ./roles { Role }
import ./scenes { invited, signed_in }

with scenarios

test "an admin names the mosque and picks its time zone" with test_tabs {
  play(() => {
    admin = signed_in("admin")
    tab = admin.open_tab("/mosque")
    tab.type("Name", "Masjid an-Nur")
    tab.type("Time zone", "new york")
    tab.click(css("[role=option]", text: "America/New York"))
    tab.click("Save")
    expect admin.send(Server.mosque.details()).zone == "America/New_York"
    expect open_tab("/", browser: "visitor").texts(css(".brand")) == ["Masjid an-Nur"]
  })
}

test "a time zone that doesn't exist is refused" {
  play(() => {
    admin = signed_in("admin")
    was = admin.send(Server.mosque.details())
    change = Edit.of(was, Details { ..was, zone: each(some("Europe/Atlantis"), none) })
    expect admin.send(Server.mosque.update(change)) fails e
      and e.message == "Choose a time zone from the list."
  })
}

test "nobody but an admin changes the mosque's details" {
  play(() => {
    (other, _) = invited("ann", each(Role.member, Role.staff, Role.imam))
    was = signed_in("admin").send(Server.mosque.details())
    expect other.send(Server.mosque.update(Edit.of(was, Details { ..was, name: "Mine" }))) fails e
      and e.message == "Only an admin can change the mosque's details."
  })
}
