// Scenes in which a colleague saves a rule or a period that someone else is in the middle of
// typing.
import calls { Edit }
import test_tabs { BrowserTab, css }
import server/scenarios { wait }
import ../share/samples { delays, march, period }
import ./account { signed_in }
import ./approval { march_ready }
import ./main { play }
import ./worksheets { change_rule, figures_of, put_period }

with scenarios, test_tabs

const runs_address = "/months/2027-03?tab=runs"

test "a colleague's rule is shown before it can be replaced" {
  play(() => {
    (maryam, _) = march_ready()
    tab = maryam.open_tab(runs_address)
    tab.type("Maghrib's kind of rule", "follows")
    tab.type("Maghrib's minutes to follow by", "12")
    change_rule(signed_in("admin"), :maghrib, :follows(7))
    wait(3s)
    tab.click("Save Maghrib's rule")
    expect tab.is_visible("Keep mine")
    expect tab.is_visible("The saved rule follows its start by 7 minutes.")

    (choice, minutes) = each(("Use theirs", 7), ("Keep mine", 12))
    tab.click(choice)
    wait(1s)
    tab.click("Save Maghrib's rule")
    expect figures_of(maryam).rules.maghrib == :follows(minutes)
    expect not tab.has_text(css("main"), "The saved rule")
  })
}

test "a colleague's period is shown before it can be replaced" {
  play(() => {
    (maryam, _) = march_ready()
    (was, theirs) = (period(5, 9, :follows(10)), period(5, 9, delays(11, 37)))
    put_period(maryam, :fajr, was)
    tab = maryam.open_tab(runs_address)
    tab.click("Alter Fajr's period on 5–9 March")
    tab.type("Fajr period's minutes to follow by", "12")
    _ = signed_in("admin")
      .send(Server.worksheets.alter_period(march, :fajr, 4, Edit.of(was, theirs)))
    wait(3s)
    tab.click("Save Fajr's period")
    expect figures_of(maryam).periods.fajr == [theirs] and tab.is_visible("Keep mine")
    expect tab.is_visible(
      "The saved period on 5–9 March shares quarter hours, 11 to 37 minutes after it begins."
    )

    tab.click("Keep mine")
    wait(1s)
    tab.click("Save Fajr's period")
    expect figures_of(maryam).periods.fajr == [period(5, 9, :follows(12))]
  })
}
