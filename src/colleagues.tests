// Scenes in which a colleague saves a rule or a period that someone else is in the middle of
// typing.
import calls { Edit }
import test_tabs { BrowserTab, css }
import server/scenarios { TestClient, wait }
import ../share/figures { Rule }
import ../share/samples { delays, march, period }
import ./main { play }
import ./scenes { change_rule, figures_of, march_ready, put_period, runs_address, signed_in }
import ./worksheets

with scenarios, test_tabs

test "a colleague's rule is shown before it can be replaced" {
  play(() => {
    (maryam, _) = march_ready()
    tab = maryam.open_tab(runs_address)
    tab.type("Maghrib's kind of rule", "follows")
    tab.type("Maghrib's minutes to follow by", "12")
    change_rule(signed_in("admin"), :maghrib, :follows(7))
    wait(3s)
    tab.click("Save Maghrib's rule")
    expect tab.is_visible("Keep mine")
    expect tab.is_visible("The saved rule follows its start by 7 minutes.")

    (choice, minutes) = each(("Use theirs", 7), ("Keep mine", 12))
    tab.click(choice)
    wait(1s)
    tab.click("Save Maghrib's rule")
    expect figures_of(maryam).rules.maghrib == :follows(minutes)
    expect not tab.has_text(css("main"), "The saved rule")
  })
}

test "a colleague's period is shown before it can be replaced" {
  play(() => {
    (maryam, _) = march_ready()
    (was, theirs) = (period(5, 9, :follows(10)), period(5, 9, delays(11, 37)))
    put_period(maryam, :fajr, was)
    tab = maryam.open_tab(runs_address)
    tab.click("Alter Fajr's period on 5–9 March")
    tab.type("Fajr period's minutes to follow by", "12")
    _ = signed_in("admin")
      .send(Server.worksheets.alter_period(march, :fajr, 4, Edit.of(was, theirs)))
    wait(3s)
    tab.click("Save Fajr's period")
    expect figures_of(maryam).periods.fajr == [theirs] and tab.is_visible("Keep mine")
    expect tab.is_visible(
      "The saved period on 5–9 March shares quarter hours, 11 to 37 minutes after it begins."
    )

    tab.click("Keep mine")
    wait(1s)
    tab.click("Save Fajr's period")
    expect figures_of(maryam).periods.fajr == [period(5, 9, :follows(12))]
  })
}

type Form = rule | period

// When the colleague saves.
type Timing = while_typing | while_away | during_the_save | twice

test "whenever Keep mine is offered, the whole of what it would replace is on the screen" {
  set_time_limit(3m)
  (form, timing) = (each(Form.all), each(Timing.all))
  play(() => {
    (maryam, colleague) = (march_ready().0, signed_in("admin"))
    put_period(colleague, :fajr, period(5, 9, :follows(10)))
    tab = maryam.open_tab(runs_address)
    (owner, save) = match form {
      :rule => ("Fajr's", "Save Fajr's rule")
      :period => ("Fajr period's", "Save Fajr's period")
    }

    // Each of the three rules takes each kind.
    for kinds in 0..8 {
      was: Rule = if kinds % 2 == 0 { :follows(10) } else { delays(15, 45) }
      mine: Rule = if kinds / 2 % 2 == 0 { :follows(12) } else { delays(20, 50) }
      (theirs, words) = if kinds / 4 == 0 {
        (Rule.follows(7), "follows its start by 7 minutes.")
      } else {
        (delays(11, 37), "shares quarter hours, 11 to 37 minutes after it begins.")
      }

      save_as(colleague, form, was, 9)
      wait(3s)
      if form is :period { tab.click("Alter Fajr's period on 5–9 March") }
      type_rule(tab, owner, mine)
      match timing {
        :while_typing => {}
        :while_away => tab.visit("/")
        :during_the_save => {
          tab.set_network(:late_request(1s))
          tab.click(save)
        }
        :twice => {
          save_as(colleague, form, :follows(30), 10)
          wait(3s)
          tab.click(save)
          tab.click("Keep mine")
        }
      }

      save_as(colleague, form, theirs, 11)
      if timing is :while_away { tab.visit(runs_address) }
      wait(3s)
      if timing is not :during_the_save { tab.click(save) }
      expect saved_rule(maryam, form) == theirs and tab.is_visible("Keep mine")
      expect tab.is_visible(
        "The saved {if form is :rule { "rule" } else { "period on 5–11 March" }} {words}"
      )

      while tab.is_visible("Keep mine") {
        tab.click(css(":nth-child(1 of .field-error) button", text: "Keep mine"))
        wait(1s)
      }

      tab.click(save)
      expect saved_rule(maryam, form) == mine
    }
  })
}

fn type_rule(tab: BrowserTab, owner: Str, rule: Rule) {
  match rule {
    :follows(minutes) => {
      tab.type("{owner} kind of rule", "follows")
      tab.type("{owner} minutes to follow by", "{minutes}")
    }
    :shares(delay) => {
      tab.type("{owner} kind of rule", "shares")
      tab.type("{owner} shortest delay", "{delay.shortest}")
      tab.type("{owner} longest delay", "{delay.longest}")
    }
  }
}

// Saves Fajr's rule, or else gives its period that rule and last date.
fn save_as(staff: TestClient, form: Form, rule: Rule, last: Int) {
  if form is :rule { return change_rule(staff, :fajr, rule) }
  change = Edit.of(figures_of(staff).periods.fajr[0], period(5, last, rule))
  _ = staff.send(Server.worksheets.alter_period(march, :fajr, 4, change))
}

fn saved_rule(staff: TestClient, form: Form) -> Rule {
  figures = figures_of(staff)
  if form is :rule { figures.rules.fajr } else { figures.periods.fajr[0].rule }
}
