// Follows the example in README.md, which has to stay true in whatever month it's tried.
import test_tabs { css, open_tab }
import server/scenarios { checkpoint }
import ./main { play }
import ./scenes { charted_runs, mailed_code, sign_in_by_form, status_in }

with scenarios, test_tabs

const sample_times: Str = embed "../samples/month.tsv"

test "a newcomer who follows README.md sees what it says" {
  set_time_limit(2m)
  month = each("March 2027", "May 2027")
  play(() => {
    tab = open_tab("/")
    tab.click("Staff sign-in")
    sign_in_by_form(tab, "admin", "a-password")
    tab.click(css(".month-cards strong", text: month))
    tab.click(css("[role=grid] tr[aria-rowindex='2'] > :nth-child(2)"))
    tab.paste(css("[role=grid]"), sample_times)
    expect status_in(tab) == "Waiting for the imam" and tab.count(css(".doubts, .obstacles")) == 0
    expect tab.is_visible("7 changes in the month, the fewest that these delays allow.")
    tab.click("Delays and runs")
    expect charted_runs(tab, :fajr) == ["1–8 05:45", "9–21 05:15", "22–31 04:45"]

    since = checkpoint()
    tab.click("People")
    tab.type("Their name", "Imam")
    tab.type("Their email", "imam@example.com")
    tab.type("Their role", "imam")
    tab.click("Invite")
    tab.visit("/reset#{mailed_code("imam", since)}")
    tab.type("Password", "a-password")
    tab.click("Set password")
    tab.click("Sign in with it")
    sign_in_by_form(tab, "imam", "a-password")
    tab.click(css(".month-cards strong", text: month))
    tab.click("Approve {month}")
    tab.click("Approve and publish")
    expect status_in(tab) == "Approved"

    tab.click("Timetable")
    if month != "March 2027" { tab.click("May") }
    expect tab.texts(css("h1")) == [month] and tab.count(css("tbody mark")) == 7
  })
}
