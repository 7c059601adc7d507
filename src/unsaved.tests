// Scenes in which someone is interrupted before they've saved what they typed.
import test_tabs { BrowserTab, css }
import server/scenarios { wait }
import ../share/samples { at }
import ./approval { march_ready }
import ./main { play }
import ./worksheets { figures_of, set_time }

with scenarios, test_tabs

test "a notice that's half written is still there after a look at the runs" {
  play(() => {
    tab = march_ready().0.open_tab("/months/2027-03?tab=preview")
    tab.type("Notice for visitors", "Jumu'ah is at")
    tab.click("Delays and runs")
    tab.click("Timetable and notice")
    expect tab.value("Notice for visitors") == "Jumu'ah is at"
  })
}

test "a remark that's refused, since staff changed the figures, needn't be typed again" {
  play(() => {
    (maryam, imam) = march_ready()
    tab = imam.open_tab("/months/2027-03")
    tab.click("Send back to staff")
    tab.type("What should they change?", "Asr is too early.")
    set_time(maryam, 9, :dhuhr, at(12, 11))
    wait(3s)
    tab.click("Send it back")
    expect tab.has_text(css("dialog"), "Staff changed the figures after you opened them")

    expect tab.texts(css("dialog .stale li")) == ["Dhuhr on 9 March: 12:10 → 12:11"]
    tab.click("I've seen the changes")
    tab.click("Send it back")
    expect tab.has_text(css(".request"), "Asr is too early.")
  })
}
