// Scenes in which someone is interrupted before they've saved what they typed.
import test_tabs { css }
import server/scenarios { wait }
import ../share/samples { at, delays }
import ./main { play }
import ./scenes {
  change_delay, figures_of, march_address, march_ready, preview_address, set_time, signed_in,
}

with scenarios, test_tabs

test "a notice that's half written is still there after a look at the runs" {
  play(() => {
    tab = march_ready().0.open_tab(preview_address)
    tab.type("Notice for visitors", "Jumu'ah is at")
    tab.click("Delays and runs")
    tab.click("Timetable and notice")
    expect tab.value("Notice for visitors") == "Jumu'ah is at"
  })
}

type Detour = other_tab | other_month | other_screen | reload | colleague_saves

test "after any detour, what staff typed in a form is still there, and can be saved" {
  set_time_limit(2m)
  play(() => {
    (part, field, button) = each(
      ("Timetable and notice", "Notice for visitors", "Save the notice"),
      ("Delays and runs", "Asr's longest delay", "Save Asr's rule"),
    )

    (maryam, _) = march_ready()
    tab = maryam.open_tab(march_address)
    tab.click(part)
    tab.type(field, "55")
    match each(Detour.all) {
      :other_tab => tab.click("Earliest times")
      :other_month => {
        tab.click("April")
        tab.click(part)
        expect tab.value(field) != "55"
        tab.click("March")
      }
      :other_screen => {
        tab.click("Planning")
        tab.click(css(".month-cards strong", text: "March 2027"))
      }
      :reload => tab.reload()
      :colleague_saves => set_time(signed_in("admin"), 9, :dhuhr, at(12, 11))
    }

    wait(3s)
    tab.click(part)
    expect tab.value(field) == "55"
    tab.click(button)
    saved = figures_of(maryam)
    expect (saved.notice == "55") != (saved.rules.asr == delays(15, 55))
  })
}

test "a delay that comes back after a detour doesn't replace a colleague's unseen" {
  play(() => {
    (maryam, _) = march_ready()
    tab = maryam.open_tab(march_address)
    tab.type("Asr's longest delay", "55")
    tab.click("Timetable and notice")
    change_delay(signed_in("admin"), :asr, 15, 70)
    wait(3s)
    tab.click("Delays and runs")
    tab.click("Save Asr's rule")
    expect figures_of(maryam).rules.asr == delays(15, 70)
    expect tab.has_text(css("#prayer-asr form"), "70")
  })
}

test "a remark that's refused, since staff changed the figures, needn't be typed again" {
  play(() => {
    (maryam, imam) = march_ready()
    tab = imam.open_tab(march_address)
    tab.click("Send back to staff")
    tab.type("What should they change?", "Asr is too early.")
    set_time(maryam, 9, :dhuhr, at(12, 11))
    wait(3s)
    tab.click("Send it back")
    expect tab.has_text(css("dialog"), "Staff changed the figures after you opened them")

    expect tab.texts(css("dialog .stale li")) == ["Dhuhr on 9 March: 12:10 → 12:11"]
    tab.click("I've seen the changes")
    tab.click("Send it back")
    expect tab.has_text(css(".remark"), "Asr is too early.")
  })
}
