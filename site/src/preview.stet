// A month as visitors would see it, with its notice.
import drafts
import editing { Draft }
import ../../share/figures { Figures }
import ../../share/jumuah
import ../../src/months { Month }
import ../../src/worksheets
import ./month_table { MonthTable }

pub view Preview(month: Month) {
  if month.may_edit { <NoticeForm figures={month.figures}/> }
  if month.proposed is some(planned) {
    <MonthTable timetable={planned} last_told={month.last_told} today={none}/>
  } else if not jumuah.are_sound(month.in_force, month.past) {
    <p class="empty">"The timetable will be here once Jumu'ah's times have been mended."</p>
  } else {
    <p class="empty">"The timetable will be here once every prayer has its runs."</p>
  }
}

view NoticeForm(figures: Figures) {
  var draft = Draft.of(figures.notice)

  <form
    class="notice-form"
    edits={edit @draft}
    key={figures.month}
    on.submit={await Server.worksheets.set_notice(figures.month, form)}
  >
    <label>
      "Notice for visitors"
      <textarea
        value={edit @draft}
        dir="auto"
        placeholder="Jumu'ah: the khutbah begins at 13:00."
      ></textarea>
    </label>
    <drafts.Autosave name="notice"/>
    <button class.primary={@draft.text() != figures.notice}>"Save the notice"</button>
  </form>
}
