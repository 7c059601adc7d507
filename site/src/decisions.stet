// The imam's buttons, which approve a month, send it back or withdraw it.
import calls { Seen }
import time { YearMonth }
import widgets/dialog
import widgets/toasts
import ../../share/calendar
import ../../share/differences
import ../../share/timetable { Timetable }
import ../../src/approval { Edition }
import ../../src/months { Month }
import ./findings { Points }

// Each month as he first opened it, or as it was when he last said that he'd seen its changes. A
// view's var won't do, since after Back the screen shows old figures and then starts over with new.
var opened_months = Map<YearMonth, Month>()

// The screen follows the staff's changes, but an approval is always of the month as he opened it.
// To approve anything newer, he has to say that he has seen what changed.
pub view Decisions(month: Month) {
  var is_sending_back = false
  live opened = @opened_months.get(month.figures.month) else month
  live is_stale = @opened.proposal != month.proposal or @opened.revision != month.revision
  live withdrawal = calls.deciding_on(month.published?.edition else Edition {})
  live title = calendar.month_title(month.figures.month)

  task remember_opened { @opened_months[month.figures.month] = @opened }

  action approve() {
    skip if running

    (some(proposal), some(planned)) = (@opened.proposal, @opened.proposed) else return
    detail = "Visitors will see its times at once.\n\n{fridays_text(planned)}"
    if await dialog.confirm("Approve {@title}?", detail: detail, accept: "Approve and publish") {
      // allow(unchecked-edit): `opened` is held as he read it, and no refresh changes it.
      await Server.approval.approve(month.figures.month, Seen.of(proposal))
      toasts.show("{@title} is published.", kind: :success)
    }
  }

  action withdraw() {
    skip if running

    var detail: Text = "Visitors will have no times for this month until you approve it again."
    if month.past.has_any() {
      detail += " It would then be planned whole, so gatherings that have been held may be shown at other times."
    }

    if await dialog.confirm(
      "Withdraw {@title}?",
      detail: detail,
      accept: "Withdraw it",
      is_destructive: true,
    ) {
      await Server.approval.withdraw(month.figures.month, @withdrawal.seen)
    }
  }

  if month.status is :waiting | :sent_back {
    <button class="primary" disabled={@is_stale} on.click={approve()}>"Approve {@title}"</button>
    <button disabled={@is_stale} on.click={@is_sending_back = true}>"Send back to staff"</button>
  }
  if @is_sending_back {
    // The dialog has any differences, so that he needn't leave his remark to see them.
    <SendBack opened={@opened} on.close={@is_sending_back = false}>
      if @is_stale { <Differences opened={@opened} month={month}/> }
    </SendBack>
  } else if @is_stale {
    <Differences opened={@opened} month={month}/>
  }
  if month.published is not none {
    <button class="ghost" on.click={withdraw()}>"Withdraw from visitors"</button>
  }
}

// A new month inherits Jumu'ah's times, so he may be the first to look at them.
fn fridays_text(planned: Timetable) -> Text {
  figures = planned.figures
  if figures.days.all(day => day.jumuah is none) {
    return "This month has no Jumu'ah, so each Friday has Dhuhr."
  }

  var lines = List<Text>()
  for day in 0..figures.days.size {
    if not figures.is_friday(day) { continue }
    lines.push("{calendar.long_day(figures.date_of(day))}: {differences.midday_text(planned, day)}")
  }

  lines.join("\n")
}

view Differences(opened: Month, month: Month) {
  <div class="alert warning stale" role="alert">
    <div class="stack">
      <Points title="This changed after you opened it" points={differences_between(opened, month)}/>
      <button type="button" on.click={@opened_months[month.figures.month] = month}>
        "I've seen the changes"
      </button>
    </div>
  </div>
}

view SendBack(opened: Month, children: view(), on.close) {
  <dialog.Dialog aria-label="Send back to staff" on.close={on.close()}>
    <form
      on.submit={
        // allow(unchecked-edit): `opened` is held as he read it, and no refresh changes it.
        await Server.approval.send_back(opened.figures.month, Seen.of(opened.revision), form)
        on.close()
      }
    >
      <h2>"Send back to staff"</h2>
      <label>
        "What should they change?" <textarea name="text" dir="auto" required autofocus></textarea>
      </label>
      children()
      <footer>
        <button class="primary">"Send it back"</button>
        <button type="button" on.click={on.close()}>"Cancel"</button>
      </footer>
    </form>
  </dialog.Dialog>
}

fn differences_between(was: Month, now: Month) -> List<Text> {
  var lines = differences.in_figures(was.in_force, now.in_force)
  if (was.proposed, now.proposed) is (some(old_plan), some(new_plan)) {
    lines += differences.in_gatherings(old_plan, new_plan)
  }

  if was.revision == now.revision {
    if (was.published is none) != (now.published is none) {
      lines.push(
        "The month has been {if now.published is none { "withdrawn" } else { "approved" }}."
      )
    } else if max(was.past.minute, 0) < now.past.minute {
      lines.push("Time has passed. A gathering can't be moved once it's held, or into the past.")
    }
  }

  if not lines.is_empty() { return lines }
  if was.figures == now.figures {
    ["The figures were changed, and then changed back."]
  } else {
    [differences.only_held]
  }
}
