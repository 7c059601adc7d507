# Notes

## Open questions about the spec
- **Should a correction in mid-month leave the days that have passed alone?** It doesn't. The whole month is planned again, and the imam is shown which gatherings would move before he approves. So a correction on the 10th can move Dhuhr from 12:30 to 13:00 for the whole month, and visitors aren't told that it's new, since yesterday now says 13:00 too. The alternative is to keep past days as they were published, and plan only the rest.
- **Are delays counted by the clock on a night when it changes?** Yes. That matters only if a window takes in the change. In Finland, a Fajr that's typed as 02:50 on 28 March 2027 gathers at 03:15, a time that the clocks skip, and a longer delay would come an hour sooner than it seems. The alternative is to plan in the mosque's time zone, which would then be one of the figures.

## Rules that must always hold
1. Every gathering is on a quarter hour, and inside that day's window: no sooner than the prayer's earliest time plus its shortest delay, and no later than that time plus its longest. Both ends count, to the minute.
2. Nobody is called to a prayer before it has begun, or once the next has. After Isha, the next is the following morning's Fajr.
3. No other timetable that keeps rules 1 and 2 has fewer changes in the month.
4. Visitors see only the times that the imam approved. What staff type makes no difference to them until he approves it.
5. Only the imam approves a month or withdraws it, and what's published is exactly what he saw.
6. His approval is refused if staff changed the figures after he opened them, even if they changed them back.
7. Only staff and admins change the figures, and nobody overwrites a colleague's figure without having seen it. An edit changes only the figures that it names.
8. A month that has ended, by the mosque's time zone, can't be changed, approved, sent back or withdrawn.
9. A month's figures and its approval are saved under that same month.
10. Each time that visitors are given is the approved one for its date, and the next change that they're told of is the first.

| Who | May see | May do |
|-|-|-|
| A visitor, with no account | Today's times, the next change, and each approved month | Nothing |
| A member, who has an account but no duties | The same | Change their password |
| Staff | Also every month's figures and charts, and who has an account | Type in times, set delays, write the month's notice, and invite or disable members |
| The imam | The same as staff | Approve a month, send it back with a remark, or withdraw it. Invite members, and disable members or staff |
| An admin | The same as staff | All that staff may. Also name the mosque, set its time zone, and give out roles |

## Other rules
- Nobody can join by themselves. People are invited by email. Inviting them again sends a new link, which only an admin can do for anyone but a member.
- "Today" is the date in the mosque's time zone, wherever the visitor is. That's UTC until an admin sets it.
- A month can be approved only when all five prayers have a time on every day. Sunrise is optional.
- A window with no quarter hour in it blocks the approval. The app never makes an exception, but names the days and says how long a delay would do.
- A window closes the minute before the next prayer begins, which for Isha is the next morning's Fajr. Fajr's closes before sunrise if that has been typed in.
- On a month's last night, that day's own Fajr stands in for the next morning's, and staff needn't type the next. Of two months in a row, the second to be approved is refused if that Isha is at or after the real Fajr, until that gathering is over.
- Changes are counted by the month, for each prayer. The 1st keeps the time that the approved month before ended on, unless that would put one more change inside the month.
- Each column takes twelve hours: Fajr and sunrise from 00:00, Dhuhr from 09:00, Asr from 12:00, Maghrib from 13:00 and Isha from 15:00.
- What has ended goes by the time zone that's set at the time.
- A delay is from 0 to 240 minutes. A new month starts with the delays of the latest month before it that has been begun.
- Among plans with equally few changes, each run lasts as long as it can and takes its soonest time. The month's last run takes its latest time instead if the prayer is getting later, so that it lasts into the next month.
- After a correction, a prayer keeps its published gatherings if they still keep rules 1 to 3.
- Times are shown on a 24-hour clock, and can be typed without am or pm. A Maghrib or Isha after midnight belongs to the day before.
- A time that's more than 7 minutes from the day before's is pointed out, unless most of that day's times moved by an hour, as when the clocks change, or it's a return to the times before a slip. The 1st isn't compared with the month before. None of this stops an approval.
- A month's notice, of up to 300 characters, is one of its figures, so visitors see it only once it's approved. Friday's prayer has no time of its own, and can be announced there.
- A notice or a delay that's typed but not saved stays on that device, for that account, until it's saved or discarded.
- There's no step for submitting a month. It waits for the imam as soon as he could approve it, and until then staff are told what's in the way. A remark that he sends it back with stays until he approves it, and is hidden while the figures are the published ones. If there are two imams, either can approve a month that the other has sent back.
- A withdrawal or a sending back is refused if the month has been approved since his page showed it.
- Approving or withdrawing the month before can move a month's proposed gatherings. His approval is then refused too, until he has seen them.
- Planning lists the next 6 months, the nearest 24 after those that have been begun, and the latest 12 that have ended. Any other is reached by the arrows on a month's page.
- The next change is looked for in this month and the approved months that follow it without a gap.
- The mosque's name isn't part of an approval. Visitors see a new one at once.
