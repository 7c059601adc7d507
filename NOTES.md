# Notes

## Open questions about the spec
- **What if a day's window has no quarter hour in it?** Many mosques gather five minutes after sunset, which is seldom on a quarter hour. The spec asks for quarter hours, so the app never makes an exception. It names the days, says how long a delay would do, and won't let the month be approved.
- **May a long delay run past the end of a prayer's time?** The spec doesn't say. We took the safer reading: a window closes the minute before the next prayer begins, which for Isha is the next morning's Fajr. Fajr's closes before sunrise if that has been typed in.
- **What ends Isha on a month's last night?** The next month may not have been typed in, so the last day's own Fajr stands in for the next morning's. If Isha gathers within minutes of Fajr, that can cost a change, or leave that night with no quarter hour. While the next month isn't approved, it can also publish an Isha that's a few minutes after the real Fajr. Of two months in a row, the second to be approved is refused if that Isha is too late, even where an earlier one would fit, and staff have to shorten the delay. Once that gathering is over it no longer counts, or the new month could never be approved. Should staff type in the next month's first Fajr instead?
- **Are changes counted by the month?** Yes, for each prayer. The 1st keeps the time that the approved month before ended on, unless that would put one more change inside the month. A month that's approved again keeps its own published gatherings first, if they're still the best.
- **Should a correction in mid-month leave the days that have passed alone?** It doesn't. The whole month is planned again, and the imam is shown which gatherings would move before he approves. So a correction on the 10th can move Dhuhr from 12:30 to 13:00 for the whole month, and visitors aren't told that it's new, since yesterday now says 13:00 too. The alternative is to keep past days as they were published, and plan only the rest.
- **Are delays counted by the clock on a night when it changes?** Yes. That matters only if a window takes in the change. In Finland, a Fajr that's typed as 02:50 on 28 March 2027 gathers at 03:15, a time that the clocks skip, and a longer delay would come an hour sooner than it seems. The alternative is to plan in the mosque's time zone, which would then be one of the figures.
- **How far north must it work?** Each column takes twelve hours, so that no am or pm is needed: Fajr and sunrise from 00:00, Dhuhr from 09:00, Asr from 12:00, Maghrib from 13:00 and Isha from 15:00. Near the Arctic Circle, a winter Asr of 11:45 is read as 23:45, and a Maghrib of 12:40 as 00:40, so that month can't be approved. Nor can a Fajr before midnight be typed. Wider columns would need am or pm for some times.
- **May a new time zone reopen a month?** It can. Within about a day of a month's end, an admin who moves the zone west makes that month current again.

## Rules that must always hold
1. Every gathering is on a quarter hour, and inside that day's window: no sooner than the prayer's earliest time plus its shortest delay, and no later than that time plus its longest. Both ends count, to the minute.
2. Nobody is called to a prayer before it has begun, or once the next has. After Isha, the next is the following morning's Fajr.
3. No other timetable that keeps rules 1 and 2 has fewer changes in the month.
4. Visitors see only the times that the imam approved. What staff type makes no difference to them until he approves it.
5. Only the imam approves a month or withdraws it, and what's published is exactly what he saw.
6. His approval is refused if staff changed the figures after he opened them, even if they changed them back.
7. Only staff and admins change the figures, and nobody overwrites a colleague's figure without having seen it. An edit changes only the figures that it names.
8. A month that has ended, by the mosque's time zone, can't be changed, approved, sent back or withdrawn.
9. A month's figures and its approval are saved under that same month.
10. Each time that visitors are given is the approved one for its date, and the next change that they're told of is the first.

| Who | May see | May do |
|-|-|-|
| A visitor, with no account | Today's times, the next change, and each approved month | Nothing |
| A member, who has an account but no duties | The same | Change their password |
| Staff | Also every month's figures and charts, and who has an account | Type in times, set delays, write the month's notice, and invite or disable members |
| The imam | The same as staff | Approve a month, send it back with a remark, or withdraw it. Invite members, and disable members or staff |
| An admin | The same as staff | All that staff may. Also name the mosque, set its time zone, and give out roles |

## Other rules
- Nobody can join by themselves. People are invited by email. Inviting them again sends a new link, which only an admin can do for anyone but a member.
- "Today" is the date in the mosque's time zone, wherever the visitor is. That's UTC until an admin sets it.
- A month can be approved only when all five prayers have a time on every day. Sunrise is optional.
- A delay is from 0 to 240 minutes. A new month starts with the delays of the latest month before it that has been begun.
- Among plans with equally few changes, each run lasts as long as it can and takes its soonest time. The month's last run takes its latest time instead if the prayer is getting later, so that it lasts into the next month.
- After a correction, a prayer keeps its published gatherings if they still keep rules 1 to 3.
- Times are shown on a 24-hour clock, and can be typed without am or pm. A Maghrib or Isha after midnight belongs to the day before.
- A time that's more than 7 minutes from the day before's is pointed out, unless most of that day's times moved by an hour, as when the clocks change, or it's a return to the times before a slip. The 1st isn't compared with the month before. None of this stops an approval.
- A month's notice, of up to 300 characters, is one of its figures, so visitors see it only once it's approved. Friday's prayer has no time of its own, and can be announced there.
- A notice or a delay that's typed but not saved stays on that device, for that account, until it's saved or discarded.
- There's no step for submitting a month. It waits for the imam as soon as he could approve it, and until then staff are told what's in the way. A remark that he sends it back with stays until he approves it, and is hidden while the figures are the published ones. If there are two imams, either can approve a month that the other has sent back.
- A withdrawal or a sending back is refused if the month has been approved since his page showed it.
- Approving or withdrawing the month before can move a month's proposed gatherings. His approval is then refused too, until he has seen them.
- Planning lists the next 6 months, the nearest 24 after those that have been begun, and the latest 12 that have ended. Any other is reached by the arrows on a month's page.
- The next change is looked for in this month and the approved months that follow it without a gap.
- The mosque's name isn't part of an approval. Visitors see a new one at once.
