# Notes

## Open questions about the spec
- **Does typing over a held day count as changing the figures?** We took it that it does, since the spec has the imam's approval refused after any change (rule 6). It's never an obstacle, but the month waits for him again, and if he had it open he has to look again first. What was typed is also what a withdrawn month is planned from.

## Rules that must always hold
1. Every gathering is on a quarter hour, and inside the window that it was approved under: no sooner than the prayer's earliest time plus its shortest delay, and no later than that time plus its longest. Both ends count, to the minute.
2. Nobody is called to a prayer before it has begun, or once the next has. After Isha, the next is the following morning's Fajr. A held gathering is judged only by the figures that it was approved under.
3. No other choice of the gatherings still to come has fewer changes, counting a change from the last held one. In a month that isn't published, they're all still to come.
4. Visitors see only the times that the imam approved. What staff type makes no difference to them until he approves it.
5. Only the imam approves a month or withdraws it, and what's published is exactly what he saw. If time passing has altered a gathering, an earliest time or a sunrise that he was shown, his approval is refused until he has seen it.
6. His approval is refused if staff changed the figures after he opened them, even if they changed them back.
7. Only staff and admins change the figures, and nobody overwrites a colleague's figure without having seen it. An edit changes only the figures that it names.
8. A month that has ended, by the mosque's time zone, can't be changed, approved, sent back or withdrawn.
9. A month's figures and its approval are saved under that same month.
10. Each time that visitors are given is the approved one for its date, and the next change that they're told of is the first.
11. Approving a published month again never changes a gathering that has been held, or the earliest time beside it, and never moves one into the past. A gathering is held once the mosque's clock is past its published minute, and a day's sunrise goes with its Fajr.

| Who | May see | May do |
|-|-|-|
| A visitor, with no account | Today's times, the next change, and each approved month | Nothing |
| A member, who has an account but no duties | The same | Change their password |
| Staff | Also every month's figures and charts, and who has an account | Type in times, set delays, write the month's notice, and invite or disable members |
| The imam | The same as staff | Approve a month, send it back with a remark, or withdraw it. Invite members, and disable members or staff |
| An admin | The same as staff | All that staff may. Also name the mosque, set its time zone, and give out roles |

## Other rules
- Nobody can join by themselves. People are invited by email. Inviting them again sends a new link, which only an admin can do for anyone but a member.
- "Today" is the date in the mosque's time zone, wherever the visitor is. That's UTC until an admin sets it.
- A month can be approved only when all five prayers have a time on every day. Sunrise is optional.
- A window with no quarter hour in it blocks the approval. The app never makes an exception, but names the days and says how long a delay would do.
- A window closes the minute before the next prayer begins, which for Isha is the next morning's Fajr. Fajr's closes before sunrise if that has been typed in.
- On a month's last night, that day's own Fajr stands in for the next morning's, and staff needn't type the next. Of two months in a row, the second to be approved is refused if that Isha is at or after the real Fajr, until that gathering is over.
- Changes are counted by the month, for each prayer. The 1st keeps the time that the approved month before ended on, unless that would put one more change inside the month.
- Each column takes twelve hours: Fajr and sunrise from 00:00, Dhuhr from 09:00, Asr from 12:00, Maghrib from 13:00 and Isha from 15:00.
- What has ended or been held goes by the time zone that's set at the time. When the clocks go back, the hour that they repeat has already passed.
- Delays are counted by the clock, even on a night when it changes. A gathering at a time that the clocks skip is pointed out to staff and the imam, once its prayer has runs, and doesn't stop an approval.
- A delay is from 0 to 240 minutes. A new month starts with the delays of the latest month before it that has been begun.
- Among plans with equally few changes, each run lasts as long as it can and takes its soonest time. The month's last run takes its latest time instead if the prayer is getting later, so that it lasts into the next month.
- After a correction, a prayer keeps its published gatherings if they still keep rules 1 to 3. Otherwise its last held time lasts as long as it can, and the rest is chosen as above.
- Staff may type or paste over held gatherings, and the grid tells them that it changes nothing. It isn't shown to visitors, and is no obstacle. The month counts as approved for as long as the typed figures are those that it was last approved with.
- If every quarter hour in a gathering's new window has passed, the month can't be approved until that gathering is held or the figures change. Staff and the imam are told why.
- Charts set held gatherings apart, in the windows that they were approved under. A longer delay is suggested only if it saves a change that's still to come, and it counts just those.
- Times are shown on a 24-hour clock, and can be typed without am or pm. A Maghrib or Isha after midnight belongs to the day before.
- A time that's more than 7 minutes from the day before's is pointed out, unless most of that day's times moved by an hour, as when the clocks change, or it's a return to the times before a slip. The 1st isn't compared with the month before. None of this stops an approval.
- A month's notice, of up to 300 characters, is one of its figures, so visitors see it only once it's approved. Friday's prayer has no time of its own, and can be announced there.
- A notice or a delay that's typed but not saved stays on that device, for that account, until it's saved or discarded.
- There's no step for submitting a month. It waits for the imam as soon as he could approve it, and until then staff are told what's in the way. A remark that he sends it back with stays until he approves it, and is hidden while the month counts as approved. If there are two imams, either can approve a month that the other has sent back.
- A withdrawal or a sending back is refused if the month has been approved since his page showed it.
- Approving or withdrawing the month before can move a month's proposed gatherings. His approval is then refused too, until he has seen them.
- Planning lists the next 6 months, the nearest 24 after those that have been begun, and the latest 12 that have ended. Any other is reached by the arrows on a month's page.
- The next change is looked for in this month and the approved months that follow it without a gap.
- The mosque's name isn't part of an approval. Visitors see a new one at once.
