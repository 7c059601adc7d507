# Notes

## Open questions about the spec
None.

## Rules that must always hold
1. Every gathering but Jumu'ah keeps the rule that it was approved under, which is its period's on that day, or else the month's. One that follows is exactly its minutes after the prayer's earliest time. One that shares is on a quarter hour inside its own day's window: no sooner than the earliest time plus the shortest delay, and no later than that time plus the longest. Both ends count, to the minute.
2. Nobody is called to a prayer before it has begun, or once the next has. After Isha, the next is the following morning's Fajr. Jumu'ah begins when Dhuhr does, and its next is Asr. A held gathering is judged only by the figures that it was approved under.
3. No other choice of the gatherings still to come has fewer changes, counting a change from the last held one. In a month that isn't published, they're all still to come. A change is another quarter hour than the day before, another number of minutes to follow by, or a switch between sharing and following, even at the same clock time. A period's edge isn't one by itself. Dhuhr is planned and counted through every Friday, whether or not that has Jumu'ah.
4. Visitors see only the times that the imam approved. What staff type makes no difference to them until he approves it.
5. Only the imam approves a month or withdraws it, and what's published is exactly what he saw. If time passing has altered a gathering, whether it follows, an earliest time or a sunrise that he was shown, his approval is refused until he has seen it.
6. His approval is refused if staff changed the figures after he opened them, even if they changed them back. Rules, periods and Jumu'ah's times are figures, and so is what's typed over a held day.
7. Only staff and admins change the figures, and nobody overwrites a colleague's figure without having seen it. An edit changes only the figures that it names.
8. A month that has ended, by the mosque's time zone, can't be changed, approved, sent back or withdrawn.
9. A month's figures and its approval are saved under that same month.
10. Each time that visitors are given is the approved one for its date, and the next change that they're told of is the first. A following gathering's drift is never called a change, even when the clocks change, and nor is Jumu'ah.
11. Approving a published month again never changes a gathering that has been held, the rule that it was approved under or the earliest time beside it, and never moves one into the past. A gathering is held once the mosque's clock is past its published minute, and a day's sunrise goes with its Fajr. A Friday's midday gathering is whichever of Jumu'ah and Dhuhr was published, so once that's held, Jumu'ah isn't added, moved or cleared.
12. Each period is inside its month and runs forwards, and no two of a prayer's overlap.
13. On a Friday with an approved Jumu'ah time, visitors are given that time and never Dhuhr's gathering. No other day has one.
14. A month with no Jumu'ah times gives the same answers as it did before there were any, apart from telling of a neighbouring month's Jumu'ah, or passing over it.

| Who | May see | May do |
|-|-|-|
| A visitor, with no account | Today's times, the next change, the coming Friday's Jumu'ah, and each approved month | Nothing |
| A member, who has an account but no duties | The same | Change their password |
| Staff | Also every month's figures and charts, and who has an account | Type in times, set rules and periods, write the month's notice, and invite or disable members |
| The imam | The same as staff | Approve a month, send it back with a remark, or withdraw it. Invite members, and disable members or staff |
| An admin | The same as staff | All that staff may. Also name the mosque, set its time zone, and give out roles |

## Other rules
- Nobody can join by themselves. People are invited by email. Inviting them again sends a new link, which only an admin can do for anyone but a member.
- "Today" is the date in the mosque's time zone, wherever the visitor is. That's UTC until an admin sets it.
- A month can be approved only when all five prayers have a time on every day. Sunrise is optional.
- A window with no quarter hour in it blocks the approval. The app never makes an exception, but names the days, and says how long a delay would do for each rule or period.
- A following gathering that isn't before the next prayer, or Fajr's before a typed sunrise, blocks the approval too. It's never shifted to fit, and each such day is named.
- A window closes the minute before the next prayer begins, which for Isha is the next morning's Fajr. Fajr's closes before sunrise if that has been typed in.
- On a month's last night, that day's own Fajr stands in for the next morning's, and staff needn't type the next. Of two months in a row, the second to be approved is refused if that Isha is at or after the real Fajr, until that gathering is over.
- Changes are counted by the month, for each prayer. The 1st keeps the shared time that the approved month before ended on, unless that would put one more change inside the month. A following gathering's time isn't carried over.
- Each column takes twelve hours: Fajr and sunrise from 00:00, Dhuhr and Jumu'ah from 09:00, Asr from 12:00, Maghrib from 13:00 and Isha from 15:00.
- What has ended or been held goes by the time zone that's set at the time. When the clocks go back, the hour that they repeat has already passed.
- Delays and the minutes to follow by are counted by the clock, even on a night when it changes. A gathering at a time that the clocks skip is pointed out to staff and the imam, once its prayer has runs, and doesn't stop an approval.
- A delay, or the minutes to follow by, is from 0 to 240. A new month starts with the rules of the latest month before it that has been begun, and with no periods. Each of its Fridays starts with the Jumu'ah time that's typed for that month's last Friday, if any, whether or not that was approved.
- A period includes its first and last dates. One that overlaps another of that prayer's, runs backwards or leaves the month is refused, with the reason. So is altering or removing one that a colleague has changed since it was shown. A period may cover held days, and changes nothing on them.
- Among plans with equally few changes, each run lasts as long as it can and takes its soonest time. A run that reaches the month's last day takes its latest time instead if the prayer is getting later, so that it lasts into the next month.
- After a correction, a prayer keeps its published gatherings if they still keep rules 1 to 3. A following one counts as kept while it follows by the same minutes, so correcting its earliest time moves no shared run. Otherwise its last held time lasts as long as it can, and the rest is chosen as above.
- Staff may type or paste over held gatherings, and the grid tells them that it changes nothing. It isn't shown to visitors, and is no obstacle. The month counts as approved for as long as the typed figures are those that it was last approved with.
- If every quarter hour in a gathering's new window has passed, or the minute that it would follow at has, the month can't be approved until that gathering is held or the figures change. Staff and the imam are told why.
- Jumu'ah is at any minute from Dhuhr's earliest time to the one before Asr's. Any other time blocks the approval, and each such Friday is named. So does a correction that gives Jumu'ah a time that has passed, or clears it once that day's Dhuhr has.
- Jumu'ah's times are typed on a tab of their own, so a month that's pasted never goes over them. A paste that starts in its Date column needs each row's date too. They aren't compared from week to week for slips.
- Until Jumu'ah has been held it can be moved, even after the Dhuhr that's planned behind it. That Friday's earliest time for Dhuhr stays as it's published once either has passed.
- Dhuhr's marks, "New today" and next change pass over a Friday that has Jumu'ah, so Saturday is compared with Thursday, across a month's end too. If that Thursday isn't approved, Saturday isn't a change. On the Friday, Jumu'ah's card gives Dhuhr's next change under Dhuhr's name.
- From Saturday to Thursday, today's page gives the coming Friday's approved Jumu'ah, even if today's own month isn't approved.
- Charts set held gatherings apart, in the windows that they were approved under. They show the periods, and tell following days from shared runs.
- A longer delay is suggested only if it saves a change that's still to come, and it counts just those. Each suggestion names the rule or period that it's for, and counts the prayer's changes if that one alone is taken.
- Today's page says how long after the start a following gathering is, and puts a change to or from following in words, with the new clock time. The timetable says which prayers follow, by how much and on which dates, going by the gatherings and so including held ones, but not the days that have Jumu'ah.
- Once a gathering has been held, the Withdraw dialog warns that the month would afterwards be planned whole.
- Times are shown on a 24-hour clock, and can be typed without am or pm. A Maghrib or Isha after midnight belongs to the day before.
- Each earliest time and sunrise is expected to move from the day before's by as much as the mosque's clocks moved between those two noons. One that's more than 7 minutes from that is pointed out to staff and the imam, unless it's a return to the times before a slip. The 1st isn't compared with the month before. None of this stops an approval.
- A month's notice, of up to 300 characters, is one of its figures, so visitors see it only once it's approved.
- A notice, a rule or a period that's typed but not saved stays on that device, for that account, until it's saved or discarded.
- While a rule is typed but not saved, or a period is being altered, the saved one is given in words: its kind, its minutes and a period's dates. So a colleague's is on the screen before "Keep mine" can replace it.
- There's no step for submitting a month. It waits for the imam as soon as he could approve it, and until then staff are told what's in the way. A remark that he sends it back with stays until he approves it, and is hidden while the month counts as approved. If there are two imams, either can approve a month that the other has sent back.
- The question that confirms an approval lists each Friday with the Jumu'ah or the Dhuhr that visitors would get, which for a held one is what was published. If none has Jumu'ah, one line says so. The Jumu'ah tab tells both staff and the imam which Fridays have been held.
- The imam has opened a month from when his page first shows it until that page is reloaded or closed, even if he leaves for another screen and comes back. Any change since then is listed, and he can't approve or send back until he says that he has seen it.
- A withdrawal or a sending back is refused if the month has been approved since his page showed it.
- Approving or withdrawing the month before can move a month's proposed gatherings. His approval is then refused too, until he has seen them.
- Planning lists the next 6 months, the nearest 24 after those that have been begun, and the latest 12 that have ended. Any other is reached by the arrows on a month's page.
- The next change is looked for in this month and the approved months that follow it without a gap.
- The mosque's name isn't part of an approval. Visitors see a new one at once.
