# Notes
README.md says what the words here mean, and has the program's limits.

## Rules that must always hold
1. Every gathering but Jumu'ah keeps the rule that it was approved under, which is its period's on that day, or else the month's. One that follows is exactly its minutes after the prayer's earliest time. One that shares is on a quarter hour, no sooner than the earliest time plus the shortest delay, and no later than that time plus the longest.
2. Nobody is called to a prayer before it has begun, or once the next has. After Isha, the next is the following morning's Fajr.
3. No other choice of the gatherings still to come has fewer changes, counting one from the last that was held. In a month that isn't published, they're all still to come. A switch between sharing and following is a change even at the same clock time. A period's edge isn't one by itself, and a following gathering's drift never is, even when the clocks change.
4. Each time that visitors are given is the one that the imam approved for its date, whatever staff have typed since. The next change that they're told of is the first.
5. Only the imam approves a month or withdraws it, and what's published is exactly what he saw. His approval is refused if staff changed the figures after he opened them, even on a held day, and even if they changed them back. It's refused too if time passing, or a decision on the month before, has altered a gathering, an earliest time or a sunrise that he was shown.
6. Only staff and admins change the figures, and nobody overwrites a colleague's figure without having seen it. An edit changes only the figures that it names.
7. A month that has ended, by the mosque's time zone, can't be changed, approved, sent back or withdrawn.
8. A month's figures and its approval are saved under that same month.
9. A correction never changes a held gathering, the rule that it was approved under or the earliest time beside it, and never moves a gathering into the past. A held one is judged only by the figures that it was approved under, and a day's sunrise goes with its Fajr.
10. Each period is inside its month and runs forwards, and no two of a prayer's overlap.
11. Only a Friday has Jumu'ah, at any minute from Dhuhr's earliest time to the one before Asr's. Visitors are then given that time and never Dhuhr's gathering, and it's never called a change. Dhuhr is still planned and counted through that day. Once whichever of the two was published has been held, Jumu'ah isn't added, moved or cleared.

## Other rules

### People
| Who | May see | May do |
|-|-|-|
| A visitor, with no account | Today's page and each approved month | Nothing |
| A member, who has an account but no duties | The same | Change their password |
| Staff | Also every month's figures and charts, and who has an account | Change the figures, and invite, disable or enable members |
| The imam | The same as staff | Approve a month, send it back or withdraw it. Invite members, and disable or enable members or staff |
| An admin | The same as staff | All that staff may. Also name the mosque, set its time zone, give out roles, and demote or disable any other admin |

- Nobody can join by themselves. People are invited by email. Inviting them again sends a new link, which only an admin can do for anyone but a member.
- The mosque's name isn't part of an approval, so visitors see a new one at once.

### Time
- "Today" is the date in the mosque's time zone, wherever the visitor is. That's UTC until an admin sets it. When the clocks go back, the hour that they repeat has already passed.
- Times are shown on a 24-hour clock, and can be typed without am or pm. A column's twelve hours run from 00:00 for Fajr and sunrise, 09:00 for Dhuhr and Jumu'ah, 12:00 for Asr, 13:00 for Maghrib and 15:00 for Isha. A Maghrib or Isha after midnight belongs to the day before.

### Typing the figures
- A delay, or the minutes to follow by, is from 0 to 240. A notice is up to 300 characters. A period includes its first and last dates, and one that's refused is given the reason.
- A new month starts with the rules of the latest month before it that has been begun, and with no periods. Each of its Fridays starts with the Jumu'ah time that's typed for that month's last Friday, whether or not that was approved.
- Jumu'ah's times have a grid of their own, so a pasted month never goes over them. In either grid, a paste that starts in the Date column saves nothing unless each row begins with its own date, as in "Mon 1" or "1".
- A notice, a rule or a period that's typed but not saved stays on that device, for that account, until it's saved or discarded. Meanwhile the saved rule or period is given in words, so a colleague's is on the screen before "Keep mine" can replace it.
- Staff may type, paste or put a period over held gatherings, and the grids say which those are. That changes nothing for visitors, and is no obstacle.
- A time that's pointed out doesn't stop an approval. The clocks' change is measured between the two days' noons, and neither a return to the times before a slip nor a Jumu'ah is pointed out. A gathering that the clocks skip is, once its prayer has runs.

### Planning
- Among plans with equally few changes, each run lasts as long as it can and takes its soonest time. A run that reaches the month's last day takes its latest instead if the prayer is getting later, so that it lasts into the next month. A following gathering's time isn't carried over from the month before.
- In a correction, a following gathering counts as kept while it follows by the same minutes, so correcting its earliest time moves no shared run.
- A longer delay is suggested only if it saves a change that's still to come. Each suggestion names its rule or period, and counts the changes to come if that one alone is taken.
- Charts show the periods, tell following days from shared runs, and set held gatherings apart in the windows that they were approved under.
- Planning lists the next 6 months, the nearest 24 after those that have been begun, and the latest 12 that have ended. Any other is reached by the arrows on a month's page.

### Approving
- There's no step for submitting a month. It waits for the imam as soon as he could approve it, which takes a time for all five prayers on every day. Sunrise is optional. It counts as approved while the typed figures are those that it was last approved with.
- The app never shifts a gathering or makes an exception. These block an approval, and staff and the imam are told the days:
  - A window with no quarter hour in it. They're also told how long a delay would do, for each rule or period.
  - A following gathering that isn't before the next prayer or a typed sunrise, or a Jumu'ah that's out of its hours.
  - A correction that leaves a gathering only times that have passed, or clears a Jumu'ah once that day's Dhuhr has. The month then waits until the published one has been held, or the figures change. Jumu'ah itself can be moved until it's held, even after the Dhuhr behind it.
- The imam can't approve or send back until he says that he has seen what changed since he opened the month, even if he has been to another screen meanwhile. A withdrawal or a sending back is refused if the month has been approved since his page showed it.
- The question that confirms an approval lists each Friday with the Jumu'ah or Dhuhr that visitors would get, or says in one line that none has Jumu'ah. Once a gathering has been held, the one that confirms a withdrawal warns that the month would be planned whole.
- A month's remark stays until it's approved or sent back again, and is hidden while it counts as approved. Either of two imams can approve a month that the other has sent back.

### Visitors' pages
- Today's page says how long after its start a following gathering is, and puts a change to or from following in words, with the new clock time. The timetable says which prayers follow, by how much and on which dates, including held days but not those that have Jumu'ah.
- After a Jumu'ah, Saturday's Dhuhr is compared with Thursday's, across a month's end too, and isn't a change if that Thursday isn't approved. On the Friday, Jumu'ah's card gives Dhuhr's next change under Dhuhr's name.
