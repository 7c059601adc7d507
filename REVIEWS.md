# Reviews

## 2027-01-09, at f4c7220
I found one bug, which is a small one. I saw no wrong time given to visitors, apart from the gaps under "For the owner to decide".

### What I tried
- **The built server:** ten years of London's times, whose windows and counts of changes all matched a separate planner. Each role and a stranger on the staff's routes, days and months out of range, 155 periods in a month, 60 approvals racing an edit, a kill and restart, and an approval repeated after its withdrawal. Two years saved by each of four earlier commits loaded with the same times, and could be corrected.
- **The page:** pastes with headings, blank lines, am and pm, seconds and too many rows. Leaving a cell or a dialog half done, going offline, a month ending under an open form, and a colleague's change under each of a month's forms. Jumu'ah on the 1st, under a period and corrected on the day. Long and Arabic text, a phone and print.

The cases below start from the March 2027 in TICKET.md, with no Jumu'ah unless they say so.

### Bug: a colleague's rule is overwritten without being shown
- **Input:** March isn't approved yet. Under "Delays and runs", Maryam sets Maghrib to follow its start by 12 minutes, and doesn't save. A colleague saves Maghrib as following by 7. Maryam presses Save.
- **Right answer:** she's shown the 7 before she can replace it. Rule 7 in NOTES.md says that nobody overwrites a colleague's figure without having seen it. If two people change the longest delay, the page does say "This changed to “70” while you were editing".
- **What it did:** it refused the save, and said only "This changed while you were editing", with "Keep mine" and "Use theirs". The colleague's rule was nowhere on the screen, whose fields, chart and runs were all hers. "Keep mine" and then Save stored 12.
- **Also seen** when only the colleague changes the kind of rule, and in a period's form. While Maryam altered Fajr's period on 5–9 March from following by 10 to 12, a colleague made it share with delays of 11 to 37. Hers replaced that unseen.

### For the owner to decide
I saw each of these. Most are named in README.md or NOTES.md, but each could hurt someone.

1. **Times that are an hour out get no warning.** In Europe/London, a March that's typed in winter time throughout waits for the imam with nothing pointed out, though the clocks go forward on the 28th. On the 29th, visitors are called to Dhuhr at 12:30, which really begins at 13:10. Nothing is pointed out either if just the 10th's whole row is an hour early, or if March's times are typed into April.
2. **The imam can approve Jumu'ah times that nobody chose or looked at.** With 13:45 on 26 March, April's five Fridays inherit it. Neither the tab that he lands on nor the dialog that confirms his approval shows that time.
3. **Friday's earliest time for Dhuhr is frozen before anyone has gathered.** Jumu'ah is published for 13:00 on the 12th. At 12:35, staff correct Dhuhr's earliest time to 13:10. The jump is pointed out, but the imam is told that only the times of held gatherings have changed, and can approve. Visitors are still given Jumu'ah at 13:00, beginning at 12:10. Before 12:30, that correction would have blocked the approval.
4. **The Dhuhr behind Jumu'ah can cost visitors a change.** Each Friday has 13:20, and Dhuhr has delays of 65 to 90 from the 12th. At 14:00 on the 12th, staff remove that period and allow 15 to 70, and the imam approves. Visitors are still told that Dhuhr moves from 12:30 to 13:15 tomorrow, though nobody has gathered at 13:15 and 12:30 would do all month.
5. **A second remark erases the first.** Two imams send March back, one with "Fajr is wrong" and then one with "Asr is too early". Staff see only the second, though NOTES.md says that a remark stays until the month is approved.
6. **The imam can enable a member of staff whom an admin has disabled,** who can then change the figures again. NOTES.md says only that he may disable them.
7. **Held gatherings can be rewritten.** Dhuhr is published at 12:30, and on the 9th its delays become 40 to 60. After a withdrawal and a new approval, the timetable says that it was at 13:00 from the 1st. Moving the zone to America/New_York at 12:40 lets a correction move that day's too.
8. **Far from the equator,** an Asr of 11:45 and a Maghrib of 12:40 are saved as 23:45 and 00:40, which blocks the month. And with Fajr at 01:32 on 31 March and 01:28 on 1 April, March can be published with its last Isha at 01:30.

## 2027-01-09, again, at 6fb84a8
I looked where the review above didn't, and found one more bug. The program hasn't changed since that review, so its bug and its gaps still stand.

### What I tried
- **The imam's page:** Back, a hidden tab, an outage, a restart, a slow first load and signing in again, each with a change by staff meanwhile. Leaving the month, or losing his role, while he's asked to confirm.
- **Typing and printing, in Chromium against the built server:** pastes into the wrong column, and with ditto marks, Arabic digits, odd spaces and short rows. Clearing a block, odd numbers as delays, and printing on A4 and Letter. 1,500 random edits to the running month, with two pages open, had no panic, and the imam could approve whenever it waited for him.
- **Accounts:** invitations that are repeated, expired, disabled or for an address that's taken. Two admins demoting each other at once, 40 times, always left one. A restart doesn't bring back a disabled first admin.
- **The server:** all 598 time zones, a full disk, and a second server on the same data. It refuses to start on a journal that's cut short or damaged, or missing under DATA_THERE. README.md's way to upgrade with an Isha after Fajr works.
- **Not tried:** `stet deploy docker` and out/backup, since this copy of Stet lacks their tools.

The cases below start from the March 2027 in TICKET.md, with no Jumu'ah unless they say so.

### Bug: after Back, the imam can approve figures that changed under him
- **Input:** March is waiting for the imam. He opens it, follows the arrow to April, loses his connection, and presses the browser's Back. March is shown again, with Dhuhr at 12:30. While he reads it, staff change Dhuhr's delay from 15–60 to 45–60. His connection returns, and he presses Approve and confirms.
- **Right answer:** Approve is disabled under "This changed after you opened it", until he says that he has seen the change. SPEC.md and rule 6 in NOTES.md refuse his approval if staff changed the figures after he opened them. The page does that after the same outage if he hasn't pressed Back.
- **What it did:** during the outage, it said only that the page couldn't be brought up to date. That notice then went, and 12:30 became 13:00 with nothing pointed out. Approve stayed enabled, and published 13:00.
- **Also seen with no outage,** if staff make the change while he's looking at April. With replies that take 1.5 seconds, Back first shows him 12:30, and then swaps it for 13:00 in the same way.

### For the owner to decide
I saw each of these too.

1. **Sunrise can be pasted as Fajr, and published.** A new month has no sunrise column, so the usual six columns are refused at Fajr's first cell, as not fitting. At the first date, which is where the cursor starts, they're accepted: Fajr's column is dropped, and sunrise's takes its place. The grid says only "Changed 155 cells. 31 cells can't be edited." Nothing is pointed out to the imam, and once he approves, visitors are called to Fajr at 07:00 on a day when the sun rises at 06:45.
2. **Typing over held days hides a jump.** On the morning of the 9th, staff make the published Maghrib 30 minutes earlier. If they do so from the 9th, the imam is warned that it's "29 minutes earlier than the day before". If they do so from the 1st, he gets the same list of changes but no warning. Either way, the timetable has Maghrib beginning at 17:52 on the 8th and 17:23 on the 9th.
3. **Two keys erase a month's typing.** In the grid, Ctrl+A and Delete clear all its earliest times and save that, with no question and no undo. If the month hasn't been approved, the app has no other copy.
4. **A disabled admin's invitations still work.** Ann, an admin, invites a second address as an admin, and is then disabled. That link still makes a working admin. The invitation is listed under People, but with no word of who sent it.
5. **Saving a new month's rule as it stands saves nothing.** Staff save April's inherited 15–45 for Fajr, and then give March 30–60. April now has 30–60 too, since it still counts as not begun.
6. **A correction can add a change on the next month's 1st, unmentioned.** March and April are both approved with Dhuhr at 12:30. On 20 March its delay becomes 30–60, and the imam is shown only the move to 12:45 for 20–31 March. Visitors are then told of a second, back to 12:30 on 1 April, though April's rule allows 12:45.
7. **A short notice pushes the timetable onto a second sheet.** With Jumu'ah and a Maghrib that follows, that takes a notice of three lines on Letter, or five on A4.
