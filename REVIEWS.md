# Reviews

## 2027-01-09, at f4c7220
I found one bug, which is a small one. I saw no wrong time given to visitors, apart from the gaps under "For the owner to decide".

### What I tried
- **The built server:** ten years of London's times, whose windows and counts of changes all matched a separate planner. Each role and a stranger on the staff's routes, days and months out of range, 155 periods in a month, 60 approvals racing an edit, a kill and restart, and an approval repeated after its withdrawal. Two years saved by each of four earlier commits loaded with the same times, and could be corrected.
- **The page:** pastes with headings, blank lines, am and pm, seconds and too many rows. Leaving a cell or a dialog half done, going offline, a month ending under an open form, and a colleague's change under each of a month's forms. Jumu'ah on the 1st, under a period and corrected on the day. Long and Arabic text, a phone and print.

The cases below start from the March 2027 in TICKET.md, with no Jumu'ah unless they say so.

### Bug: a colleague's rule is overwritten without being shown
- **Input:** March isn't approved yet. Under "Delays and runs", Maryam sets Maghrib to follow its start by 12 minutes, and doesn't save. A colleague saves Maghrib as following by 7. Maryam presses Save.
- **Right answer:** she's shown the 7 before she can replace it. Rule 7 in NOTES.md says that nobody overwrites a colleague's figure without having seen it. If two people change the longest delay, the page does say "This changed to “70” while you were editing".
- **What it did:** it refused the save, and said only "This changed while you were editing", with "Keep mine" and "Use theirs". The colleague's rule was nowhere on the screen, whose fields, chart and runs were all hers. "Keep mine" and then Save stored 12.
- **Also seen** when only the colleague changes the kind of rule, and in a period's form. While Maryam altered Fajr's period on 5–9 March from following by 10 to 12, a colleague made it share with delays of 11 to 37. Hers replaced that unseen.

### For the owner to decide
I saw each of these. Most are named in README.md or NOTES.md, but each could hurt someone.

1. **Times that are an hour out get no warning.** In Europe/London, a March that's typed in winter time throughout waits for the imam with nothing pointed out, though the clocks go forward on the 28th. On the 29th, visitors are called to Dhuhr at 12:30, which really begins at 13:10. Nothing is pointed out either if just the 10th's whole row is an hour early, or if March's times are typed into April.
2. **The imam can approve Jumu'ah times that nobody chose or looked at.** With 13:45 on 26 March, April's five Fridays inherit it. Neither the tab that he lands on nor the dialog that confirms his approval shows that time.
3. **Friday's earliest time for Dhuhr is frozen before anyone has gathered.** Jumu'ah is published for 13:00 on the 12th. At 12:35, staff correct Dhuhr's earliest time to 13:10. The jump is pointed out, but the imam is told that only the times of held gatherings have changed, and can approve. Visitors are still given Jumu'ah at 13:00, beginning at 12:10. Before 12:30, that correction would have blocked the approval.
4. **The Dhuhr behind Jumu'ah can cost visitors a change.** Each Friday has 13:20, and Dhuhr has delays of 65 to 90 from the 12th. At 14:00 on the 12th, staff remove that period and allow 15 to 70, and the imam approves. Visitors are still told that Dhuhr moves from 12:30 to 13:15 tomorrow, though nobody has gathered at 13:15 and 12:30 would do all month.
5. **A second remark erases the first.** Two imams send March back, one with "Fajr is wrong" and then one with "Asr is too early". Staff see only the second, though NOTES.md says that a remark stays until the month is approved.
6. **The imam can enable a member of staff whom an admin has disabled,** who can then change the figures again. NOTES.md says only that he may disable them.
7. **Held gatherings can be rewritten.** Dhuhr is published at 12:30, and on the 9th its delays become 40 to 60. After a withdrawal and a new approval, the timetable says that it was at 13:00 from the 1st. Moving the zone to America/New_York at 12:40 lets a correction move that day's too.
8. **Far from the equator,** an Asr of 11:45 and a Maghrib of 12:40 are saved as 23:45 and 00:40, which blocks the month. And with Fajr at 01:32 on 31 March and 01:28 on 1 April, March can be published with its last Isha at 01:30.
