# A mosque's congregation timetable

This web app makes a mosque's monthly prayer timetable. Each prayer's earliest time drifts from day to day, but worshippers need gathering times that they can remember. Staff type in a month's earliest times, and the app finds the gathering times that change least often. Once the imam has approved the month, visitors see today's times, the next change and a timetable to print.

## Trying it
You need Stet, and Node 22.15 or later. Run this in the project's folder.

    ADMIN_EMAIL=you@example.com ADMIN_PASSWORD=choose-a-password stet run

1. Open http://127.0.0.1:8080, press **Staff sign-in**, and use that address and password. Leave the time zone as UTC for now, since the sample's times allow for no change of the clocks.
2. Under **Planning**, open a month that has 31 days. Click Fajr's first cell, and paste the whole of samples/month.tsv. The month now says "Waiting for the imam" and "7 changes in the month", with no warnings.
3. Open its **Delays and runs** tab. Fajr's chart has 05:45 on days 1–8, 05:15 on 9–21 and 04:45 on 22–31.
4. Under **People**, invite someone at any other address, with the role of imam. The terminal prints his mail. Open its link, set a password, and sign in as him.
5. Open the same month, press its **Approve** button, and confirm. **Timetable** now has that month, with its 7 changes marked. If it's a later month, follow the arrow to it, and **Today** will have times once it begins.

For real use, first give the mosque's name and time zone under **Mosque**.

## The words it uses
- A **gathering** is when people meet for one prayer on one day.
- Each prayer has a **rule** for the month. It either **shares** a quarter hour with other days, within a shortest and a longest delay after its earliest time, or **follows** that time by so many minutes. A **period** gives it another rule for some days, as in Ramadan.
- A day's **window** is the times that its rule allows. It always closes before the next prayer begins.
- A **change** is another quarter hour than the day before, other minutes to follow by, or a switch between sharing and following. A **run** is days in a row with no change.
- **Jumu'ah** is a Friday gathering at a time that staff choose. It takes Dhuhr's place, though a Dhuhr is still planned behind it.
- A month's **figures** are all that staff type for it: its earliest times, sunrises, rules, periods, Jumu'ah times and notice.
- A published gathering has been **held** once the mosque's clock is past its minute. A **correction** is a new approval of a month that's still published.

## What's proved
`stet prove --thorough` shows the following for every input, taking Stet's store, sign-in and calendar on trust. The proofs cover the server's answers and not the screens, and say nothing of a request that crashes. They compare times as the clock shows them, and are subject to the limits further down.

**The timetable**
- Every approved gathering but Jumu'ah keeps its day's rule to the minute, by the figures that it was approved under. It's before the next prayer begins, and Fajr's is before any sunrise that was typed.
- Jumu'ah is on a Friday, no sooner than Dhuhr's published earliest time and before Asr's.
- No other times that keep those rules have fewer changes in the month. The planner gives up only if there are no such times, or a Jumu'ah breaks a rule.
- A prayer begins the month on the shared time that the approved month before ended on, if that takes no extra change. A correction's own rules come first.
- No approval leaves a month's last Isha at or after the next approved month's first Fajr, unless it's already over. The planner doesn't see to this, so it's checked on every approval.

**Corrections**
- A held gathering keeps its time, its window and its earliest time, and a held Fajr its sunrise. No gathering is moved into the past.
- Jumu'ah isn't added, moved or cleared once that Friday's published Jumu'ah or Dhuhr has been held.
- The gatherings still to come have the fewest changes, counting one from the last that was held. The published ones stay if they're still the best, and otherwise the last held shared time lasts as long as it can.

**What visitors are told**
- Today's times and a month's timetable are the approved ones, and are missing only if that month isn't approved. From Saturday to Thursday, the coming Friday's Jumu'ah is given just when it has an approved one. Saving figures or a remark alters none of that.
- The next gathering is the first approved one, from yesterday's to tomorrow's, that isn't over. If today isn't approved, it can only be last night's.
- A gathering is new today just when it's a change from yesterday's approved one. The next change is the first, as far as the approved months go without a gap, and names every prayer that moves that day.
- On a Friday with Jumu'ah, today's times and the next gathering have its time and not Dhuhr's. Dhuhr's changes pass over that day.

**Who can change what**
- Only the imam approves a month, sends it back with a remark or withdraws it. Only staff and admins change its figures, and only they and the imam can open those or his remarks. Only an admin changes the mosque's details or anyone's role.
- Each edit to the figures is a new revision, and he can approve or send back only if his page names the current one. An approval publishes just the gatherings that his page sent, and a withdrawal takes down just the approval that it named.
- A save by staff changes only what it names, and replaces a value only if it names the one that's there. A period is refused for its dates just when it leaves the month or overlaps another of that prayer's.
- A month's figures and approval are saved under that month, and no request changes them once it has ended.

## What's only tested
`stet test --thorough --scripts` runs the tests, some of them in Chromium. These things are tested, but not proved:
- Reading the mosque's clock, which gives today's date, what has been held or has ended, and the wait until the next gathering.
- Every screen, including the charts and the timetable's marks, and that a page sends what its user saw and keeps what they typed.
- Reading typed and pasted times, the warnings and suggestions, where each month stands, and what a new month starts with.
- The other ways of choosing between equally good plans.
- That good requests are accepted, and that no route tells an outsider that a month has been begun or sent back.
- What happens when people act at once, after a lost reply, a crash or a restart, and with months that earlier releases saved.

The store also checks its rules on every save, including one that isn't proved: only staff set someone else's name.

## Limits
**Typing**
- Nothing checks that the typed times are right. The app only points out one that's over 7 minutes from the day before's, allowing for a change of the clocks. The 1st isn't compared with the month before, so a month that's an hour out from its start gets no warning.
- That check goes by what's typed, so typing over held days too can hide a jump that visitors will see.
- Selecting the whole grid and pressing Delete clears the month's times, with no question and no undo.
- Each column takes twelve hours, so an Arctic winter isn't served. An Asr of 11:45 is read as 23:45, a Maghrib of 12:40 as 00:40, and a Fajr before midnight can't be typed.
- Saving a new month's rule as it stands saves nothing, so that month still inherits any later edit to the month before.
- A period stays within one month, so a Ramadan that spans two needs a period in each.

**Planning**
- Changes are counted by the month, so one on the 1st isn't counted, and a year may have more than it needs. A correction can add one on the next approved month's 1st, and the imam isn't told.
- A Friday has one Jumu'ah. The Dhuhr behind it has to keep its rule and counts like any gathering, so it can cost visitors a change. Once its time has passed, Dhuhr's earliest time can't be corrected, even if Jumu'ah is still to come.
- On a month's last night, that day's own Fajr stands in for the next. If Isha gathers within minutes of Fajr, that can cost a change or leave no quarter hour. Until the next month is approved, it can also publish an Isha a few minutes after the real Fajr.
- Minutes are counted by the clock, even on a night when it changes. A gathering at a time that the clocks skip is pointed out, but can be approved.
- Held gatherings are kept only while their month stays published. Any other month is planned whole, including the days that have passed.
- What has ended or been held goes by the time zone that's set at the time. For about a day, moving the zone west can reopen a month or let a correction move a held gathering.

**People and printing**
- The imam's page lists what has changed since it first showed him a month, but a reload opens the month afresh.
- A second remark on a month erases the first, even if another imam wrote it.
- The imam can enable a member of staff whom an admin has disabled.
- A disabled admin's invitations still work, even one that makes another admin, and People doesn't say who sent them.
- A notice of as few as three lines can push the printed timetable onto a second sheet.

## The code
share/ has the rules that both sides use, src/ is the server, and site/src/ is the page. AGENTS.md says where to start, and NOTES.md has the program's other rules.

The page uses Stet's look and parts, with three exceptions. The charts are drawn by hand, since Stet has no part for them. Delays are typed and not set with widgets/range_slider, since they have to be exact to the minute over four hours. A prayer's few periods are a plain list and not a table, since each opens into a form.

## Putting it online
Stet's pages are experimental.

For a hosting service, run `stet release --verify --target x86_64-linux-gnu` and then `stet deploy docker`, which adds a Dockerfile and out/backup. Ship everything in out/, and give it these settings. `stet doc DEPLOY BACKUPS` has the rest.
- HOST=0.0.0.0 serves other machines, and PORT is 8080 by default. HOSTS lists the names that people call it by, separated by commas, such as notes.example.com or a router's nas.lan or nas.fritz.box. The server refuses any other, apart from an address or a local name such as localhost.
- STET_BEHIND_PROXY=https says that a proxy in front of it handles TLS. With no proxy, as on a local network, set it to `none`. Passwords and cookies then travel unencrypted.
- DATA is the folder that it saves in, which has to be on a disk that lasts. After the first start, set DATA_THERE=1, so that it won't start empty if that disk is missing. Back it up with `out/backup --from FOLDER --to NEW_FOLDER`, and never with cp.
- ADMIN_EMAIL and ADMIN_PASSWORD add an admin, without whom nobody can sign in. Use an address that's yours, since its mail can reset the password. If no admin can sign in, a new address adds another.
- SMTP is the mail relay's HOST:PORT, and SMTP_LOGIN is user:password@HOST if it needs a login. MAIL_FROM is the sender's address, and SITE_URL is where a mail's links lead.

Months that earlier releases saved still load, but going back to a release from before periods or Jumu'ah takes a backup. Pages that are open during an upgrade may need a reload.

A release won't start on an approved timetable that breaks its rules, and its log names the rule and the row. The earliest ones let Isha gather after the next morning's Fajr, so shorten Isha's delay and approve such a month again before you upgrade. If it has ended, copy the log's `skip-invariants:` line into DATA/state.through, and the server starts with that month as it is (`stet doc STORE-RULES.invariants`).
