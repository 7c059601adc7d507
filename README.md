# A mosque's congregation timetable

Each prayer's earliest time drifts from day to day, but worshippers need gathering times that they can remember. Staff type or paste a month of the mosque's accepted times, and set each prayer's shortest and longest delay. The app finds the runs of days that can share one quarter hour, with the fewest changes, and charts them. A prayer can instead follow its start by so many minutes, as Maghrib often does, and can have periods with their own rule of either kind, as for Ramadan. Each Friday can have a Jumu'ah time, which takes Dhuhr's place. Once the imam has approved the month, visitors see today's times, the next change, and a timetable to print. A correction in mid-month leaves the gatherings that have been held as they were, and plans only the rest.

## Trying it
This needs Node 22.15 or later.

    ADMIN_EMAIL=you@example.com ADMIN_PASSWORD=choose-a-password stet run --watch

1. Open http://127.0.0.1:8081, press **Staff sign-in**, and use that address and password.
2. Under **Mosque**, give its name and time zone.
3. Under **People**, invite an imam. `stet run` prints the mail, which has his link.
4. Under **Planning**, open a month of 31 days, choose Fajr's first cell, and paste samples/march.tsv. Those times are only for trying the app.
5. On the month's **Jumu'ah** tab, give its Fridays a time, if you like.
6. Sign in as the imam, and approve the month.

With no settings the server still starts, and shows visitors that nothing is published, but nobody can sign in. An admin can't approve, but does choose who the imam is, and can demote or disable any other admin. NOTES.md has the rules.

## Limits
- The imam's page lists what has changed since it first showed him a month. Reloading it opens the month afresh.
- Held gatherings are kept only while their month stays published. A month that never was, or has been withdrawn, is planned whole from the typed figures, including the days that have passed.
- Delays and the minutes to follow by are counted by the clock, even on a night when it changes. A gathering at a time that the clocks skip is pointed out, but can be approved.
- A month can't be approved if a day that shares has no quarter hour in its window, or one that follows wouldn't gather before the next prayer.
- A paste that starts in the Date column is taken only if each row begins with that row's own date, either as the grid shows it ("Mon 1") or as its number alone ("1"). Any other saves nothing. Paste bare times at Fajr's first cell, and add sunrise first if there are six columns.
- A Friday has one Jumu'ah, from Dhuhr's earliest time to the minute before Asr's. Dhuhr is still planned behind it, so that day needs a Dhuhr that keeps its rule too.
- A window closes before the next prayer begins, however long the delay.
- A period is for one prayer in one month. A Ramadan that spans two months takes a period in each.
- On a month's last night, that day's own Fajr stands in for the next. If Isha gathers within minutes of Fajr, that can cost a change or leave the night with no quarter hour. Until the next month is approved, it can also publish an Isha that's a few minutes after the real Fajr.
- Changes are counted by the month, so a change on the 1st isn't counted, and a year may have more than it needs.
- A time is pointed out if it's more than 7 minutes from the day before's, once any change of the mosque's clocks is allowed for. The 1st isn't compared with the month before, so a month that's an hour out from its 1st gets no warning, and nor does a change of the clocks between two months.
- Each column takes twelve hours, so an Arctic winter isn't served: an Asr of 11:45 is read as 23:45, and a Maghrib of 12:40 as 00:40. Nor can a Fajr before midnight be typed.
- What has ended or been held goes by the time zone that's set at the time. For about a day, an admin who moves the zone west can reopen a month, or let a correction move a gathering that had been held.

## What's proved
`stet prove` shows these for every input, taking Stet's store, sign-in and calendar on trust. They share four limits:
- They're about the server's answers and the shared code, so they stop short of the screens. They say nothing of a request that crashes.
- Reading the mosque's clock is only tested. That gives today's date, which gatherings have been held, and the minutes until the next.
- Times are compared as the clock shows them, even on a night when it changes.
- On a Friday with Jumu'ah, a Dhuhr is still planned, though nobody is called to it. Under "The timetable" and "Corrections" it counts as a gathering, and as held once its time has passed. From then on, its earliest time can't be corrected, even if Jumu'ah is still to come.

A *change* is another quarter hour, other minutes to follow by, or a switch between sharing and following.

**The timetable**
- Every approved gathering but Jumu'ah keeps its day's rule, by the figures that it was approved under. That rule is its period's, or else the month's. One that follows is exactly its minutes after the earliest time. One that shares is on a quarter hour, within its day's delays to the minute.
- Each is before the next prayer begins. Fajr's is before sunrise, if that was typed in, and Isha's is before the next morning's Fajr. On a month's last night, that day's own Fajr stands in for the next.
- An approved Jumu'ah is on a Friday, no sooner than Dhuhr's earliest time and before Asr's, as those are published.
- No other times that keep those rules have fewer changes in the month. That counts the Dhuhr behind Jumu'ah, so visitors can get a change that only it needs.
- The planner gives up only if no such times exist, or a Jumu'ah breaks a rule here or under "Corrections".
- A prayer begins the month on the shared time that the approved month before ended on, whenever that takes no extra change. A correction goes by its own rules first. Other ways of choosing between equally good plans are only tested.
- No approval leaves a month's last Isha at or after the next approved month's first Fajr, unless that gathering is already over. The planner doesn't see to this, so it's checked on every approval, which is refused.
- A prayer's gatherings are split into exactly their runs of days. Charting those is only tested.

**Corrections,** which are approvals of a month that's still published
- However many there are, a held gathering keeps its time, its window or the minutes that it followed by, and the earliest time beside it. A held Fajr keeps its sunrise.
- No gathering is moved into the past.
- Jumu'ah isn't added, moved or cleared once that Friday's Jumu'ah or Dhuhr, whichever was published, has been held.
- The gatherings still to come have the fewest changes, counting a change from the last held one.
- A prayer keeps its published gatherings if they're still the best. A following one counts as kept if it follows by the same minutes. Otherwise, its last held shared time lasts as long as it can.

**What visitors are told,** going by the timetable as it's approved at that moment
- Today's times, sunrise and notice are the approved ones for that date. There are none only if the month isn't approved.
- A gathering is marked as new today just when it's a change from yesterday's approved one.
- The next gathering is the first approved one, from yesterday's to tomorrow's, that isn't over. If today isn't approved, only last night's can be.
- Each prayer's next change is the first one after today, as far as the approved months go without a gap. It comes with that day's clock time, and is never a following gathering's drift.
- The change that's announced is the soonest, and names every prayer that moves that day. So until then no shared time moves, and each following one keeps its minutes, apart from where Jumu'ah takes Dhuhr's place.
- On a Friday with an approved Jumu'ah, today's times and the next gathering have that time, and not Dhuhr's. On the other six days, the coming Friday's Jumu'ah is given just when it has an approved one.
- Jumu'ah is never new or a change. Dhuhr's changes pass over that Friday, so Saturday is compared with Thursday.
- A month's page is sent that month's approved timetable. Marking its changes, and putting Jumu'ah in Dhuhr's place there, are only tested.
- Saving a month's figures or a remark makes no difference to today's times or a month's timetable.

**Who can change what**
- Only the imam can approve a month, send it back or withdraw it. Only staff and admins can change its figures, and only an admin the mosque's details or anyone's role.
- Only the imam, staff and admins can open the figures that staff are working on, or his remarks.
- Each change to the figures is a new revision, and an approval succeeds only if his page names the current one. It publishes those figures, with just the gatherings that his page sent. Where staff have typed over a held gathering, his page also sent the times that are kept.
- A withdrawal takes down only the approval that his page named. Approving or withdrawing a month never touches another's approval.
- Sending a month back saves his remark, in place of any earlier one. It succeeds only for the current revision, and not if those are the figures that he last approved.
- A save by staff changes only the cells, the rule, the period or the notice that it names, in that month, and gives them what was typed. Later months that nobody has begun still inherit from it.
- A save replaces a value, or removes a period, only if the request names the value that's there. That the person was shown it is only tested.
- The check on a period's dates refuses just those that leave the month, or share a day with another of that prayer's periods. A month that nobody has begun has no periods.
- No request changes the figures, the approval or the remark of a month that has ended, by the time zone that's set then.
- A month's figures and its approval are always saved under that same month.
- However many months have been begun, Planning lists at most 42. Which ones it lists is only tested.

## What's only checked or tested
The store checks on every save that only staff set someone else's name. It checks its proved rules again too, and a new release won't start on an approved timetable whose gatherings are outside their windows or have needless changes, or whose Jumu'ah is out of its hours, or on figures or an approval under the wrong month. Whenever figures are made or read, their types check that each period runs forwards, is inside the month and overlaps no other.

These are only tested:
- Every screen, including the charts, the timetable's marks and the words for following, that a page sends what its user saw, and that it keeps what's typed until that's saved.
- That the imam is told of every change since he opened a month, however he comes back to it, and is shown each Friday before he confirms.
- That a paste at the dates is refused unless each row begins with its own.
- That good requests are accepted. Generated turns of typing, approving, sending back, withdrawing, letting time pass and restarting are compared with a plain record.
- That no other route lets an outsider tell that a month has been begun or sent back.
- Reading typed times, the warnings and suggestions, which times the clocks skip, where each month stands, that one waits for the imam just when he can approve it, and the rules and Jumu'ah times that a new month starts with.
- That giving Fridays a Jumu'ah leaves the same runs chosen.
- That months which earlier releases saved load with the same times and changes.
- What happens when people act at once, and after a lost reply, a crash or a restart.

Nothing checks that the typed times are the right ones. The app only points out those that jump from the day before, or don't move when the clocks do.

    stet prove --thorough
    stet test --thorough --scripts    # Some scenes, and test/play.sh, use Chromium.

## The code
- share/ has the rules that the server and the page both use. Start with gathering.stet, planner.stet, timetable.stet, past.stet and jumuah.stet.
- src/ is the server. state.stet has what's saved and the rules for every save, and access.stet says who may do what. After changing a saved type, run `stet accept`.
- site/src/ is the page, which starts in app.stet.

The page uses Stet's look, its data table and grid, dialogs, tabs, toasts, tooltips, combobox, drafts and icons. The charts are drawn by hand, since Stet has no part for them. Delays are typed as numbers and not set with widgets/range_slider, since they have to be exact to the minute over a range of four hours. A period's dates are chosen from the month's own days, and a prayer's few periods are a plain list, since each opens into a form.

## Putting it online
Stet's pages are experimental.

For a hosting service, run `stet release --verify --target x86_64-linux-gnu` and then `stet deploy docker`, which adds a Dockerfile and out/backup. Ship everything in out/, and give it these settings. `stet doc DEPLOY BACKUPS` has the rest.
- HOST=0.0.0.0 serves other machines, and PORT is 8080 by default. HOSTS lists the names that people call it by, separated by commas, such as notes.example.com or a router's nas.lan or nas.fritz.box. The server refuses any other, apart from an address or a local name such as localhost.
- STET_BEHIND_PROXY=https says that a proxy in front of it handles TLS. With no proxy, as on a local network, set it to `none`. Passwords and cookies then travel unencrypted.
- DATA is the folder that it saves in, which has to be on a disk that lasts. After the first start, set DATA_THERE=1, so that it won't start empty if that disk is missing. Back it up with `out/backup --from FOLDER --to NEW_FOLDER`, and never with cp.
- ADMIN_EMAIL and ADMIN_PASSWORD add an admin. Use an address that's yours, since its mail can reset the password. If no admin can sign in, a new address adds another.
- SMTP is the mail relay's HOST:PORT, and SMTP_LOGIN is user:password@HOST if it needs a login. MAIL_FROM is the sender's address, and SITE_URL is where a mail's links lead.

Months that earlier releases saved load with the same times and changes, and with no Jumu'ah times. This one saves figures and timetables in a new form, so going back to an earlier release takes a backup. Pages that are open during the upgrade need a reload.

Earlier releases let Isha gather after the next morning's Fajr. If an approved month does, this one won't start, and its log names the rule and the row. Shorten Isha's delay and approve that month again before you upgrade. If it has ended, copy the log's `skip-invariants:` line into DATA/state.through, and the server starts with that month as it is (`stet doc STORE-RULES.invariants`).
