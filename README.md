# A mosque's congregation timetable

Each prayer's earliest time drifts from day to day, but worshippers need gathering times that they can remember. Staff type or paste a month of the mosque's accepted times, and set each prayer's shortest and longest delay. The app finds the runs of days that can share one quarter hour, with the fewest changes, and charts them. Once the imam has approved the month, visitors see today's times, the next change, and a timetable to print.

## Trying it
This needs Node 22.15 or later.

    ADMIN_EMAIL=you@example.com ADMIN_PASSWORD=choose-a-password stet run --watch

1. Open http://127.0.0.1:8081, press **Staff sign-in**, and use that address and password.
2. Under **Mosque**, give its name and time zone.
3. Under **People**, invite an imam. `stet run` prints the mail, which has his link.
4. Under **Planning**, open a month of 31 days, choose Fajr's first cell, and paste samples/march.tsv. Those times are only for trying the app.
5. Sign in as the imam, and approve the month.

With no settings the server still starts, and shows visitors that nothing is published, but nobody can sign in. An admin can't approve, but does choose who the imam is, and can demote or disable any other admin. NOTES.md has the rules, and the questions that the brief left open.

## What's proved
`stet prove` shows these for every input, taking Stet's store and sign-in on trust.

- Every approved gathering is on a quarter hour, within its day's delays to the minute, and before that day's next prayer. Fajr's is before sunrise, if that was typed in.
- No other times that keep those rules have fewer changes in the month. The planner gives up only if no such times exist.
- Only the imam's role can approve a month, send it back or withdraw it, and only staff and admins can change its figures.
- An approval succeeds only for the current revision of the figures, and publishes those figures with the gatherings that his page sent. Each change to the figures is a new revision. That his page sends what he opened, and that a good approval goes through, are only tested.
- Saving a month's figures makes no difference to the two queries that give visitors their times. Only the imam, staff and admins can open the figures that staff are working on, or his remarks.
- In a list of gatherings, the next change is the first later day with a different time. Joining the months and turning that day into a date are only tested.

## What's only tested
Every screen, including the charts. Reading typed times, the warnings and suggestions, which day it is at the mosque, and the next gathering. That colleagues don't overwrite each other, and what happens after a lost reply, a crash or a restart. That a month which has ended stays as it is, and that only an admin changes the mosque's details, are also checked on every save.

Nothing checks that the typed times are the right ones. The app only points out those that jump from the day before.

    stet prove --thorough
    stet test --thorough --scripts    # Some scenes, and test/play.sh, use Chromium.

## The code
- share/ has the rules that the server and the page both use. Start with planner.stet and timetable.stet.
- src/ is the server. state.stet has what's saved and the rules for every save, and access.stet says who may do what. After changing a saved type, run `stet accept`.
- site/src/ is the page, which starts in app.stet.

The page uses Stet's look, its data table and grid, dialogs, tabs, toasts, tooltips, combobox and icons. The charts are drawn by hand, since Stet has no part for them. Delays are typed as numbers and not set with widgets/range_slider, since they have to be exact to the minute over a range of four hours.

## Putting it online
Stet's pages are experimental.

For a hosting service, run `stet release --verify --target x86_64-linux-gnu` and then `stet deploy docker`, which adds a Dockerfile and out/backup. Ship everything in out/, and give it these settings. `stet doc DEPLOY BACKUPS` has the rest.
- HOST=0.0.0.0 serves other machines, and PORT is 8080 by default. HOSTS lists the names that people call it by, separated by commas, such as notes.example.com or a router's nas.lan or nas.fritz.box. The server refuses any other, apart from an address or a local name such as localhost.
- STET_BEHIND_PROXY=https says that a proxy in front of it handles TLS. With no proxy, as on a local network, set it to `none`. Passwords and cookies then travel unencrypted.
- DATA is the folder that it saves in, which has to be on a disk that lasts. After the first start, set DATA_THERE=1, so that it won't start empty if that disk is missing. Back it up with `out/backup --from FOLDER --to NEW_FOLDER`, and never with cp.
- ADMIN_EMAIL and ADMIN_PASSWORD add an admin. Use an address that's yours, since its mail can reset the password. If no admin can sign in, a new address adds another.
- SMTP is the mail relay's HOST:PORT, and SMTP_LOGIN is user:password@HOST if it needs a login. MAIL_FROM is the sender's address, and SITE_URL is where a mail's links lead.
