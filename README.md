# Try Both Rosters First

A baggage crew works its old shift pattern and a new one, and then votes on which to keep. A ballot is earned by working the agreed number of days under each.

- **Supervisors** write down the terms, pick the crew, plan the days, take the roll and open the ballot.
- **Handlers** watch their days add up, report any that were missed, keep private notes on how tiring each was, see those compared, and vote.
- **Everyone** in the trial sees who qualifies, and then the result. A tie keeps the old pattern.

NOTES.md has the rules, and the questions that the spec leaves open.

## Starting it

    ADMIN_EMAIL=you@example.com ADMIN_PASSWORD=… stet run --watch

Open http://127.0.0.1:8081, sign in, invite people under People, and set up a trial. With no mail settings, invitations and codes are printed instead of sent. This and `stet test` need Node 22.15 or later.

Anyone can join as a handler, but sees no trial until they're put on its crew. Admins give roles, and can demote or disable each other.

## What's proved, and what's only tested

`stet prove` shows the left column. What it says about changes holds for every mutation and job, and is also checked on every save.

| Proved | Only tested |
|-|-|
| A handler qualifies exactly when they're on the crew and are recorded on the agreed number of distinct dates under each pattern. No date counts for both. | That a tick saves the right person and day. |
| Once the ballot has opened, nobody changes the attendance, the calendar or the crew. | |
| The terms are fixed once a trial starts. A trial never goes back a stage, and its deadline and result never change. | Working out the deadline from the last day. |
| Only a supervisor who isn't on the crew changes a trial or its attendance, apart from closing a ballot whose time is up. | |
| Nobody is recorded on a day that hasn't begun. | Working out the date at the airport. |
| Each vote is cast by its owner, who qualified, before the ballot closes. They have one at most, and nobody removes it. | That it's saved as the choice they made. |
| A ballot doesn't open while a report is found unanswered, or close early while a voter is found not to have voted. | Finding those reports and voters, and that a ballot closes by itself. |
| The result is what the count gives. The new pattern wins only with more votes than the old. | The count itself. |
| Only its author changes or deletes a note. A note or a vote is opened only for its owner, or by the count. | That no reply shows that a note exists, or who has voted for what in an open ballot. |

Nothing about the page or the comparison of notes is proved. Tests read their figures back, and also try races, lost replies, crashes, and a crew of 200.

Notes and votes are hidden from the app's other users, admins included. They aren't encrypted or anonymous on the server, so whoever has its disk can read them. It shouldn't be run by a supervisor.

## Reading the code

- src/trial.stet and src/state.stet have what's saved, and src/rules.stet has how it may change.
- src/access.stet says who may see and do what, and src/qualifying.stet says who may vote.
- The other files in src/ export what the screens in site/src/ call. share/ is used by both.
- src/scenes.tests sets up the crew that most tests use.

The page uses Stet's look, data table, tabs, dialogs, menus, toasts, MultiSelect, avatars and icons. The calendar isn't a data table, since it has no rows to sort or filter. The time zone is a plain select and not a combobox, since the browser's own zone is filled in and seldom needs changing. Stet has no part for charts here, so the bars are CSS.

After changing a saved type, run `stet accept` and commit saved/.

## Putting it online
Stet's pages are experimental, and `stet doc KNOWN.pages` lists their known bugs.

For a hosting service, run `stet release --verify --target x86_64-linux-gnu` and then `stet deploy docker`, which adds a Dockerfile and out/backup. Ship everything in out/, and give it these settings. `stet doc DEPLOY BACKUPS` has the rest.
- HOST=0.0.0.0 serves other machines, and PORT is 8080 by default. HOSTS lists the names that people call it by, separated by commas, such as notes.example.com or a router's nas.lan or nas.fritz.box. The server refuses any other, apart from an address or a local name such as localhost.
- STET_BEHIND_PROXY=https says that a proxy in front of it handles TLS. With no proxy, as on a local network, set it to `none`. Passwords and cookies then travel unencrypted.
- DATA is the folder that it saves in, which has to be on a disk that lasts. After the first start, set DATA_THERE=1, so that it won't start empty if that disk is missing. Back it up with `out/backup --from FOLDER --to NEW_FOLDER`, and never with cp.
- ADMIN_EMAIL and ADMIN_PASSWORD add an admin. Use an address that's yours, since its mail can reset the password. If no admin can sign in, a new address adds another.
- SMTP is the mail relay's HOST:PORT, and SMTP_LOGIN is user:password@HOST if it needs a login. MAIL_FROM is the sender's address, and SITE_URL is where a mail's links lead.
