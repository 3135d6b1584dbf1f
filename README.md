# Try Both Rosters First

A baggage crew works its old shift pattern and a new one, and then votes on which to keep. A ballot is earned by working the agreed number of days under each. The crew can be split into teams, each with its own calendar, so that half work each pattern and then swap.

- **Supervisors** write down the terms, pick the crew, move handlers between teams, plan each team's days, take the rolls, add anyone who covered a shift for another team, and open the ballot.
- **Handlers** watch their days add up, report any that were missed, keep private notes on how tiring each was, see those compared, and vote.
- **Everyone** in the trial sees every team, calendar and roll, who qualifies or still can, and then the result. A tie keeps the old pattern.

NOTES.md has the rules.

## Starting it

    ADMIN_EMAIL=you@example.com ADMIN_PASSWORD=… stet run --watch

Open http://127.0.0.1:8081, sign in, invite people under People, and set up a trial. With no mail settings, invitations and codes are printed instead of sent. This and `stet test` need Node 22.15 or later.

Anyone can join as a handler, but sees no trial until they're put on its crew. Admins give roles, and can demote or disable each other. Nobody who qualified for a ballot can be disabled while it's open.

## What's proved, and what's only tested

`stet prove` shows the left column of each table. The proofs take Stet's store, sign-in and time zone data on trust, and say nothing of a call that panics or of rows that another release saved.

Nothing is proved about what the page draws, or about which team, date, handlers or vote it sends when a button is pressed. So the proofs cover what the server does with a request, and not whether it's the request that the user meant. Tests read back the page's figures, names and dates, and also try races, lost replies, crashes, a ballot of twelve and a crew of 200 in 20 teams. Others bring another roll, or other people's changes, under an open dialog, and check where its save goes. That the Teams screen shows every name whole, and that the messages and buttons of a clashing edit can be read and pressed, are only tested, by measuring the page in Chromium at 390 and 1,280 pixels wide.

### Every change
These hold for every mutation and job, including any that's added later, and are also checked on every save.

| Proved | Where the proof stops |
|-|-|
| From the change that opens the ballot onward, nobody changes the attendance, the covers, the calendars, the teams, the moves, the crew or their names. | |
| The terms are fixed once a trial starts. A trial never goes back a stage, and its deadline and result never change. | Which stage may follow which is only tested, for every pair of them. |
| Only a supervisor who isn't on the crew changes a trial, its teams, moves or calendars, or its attendance and covers, apart from closing a ballot whose time is up. | Who may give roles, invite and disable people is only tested. |
| A trial has 1 to 20 teams, and each handler on its crew is in exactly one of them on any date, even when they're covering. | That a trial from before there were teams starts out that way, and that teams' names differ, are only tested. |
| While a handler is recorded on a date, they stay on the crew, and their team and its pattern on that date don't change. For a cover, that's the team that they covered for. | That someone who is covering is always ticked is checked on every change to a day, and not proved. |
| Nobody is recorded on a day that hasn't begun. | Working out the date at the airport is only tested, both east and west of UTC. |
| While a report is unanswered, it isn't removed, its sender stays in the same team on that date, and that team keeps the day. | That other days and handlers can still be taken out, and what the supervisor is told, are only tested. |
| A handler reports a date only once, whichever team they're in. | |
| The change that opens a ballot lists just the qualified handlers who are disabled, and no other changes that list. | A ballot that opened before these lists were kept has an empty one. |
| A ballot doesn't open while a report is unanswered, or close early while someone who qualified hasn't voted. | A report doesn't count if an earlier release took its day or its sender out of the trial. That the deadline is still to come when a ballot opens is checked on every save, and not proved. |
| Each vote is cast by its owner, who qualified, before the ballot closes. They have one at most, and nobody removes it. | |
| The result gives each pattern exactly the votes that are saved for it in that trial, and they add up to the turnout. | |
| Only its author changes or deletes a note. | |

That only a supervisor sets someone else's name is checked on every save, and not proved.

### Today's calls
These are about particular functions, so a new export needs claims of its own.

| Proved | Only tested |
|-|-|
| A handler qualifies exactly when they're on the crew and are recorded on the agreed number of distinct dates under each pattern. A date's pattern is that of the team that they're in then, or that they cover for, and no date counts for both. | |
| Adding, renaming or removing a team, planning days and moving handlers change nobody's count of days, and give or take away no ballot. | That fair changes are accepted, and what a refusal says. That planning gives the chosen teams' days the chosen pattern, and leaves other teams' days alone. Generated changes, covers included, are compared with a simple model of the rota. |
| A move puts just the named handlers in the chosen team, from the start or from its date on, apart from days that they cover. It changes no earlier date. | That a date's team is the one from the latest move by then, and that a new handler joins the team that was chosen. The teams and moves on the crew's list. |
| While the record is unlocked, the crew's list marks just those who haven't qualified. They can still qualify exactly when their recorded days, and their own days from today on, reach the agreed number under each pattern. | Who the check before the ballot names, and which rolls are prompted for. |
| The crew's list says just who qualifies. A trial's summary has the saved result and list of disabled voters, and counts each qualified handler once. | That the crew is sent these at all, and has each of its trials listed. The other figures that are sent, such as the days worked, the roll and the turnout. The names on that list, and the supervisor's check before a ballot. |
| No call disables someone while a ballot that they qualified for is open, and the compiler checks that no other code disables an account. An open ballot protects nobody else, and it makes no difference who has voted. | That it refuses them all in the same words, and that an admin can disable anyone else. |
| A tick or an untick changes just the named handlers on the named day, and only if they're all on that team's roll. An untick ends just their covers, and neither changes a move. A vote is saved as the choice that was made, and changes nothing else. | Which handlers "Tick everyone" names. |
| Clearing a roll leaves nobody ticked on it or covering for it, whoever is on it by then. It ticks nobody, and changes no other roll's ticks or covers, on that date or any other. | That "Clear" names the roll that's on the screen. |
| Adding a cover credits its handler with that team's pattern on that date. It changes no other handler, no other date and no move, and takes away no day that anyone had earned. | That rolls, calendars, prompts and notes then show them in that team, the "Covering" mark, and who is offered as cover. |
| A tick, a cover, clearing a roll, a vote, a report and an early close are each accepted exactly when they're allowed. | That other fair calls are accepted, such as opening a ballot or saving a note. That a voter can sign in, which they can't if they were disabled before the ballot opened or haven't accepted their invitation. |
| A ballot's deadline is the first instant after its chosen last day at the airport, whatever the clocks do, in the years 1 to 9997. The closing job closes a ballot whose time is up. | Which last days may be chosen, and that the job runs on time. |
| Saving or deleting a note, or sending or declining a report, changes nothing else. So a note can't affect who qualifies. | That a note is saved as it was typed. |
| The new pattern wins only with more votes than the old. | |
| An average is right to the nearest tenth. The comparison names the pattern whose rounded average is lower, and never one whose exact average isn't. | Which notes go under which pattern, and the counts of strains. The page's comparison is checked against a simple model, on generated notes. |

### What's hidden
src/privacy.stet covers the replies and refusals of the queries in its type `Query`. Those are all that take the State, which leaves out the list of people and the addresses of namesakes.

| Proved | Only tested |
|-|-|
| A handler who isn't on a trial's crew is refused by each of these queries about it, and doesn't have it in their list. | That only supervisors are sent email addresses. |
| A note affects no reply, except to its author. | The same for the other routes. |
| No reply depends on the votes, apart from the turnout, the reader's own vote and a result that has been published. | The same for the other routes, both in an open ballot and in two closed ones that have the same totals. |
| A report affects no reply, except to its sender and to supervisors who aren't on that crew. | The same for the other routes. |

The compiler also checks that a note or a vote is opened only for its owner, or by the count. Code could still find out a vote by comparing it with a guess, so for mutations and any new query, rely on the tests.

A few mutations are only ever refused in those tests' scenes, so their success isn't compared. `stet test` names them.

Neither the proofs nor the tests cover timing. Someone who watches the turnout can tell when a vote was cast, and a crew whose ballot is held up may guess that there's a report. A voter who stays disabled can't vote, so in a small ballot, the list of those narrows down who did.

Notes and votes are hidden from the app's other users, admins included. They aren't encrypted or anonymous on the server, so whoever has its disk can read them. Its log shows who voted or saved a note, and when. It shouldn't be run by a supervisor.

### Shared computers
A session ends 30 minutes after it was last used, and in any case 12 hours after signing in. That's only tested. Until then, the next person at the computer can read a handler's notes and change their vote, so sign out.

Opening a screen or saving counts as use. Typing doesn't, and nor does leaving a page open. When its session ends, an open page shows and prints only a sign-in form. Its screen, dialogs and messages are hidden until their owner signs in, and Escape, Back and Forward don't disturb a half-written note. That's only tested, and only in Chromium. It has these limits:
- It has to hear that from the server. While it's offline or the server is down, it goes on showing what it had, and a tab in the background shows that for a moment when it's brought back.
- The screen is hidden and not erased, so that its owner can sign in and carry on. The browser's developer tools can still read it until the tab is reloaded or closed.
- A half-written note is never stored on the computer. So it's lost if someone else signs in, or if the tab is reloaded, closed or taken to another page, as by "Continue as a visitor". The browser asks before leaving, and someone who signs in from another tab is told that a change may not have been saved. So the next person can tell that a note's dialog was open, though not what was in it.

## Other limits
- A handler can't report a missed cover as such. If they report that date, the supervisor should decline it and add the cover, since "Add the day" credits their own team's pattern.
- A supervisor could vote through a second account that's put on the crew.
- An invitation is accepted even if its mail can't be delivered, and only the log says so.

## Reading the code

- src/trial.stet, src/placement.stet and src/state.stet have what's saved, and src/rules.stet has how it may change.
- src/access.stet says who may see and do what, and src/qualifying.stet says who may vote.
- src/counting.stet counts a ballot. src/privacy.stet has only proofs, and never runs.
- The other files in src/ export what the screens in site/src/ call. share/ is used by both.
- src/scenes.tests sets up the crews that most tests use, and src/paper_rota.tests is the model of teams, moves and covers. src/devices.tests checks what can be read on a phone and a desktop.

The page uses Stet's look, data table, tabs, dialogs, menus, toasts, MultiSelect, SearchableSelect, avatars and icons. The calendar isn't a data table, since it has no rows to sort or filter. Nor is the list of teams, which has 20 at most. A team is chosen with a plain select, since that many tabs wouldn't fit. The time zone is a plain select and not a combobox, since the browser's own zone is filled in and seldom needs changing. Stet has no part for charts here, so the bars are CSS.

After changing a saved type, run `stet accept` and commit saved/. Data from before there were teams is converted as it's read, which test/before_teams.py tries on a folder that such a release saved. Going back to a release from before teams, or from before cover, needs a backup from before the upgrade.

## Putting it online
Stet's pages are experimental, and `stet doc KNOWN.pages` lists their known bugs.

For a hosting service, run `stet release --verify --target x86_64-linux-gnu` and then `stet deploy docker`, which adds a Dockerfile and out/backup. Ship everything in out/, and give it these settings. `stet doc DEPLOY BACKUPS` has the rest.
- HOST=0.0.0.0 serves other machines, and PORT is 8080 by default. HOSTS lists the names that people call it by, separated by commas, such as notes.example.com or a router's nas.lan or nas.fritz.box. The server refuses any other, apart from an address or a local name such as localhost.
- STET_BEHIND_PROXY=https says that a proxy in front of it handles TLS. With no proxy, as on a local network, set it to `none`. Passwords and cookies then travel unencrypted.
- DATA is the folder that it saves in, which has to be on a disk that lasts. After the first start, set DATA_THERE=1, so that it won't start empty if that disk is missing. Back it up with `out/backup --from FOLDER --to NEW_FOLDER`, and never with cp.
- ADMIN_EMAIL and ADMIN_PASSWORD add an admin. Use an address that's yours, since its mail can reset the password. If no admin can sign in, a new address adds another.
- SMTP is the mail relay's HOST:PORT, and SMTP_LOGIN is user:password@HOST if it needs a login. MAIL_FROM is the sender's address, and SITE_URL is where a mail's links lead.
