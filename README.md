# Try Both Rosters First

This web app helps a baggage crew choose between its old shift pattern and a new one. The crew works both, and then votes. A handler earns a ballot by working the agreed number of days under each pattern, and a tie keeps the old one. The crew can be split into teams, each with its own calendar, so that half work each pattern and then swap.

- **Supervisors** write down the terms, pick the crew, move handlers between teams, plan each team's days, take the rolls, add anyone who covered a shift for another team, and open the ballot.
- **Handlers** watch their days add up, report any that were missed, keep private notes on how tiring each was, see those compared, and vote. Anyone can join as a handler, but sees no trial until they're put on its crew.
- **Admins** do what supervisors do. They also give roles and disable accounts, and can demote or disable each other.

Everyone in a trial sees every team, calendar and roll, who qualifies or still can, and then the result. NOTES.md has the rules in full.

## Run a small trial

This takes about ten minutes, since past days can be recorded. You need Stet, and Node 22.15 or later. Start the server in the project's folder, and wait until it prints `ready 8080`.

    ADMIN_EMAIL=sue@example.com ADMIN_PASSWORD=try-both-rosters stet run

With no mail settings, it prints each invitation among the lines of its log, instead of sending it.

1. Open http://127.0.0.1:8080, and sign in with that address and password.
2. Under **People**, press **Invite someone**, and invite Ann at ann@example.com. The server prints her link, which begins `http://127.0.0.1:8080/reset#`. Copy that for step 9, without its quotation marks. Then invite Bo at bo@example.com.
3. Under **Trials**, press **Set up a trial**. Call the crew "Ramp", the old pattern "Earlies" and the new one "Long days". Set the days needed to 1, and press **Create the trial**.
4. Press **Start the trial**, and then **Start**.
5. Under **Crew**, press **Add handlers**, choose Ann and Bo, and press **Add**.
6. Under **Days**, press **Plan days**. Make January 4, 2027 both the first and the last day, and save it under the old pattern. Plan January 5 under the new one in the same way.
7. Open January 4, and press **Tick everyone**. Go to the next day by the right arrow, and tick just Ann.
8. Under **Ballot**, you see that Ann will get a ballot and Bo will be left out. Press **Open the ballot**, and then **Lock and open**.
9. Open Ann's link in a private window. Choose a password, and sign in as Ann. Open Ramp, go to **Ballot**, and vote for "Long days".
10. Everyone who qualified has now voted. So in the first window, press **Close the ballot now**, and then **Close it**.

Both windows now say "The new pattern wins", by 1 vote to 0, and that 1 of 2 qualified. Stop the server with Ctrl-C. It keeps its data in the folder data/, so delete that to start afresh.

## What's proved, and what's only tested

"Proved" means that `stet prove` has shown something of the server's code for every input. "Tested" means that `stet test` has tried it on examples.

### What a crew can rely on
These five things are proved.

1. **A ballot has to be earned.** A handler qualifies exactly when they're on the crew, and are recorded on the agreed number of distinct dates under each pattern. That number can't change once the trial has started.
2. **The record locks when the ballot opens.** From then on, nobody can change the attendance, the covers, the calendars, the teams, the moves, the crew or their names.
3. **While the ballot is open, a vote is accepted from anyone who qualified, and from nobody else.** Each has one at most, casts it themselves, and nobody can remove it. The ballot doesn't close early while any of them has yet to vote.
4. **The result is the true count.** It gives each pattern exactly the votes that are saved for it, and never changes. The new pattern wins only with more votes than the old.
5. **Notes and votes are private, even from supervisors and admins.** The trial, days, rolls, notes and ballot that someone is sent don't depend on anyone else's notes. Of the votes, they show only the turnout, the reader's own and the published result. Only its author can change or delete a note. That the server's other answers give nothing away is only tested.

The proofs are about what the server does with a request. **Everything that happens in the page is only tested,** including what it draws, and which team, date, handlers or vote it sends when a button is pressed. Nor can a proof show that a supervisor ticked the people who really worked, so the crew should check the rolls.

The proofs take Stet's store, sign-in and time zone data on trust. They say nothing of a call that panics, or of rows that another release saved.

### What else is proved of every change
These hold for every mutation and job, including any that's added later, and are also checked on every save.

- Only a supervisor who isn't on the crew changes a trial, or its teams, moves, calendars, attendance or covers, apart from closing a ballot whose time is up. Who may give roles, invite and disable people is only tested. That only a supervisor sets someone else's name is checked on every save, and not proved.
- The terms are fixed once a trial starts, it never goes back a stage, and its deadline never moves. Which stage may follow which is only tested, for every pair of them. That the deadline is still to come when a ballot opens is checked on every save, and not proved.
- A trial has 1 to 20 teams, and each handler is in exactly one of them on any date, even when they're covering. That a trial from before there were teams starts out that way, and that teams' names differ, are only tested.
- While a handler is recorded on a date, they stay on the crew, and their team and its pattern on that date don't change. That someone who is covering is always ticked is checked on every change to a day, and not proved.
- Nobody is recorded on a day that hasn't begun. Working out the date at the airport is only tested, both east and west of UTC.
- A handler reports a date only once. While their report is unanswered, it isn't removed, the ballot doesn't open, they stay in the same team on that date, and that team keeps the day. A report doesn't count if an earlier release took out its day or its sender. That other days and handlers can still be taken out is only tested.
- The change that opens a ballot lists just the qualified handlers who are disabled, and no other changes that list. A ballot that opened before these lists were kept has an empty one.

### What else is proved of today's calls
These are about particular functions, so a new export needs claims of its own.

- A tick, a cover, clearing a roll, a vote, a report and an early close are each accepted exactly when they're allowed. That other fair calls are accepted, such as opening a ballot or saving a note, is only tested, and so is what a refusal says.
- A recorded date counts under the pattern of the team that the handler is in or covers for then, and never under both. Changing teams, planning days and moving handlers give or take away no day and no ballot. That planning gives just the chosen teams' days the chosen pattern is only tested.
- A move puts just the named handlers in the chosen team, from the start or from its date on, apart from days that they cover. That a date's team is the one from the latest move by then, and that a new handler joins the chosen team, are only tested.
- A tick or an untick changes just the named handlers on that day, and an untick ends their covers. Clearing a roll leaves nobody ticked on it or covering for it, and changes no other roll's ticks or covers. Adding a cover credits its handler with that team's pattern, changes no other handler or date, and takes away no day that anyone had earned. None of these changes a move. That rolls, calendars, prompts and notes then show a cover in that team is only tested.
- The crew's list says just who qualifies. While the record is unlocked, it says that someone can still qualify exactly when their recorded days, and their own days from today on, are enough. A trial's summary has the saved result and list of disabled voters, and counts each qualified handler once. That the crew is sent these at all, and has each of its trials listed, is only tested. So are the names and the other figures that are sent, such as the days worked, the teams, the roll and the turnout.
- No call disables someone while a ballot that they qualified for is open, whether or not they've voted, and an open ballot protects nobody else. The compiler checks that no other code disables an account. That an admin can disable anyone else is only tested. So is that a voter can sign in, which they can't if they were disabled before the ballot opened or haven't accepted their invitation.
- A vote is saved as the choice that was made, and changes nothing else. Nor does saving or deleting a note, or sending or declining a report. That a note is saved as it was typed is only tested.
- A ballot's deadline is the first instant after its last day at the airport, whatever the clocks do, in the years 1 to 9997. The closing job closes a ballot whose time is up. Which last days may be chosen, and that the job runs on time, are only tested.
- An average of notes is right to the nearest tenth. The comparison names the pattern whose rounded average is lower, and never one whose exact average isn't. Which notes go under which pattern, and the counts of strains, are only tested.

### What's proved to be hidden
The proofs of privacy cover the replies and refusals of the queries about trials, apart from the one for namesakes' addresses. They don't cover the list of people. Besides hiding notes and votes, those queries refuse a handler who isn't on the trial's crew, and leave the trial out of their list. They show nothing of a report, except to its sender and to supervisors who aren't on that crew.

That the other routes keep those secrets, and that only supervisors are sent email addresses, are only tested. A few mutations are only ever refused in those tests, so their success isn't compared, and `stet test` names them. The compiler checks that a note or a vote is opened only for its owner, or by the count. Code could still find out a vote by comparing it with a guess, so for mutations and any new query, rely on the tests.

### How the rest is tested
Tests run the real page against the real server, and read back its figures, names and dates. They try races, lost replies, crashes, a ballot of twelve, and a crew of 200 in 20 teams. They bring another roll, or other people's changes, under an open dialog, and check where its save goes. Generated changes to teams, calendars, rolls and notes are compared with simple models. That the Teams screen shows every name whole, and that a clashing edit's messages and buttons can be read and pressed, are tested by measuring the page in Chromium at 390 and 1,280 pixels wide.

## Limits

- Notes and votes are hidden from the app's other users, but they aren't encrypted or anonymous on the server, so whoever has its disk can read them. Its log shows who voted or saved a note, and when. It shouldn't be run by a supervisor.
- Neither the proofs nor the tests cover timing. Someone who watches the turnout can tell when a vote was cast, and a crew whose ballot is held up may guess that there's a report.
- A small ballot can give votes away. A unanimous result shows how each voter voted, and the list of disabled voters narrows down who did, since one who stays disabled can't vote.
- A supervisor could vote through a second account that's put on the crew.
- A handler can't report a missed cover as such. If they report that date, the supervisor should decline it and add the cover, since "Add the day" credits their own team's pattern.
- An invitation is accepted even if its mail can't be delivered, and only the log says so.
- Stet's pages are experimental.

### Shared computers
A session ends 30 minutes after it was last used, and in any case 12 hours after signing in. That's only tested. Until then, the next person at the computer can read a handler's notes and change their vote, so sign out.

Opening a screen or saving counts as use. Typing doesn't, and nor does leaving a page open. When its session ends, an open page shows and prints only a sign-in form. Its screen, dialogs and messages are hidden until their owner signs in, and Escape, Back and Forward don't disturb a half-written note. That's only tested, and only in Chromium. It has these limits:
- It has to hear that from the server. While it's offline or the server is down, it goes on showing what it had, and a tab in the background shows that for a moment when it's brought back.
- The screen is hidden and not erased, so that its owner can sign in and carry on. The browser's developer tools can still read it until the tab is reloaded or closed.
- A half-written note is never stored on the computer. So it's lost if someone else signs in, or if the tab is reloaded, closed or taken to another page, as by "Continue as a visitor". The browser asks before leaving, and someone who signs in from another tab is told that a change may not have been saved. So the next person can tell that a note's dialog was open, though not what was in it.

## Reading the code

AGENTS.md says how to work here. `stet run --watch` takes each edit while the page is open, at http://127.0.0.1:8081. The links that it prints are for port 8080, so change that to 8081 as you open one.

- src/trial.stet, src/placement.stet and src/state.stet have what's saved, and src/rules.stet has how it may change.
- src/access.stet says who may see and do what, and src/qualifying.stet says who may vote.
- src/counting.stet counts a ballot. src/privacy.stet has only proofs, about the queries in its type `Query`, and never runs.
- The other files in src/ export what the screens in site/src/ call. share/ is used by both.
- The tests are in src/, with a file for each feature. src/scenes.tests has the crews and helpers that they share, src/paper_rota.tests is the model of teams, moves and covers, and src/devices.tests checks what can be read on a phone and a desktop.

The page uses Stet's look, data table, tabs, dialogs, menus, toasts, MultiSelect, SearchableSelect, avatars and icons. The calendar isn't a data table, since it has no rows to sort or filter. Nor is the list of teams, which has 20 at most. A team is chosen with a plain select, since that many tabs wouldn't fit. The time zone is a plain select and not a combobox, since the browser's own zone is filled in and seldom needs changing. Stet has no part for charts here, so the bars are CSS.

After changing a saved type, run `stet accept` and commit saved/. Data from before there were teams is converted as it's read, which test/before_teams.py tries on a folder that such a release saved. Going back to a release from before teams, or from before cover, needs a backup from before the upgrade.

## Putting it online
For a hosting service, run `stet release --verify --target x86_64-linux-gnu` and then `stet deploy docker`, which adds a Dockerfile and out/backup. Ship everything in out/, and give it these settings.
- HOST=0.0.0.0 serves other machines, and PORT is 8080 by default. HOSTS lists the names that people call it by, separated by commas, such as notes.example.com or a router's nas.lan or nas.fritz.box. The server refuses any other, apart from an address or a local name such as localhost.
- STET_BEHIND_PROXY=https says that a proxy in front of it handles TLS. With no proxy, as on a local network, set it to `none`. Passwords and cookies then travel unencrypted.
- DATA is the folder that it saves in, which has to be on a disk that lasts. After the first start, set DATA_THERE=1, so that it won't start empty if that disk is missing. Back it up with `out/backup --from FOLDER --to NEW_FOLDER`, and never with cp.
- ADMIN_EMAIL and ADMIN_PASSWORD add an admin. Use an address that's yours, since its mail can reset the password. If no admin can sign in, a new address adds another.
- SMTP is the mail relay's HOST:PORT, and SMTP_LOGIN is user:password@HOST if it needs a login. MAIL_FROM is the sender's address, and SITE_URL is where a mail's links lead.
