# Reviews

## 2027-01-08, at 43348f3

### What was tried
- The built server, against a separate model: 5,500 random plans, ticks, clears, covers, moves and reports in 40 trials, with kills and restarts. Counts, rolls, calendars, diaries and refusals all agreed.
- A crew of 500 in 20 teams, with 184 days and 1,840 covers, recorded by eight callers at once. Nothing was lost, and no call that was timed took over 80 ms. Then 70 racing votes from seven voters, and a restart.
- Visitors and handlers calling what isn't theirs, inviting a supervisor or a member again, odd names for handlers and teams, and the years 0 to 9999.
- The page, in scenes and in Chromium: a second supervisor acting while a dialog is open, slow and lost replies, double clicks, Back, midnight, a session ending over a half-written note, averages that round alike, a tie with the server down over its deadline, and random clicks.

Both bugs are in the page, need a second supervisor or tab, and were seen in Chromium. The names and dates are those of TICKET.md's cases, which `swapped_trial()` sets up.

### Bugs
**1. A plan for a team that has just been removed is saved over another team's calendar.**
- Input: Sue adds a team, Green. Under Days she chooses Green's calendar, presses "Plan days", and enters February 28 to March 2 and "Neither: take these days out". Another supervisor removes Green. Five seconds later, Sue presses Save.
- Right answer: a refusal that changes nothing, as the server gives for a team that has gone. She planned for Green, and never chose Red.
- What it did: the dialog's Team changed from Green to Red with no message, and Save took February 28, March 1 and March 2 out of Red's calendar. With a pattern chosen, it overwrote Red's pattern on those days, so later ticks would earn the wrong one. There's no undo.
- With only Main and Green (`running_trial()`), it happens even if she picks Green in the dialog by hand. The Team field disappears, and her plan of February 22 to 25 as new replaced all of Main's old days. "Add handlers" does the same, and put a handler who was meant for Green in Main.

**2. Clearing a roll leaves a cover that was added while its question was open.**
- Input: on Red's roll for February 24, Sue ticks Ann and presses "Clear". While "Clear this day's roll?" is open, another supervisor ticks Bo and adds Di as cover. A minute later, her page shows "3 of 3 worked", with Di marked "Covering". She presses "Clear it".
- Right answer: an empty roll with Di back in Blue, or else a refusal. The ticket and rule 19 say that clearing the roll ends the cover.
- What it did: it unticked Ann and Bo, and gave no message. The roll says "1 of 3 worked", and Di is still covering and qualifies by that day. So the page needn't be behind, though one that is does the same.

### For the owner to decide
These follow README.md or NOTES.md, and each was tried.
- **A handler can't report a missed cover.** If Di covered for Red on a day that Blue doesn't work, she has no "I worked this day", and the ballot can open without that day. If Blue does work it, her report reads "di says they worked Wednesday, Feb 24 in Blue, on the new pattern". "Add the day" then credits new, though she worked old.
- **A cover is refused for someone who is ticked in their own team,** as they are after "Tick everyone". They have to be unticked there first. The ticket doesn't list that refusal, and it's the open question in NOTES.md.
- **A small ballot can show how someone voted, and one vote can decide it.** With Ann and Cy qualified and Cy disabled, everyone saw "The new pattern wins", by 1 vote to 0, beside "Disabled when the ballot opened: cy". That's Ann's vote.
- **An offline page goes on showing notes after its session has ended.** A handler's remark was still on the screen after 45 minutes, where a supervisor at a shared computer could read it.

## 2027-01-08, second review, at b652158

### What was tried
This looked where the review above didn't. The code hasn't changed since, so that review's bugs still stand.
- Shared computers, in Chromium: a real 30-minute timeout, and then Escape, printing, Back and someone else signing in. In scenes, a restart, going offline, switching tabs and a ballot opening didn't keep an idle session alive.
- One supervisor on a slow connection, double clicks on rows that go away, and one note or one set of terms edited in two places.
- Accounts and mail: joining with an address that's invited or taken, odd addresses, a changed ADMIN_EMAIL, a relay that's down or refuses some mail, and README.md's command on a fresh clone.
- Upgrades from three earlier releases, each with an open ballot, an unanswered report and a page left open. Nothing was lost. A data file that's cut short gets a warning in the log, and a damaged or empty one stops the server.
- The page with 501 handlers and 184 days, on a desktop and a phone, and a trial in each of the 598 time zones.

I found no bug in the server's rules or its data. All of these were seen in Chromium. The names and dates are those of `swapped_trial()`, in which bugs 2 and 3 also show in a scene.

### Bugs
**1. A note that's open when its session ends can be read by the next person, and is easily lost.**
- Input: Ann opens a note's dialog, to write it or to edit a saved one, and walks away. After 30 minutes the page shows "Your session has ended." Sue presses Escape twice, or prints the page to a PDF.
- Right answer: nothing of the note, which is still there when Ann signs in. SPEC.md and rule 15 keep notes from supervisors. README.md says that the screen is hidden and not erased, and for a page that has heard from the server, it names only the developer tools as a way to read it.
- What it did: at the second Escape, the sign-in form vanished and faded back in. For that moment the tiredness and the remark were legible. The PDF shows only the sign-in form, but its text has the remark.
- A third Escape threw away a half-written note, with no sign. After its author signed in, it was gone.

**2. "Clear" can empty a different team's roll from the one that's shown behind its question.**
- Input: Sue is on Red's roll for February 22, and replies take a second. She presses "Blue", and then "Clear" before Blue's roll has come. It then arrives, so "Clear this day's roll?" stands over Cy and Di, with Blue highlighted. She presses "Clear it". No second supervisor is needed.
- Right answer: Red's roll is left alone, since she chose Blue, is shown Blue, and the question names no team. After "Next day" or Back, the page drops the question and says "This page changed before you could answer".
- What it did: it unticked Ann and Bo on Red's roll, with no message, and Ann stopped qualifying. The screen still said "2 of 2 worked" for Blue, so it looked as if nothing had happened. There's no undo.

**3. The dates in an open "Plan days" change when someone else plans, and Save then overwrites their days.**
- Input: Sue presses "Plan days" on Red's calendar, which offers March 3 to 9, old. She changes the first day to March 4, and leaves the last. Another supervisor plans March 10 to 23 as new for Red. Five seconds later, Sue presses Save.
- Right answer: March 4 to 9 are old, and March 10 to 23 stay new. The two plans don't overlap.
- What it did: "Last day" changed from March 9 to March 30 with no message, and Save made March 4 to 30 old. All 14 of the other supervisor's days changed pattern, so ticks on them would earn the wrong one. Unlike bug 1 of the review above, no team is removed.

**4. On a fresh clone, README.md's way of starting prints invitations that open a blank page.**
- Input: in a clone that has never been built, run the command under "Starting it", invite someone, and open the link that's printed.
- Right answer: "Choose a password", since that's how README.md says to get a crew in.
- What it did: the link, on port 8080, showed an empty page. It works if the port is changed by hand to 8081, or if `stet build` has been run first.

**5. The Teams screen shows only the first few of a team's handlers.**
- Input: put 20 handlers in a team, and open Teams.
- Right answer: all 20, under "Who is in each team today".
- What it did: it cut the list off after one line, which held nine names in a window 1,200 pixels wide. A phone shows about three. The crew's list still has everyone.

### For the owner to decide
These follow README.md or NOTES.md, and each was tried.
- **A supervisor can vote through a second account.** One that's invited as a handler, put on the crew and ticked gets a ballot. The crew sees only one more name, and no address.
- **Whoever can read the server's disk can read the notes.** A remark was there as plain text. With no mail settings, links to choose a password are printed in the log too.
- **One click cuts a handler off from their own notes.** "Remove" doesn't ask, and someone with notes and no ticks then can't read them until they're put back.
- **Nobody is told that an invitation couldn't be delivered.** When the relay refused the address, the invitation was still accepted, and only the log said that a job had been given up. That handler can't join by themselves either, since the address is taken.
