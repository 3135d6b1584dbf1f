# Reviews

## 2027-01-08, at 43348f3

### What was tried
- The built server, against a separate model: 5,500 random plans, ticks, clears, covers, moves and reports in 40 trials, with kills and restarts. Counts, rolls, calendars, diaries and refusals all agreed.
- A crew of 500 in 20 teams, with 184 days and 1,840 covers, recorded by eight callers at once. Nothing was lost, and no call that was timed took over 80 ms. Then 70 racing votes from seven voters, and a restart.
- Visitors and handlers calling what isn't theirs, inviting a supervisor or a member again, odd names for handlers and teams, and the years 0 to 9999.
- The page, in scenes and in Chromium: a second supervisor acting while a dialog is open, slow and lost replies, double clicks, Back, midnight, a session ending over a half-written note, averages that round alike, a tie with the server down over its deadline, and random clicks.

Both bugs are in the page, need a second supervisor or tab, and were seen in Chromium. The names and dates are those of TICKET.md's cases, which `swapped_trial()` sets up.

### Bugs
**1. A plan for a team that has just been removed is saved over another team's calendar.**
- Input: Sue adds a team, Green. Under Days she chooses Green's calendar, presses "Plan days", and enters February 28 to March 2 and "Neither: take these days out". Another supervisor removes Green. Five seconds later, Sue presses Save.
- Right answer: a refusal that changes nothing, as the server gives for a team that has gone. She planned for Green, and never chose Red.
- What it did: the dialog's Team changed from Green to Red with no message, and Save took February 28, March 1 and March 2 out of Red's calendar. With a pattern chosen, it overwrote Red's pattern on those days, so later ticks would earn the wrong one. There's no undo.
- With only Main and Green (`running_trial()`), it happens even if she picks Green in the dialog by hand. The Team field disappears, and her plan of February 22 to 25 as new replaced all of Main's old days. "Add handlers" does the same, and put a handler who was meant for Green in Main.

**2. Clearing a roll leaves a cover that was added while its question was open.**
- Input: on Red's roll for February 24, Sue ticks Ann and presses "Clear". While "Clear this day's roll?" is open, another supervisor ticks Bo and adds Di as cover. A minute later, her page shows "3 of 3 worked", with Di marked "Covering". She presses "Clear it".
- Right answer: an empty roll with Di back in Blue, or else a refusal. The ticket and rule 19 say that clearing the roll ends the cover.
- What it did: it unticked Ann and Bo, and gave no message. The roll says "1 of 3 worked", and Di is still covering and qualifies by that day. So the page needn't be behind, though one that is does the same.

### For the owner to decide
These follow README.md or NOTES.md, and each was tried.
- **A handler can't report a missed cover.** If Di covered for Red on a day that Blue doesn't work, she has no "I worked this day", and the ballot can open without that day. If Blue does work it, her report reads "di says they worked Wednesday, Feb 24 in Blue, on the new pattern". "Add the day" then credits new, though she worked old.
- **A cover is refused for someone who is ticked in their own team,** as they are after "Tick everyone". They have to be unticked there first. The ticket doesn't list that refusal, and it's the open question in NOTES.md.
- **A small ballot can show how someone voted, and one vote can decide it.** With Ann and Cy qualified and Cy disabled, everyone saw "The new pattern wins", by 1 vote to 0, beside "Disabled when the ballot opened: cy". That's Ann's vote.
- **An offline page goes on showing notes after its session has ended.** A handler's remark was still on the screen after 45 minutes, where a supervisor at a shared computer could read it.
