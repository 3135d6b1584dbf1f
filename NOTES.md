# Notes

## Rules that must always hold

### Who may see and do what
| Person | Sees | Does |
|-|-|-|
| A visitor | The sign-in form | Joins, as a handler |
| A handler who is on no crew | No trials | Waits to be put on a crew |
| A handler on a trial's crew | Its terms, every team, calendar and roll, who qualifies, the turnout and the result. Their own notes, reports and vote | Keeps notes, reports a missing day, and votes if they qualify |
| A supervisor | The same for every trial, and its reports, but nobody's notes or vote | Sets up trials and their teams, records attendance and cover, opens ballots and invites handlers |
| An admin | What a supervisor sees | What a supervisor does, and gives roles and disables accounts |

### The trial
1. Only a supervisor changes a trial, its teams, its moves, its attendance or its covers, and never one whose crew they're on.
2. The terms, with the agreed number of days, don't change once the trial has started.
3. A trial only moves forward: planning, running, voting, decided. It can be called off until its ballot opens, and is never deleted.
4. Nobody is recorded as working a day that hasn't begun at the airport.
5. Once the ballot has opened, nobody can change the attendance, the covers, the calendars, the teams, the moves, the crew or their names.
6. The ballot doesn't open while a handler's report of a missing day is unanswered, and no change to the calendars, the teams, the moves, the covers or the crew makes such a report go away or changes its team. A handler reports a date only once, even after a move.

### Teams and rolls
7. A trial has 1 to 20 teams, and one ballot and one result for all of them.
8. A handler on the crew is in exactly one of its teams on any date, so no date counts twice for them.
9. While someone is recorded on a day, they stay on the crew, and no change to teams, moves, calendars or covers alters that day's team or pattern. So no change to teams, moves or calendars gives or takes away a ballot.
10. A handler who is covering is ticked on that team's roll, and is in that team for that date alone. Unticking them ends the cover. Neither adding nor ending it changes another handler, another date or anyone's moves.
11. "Clear" leaves nobody ticked or covering on its roll, and changes no other roll's ticks. It empties the roll as it is when the question is answered, even if the page hasn't shown its latest ticks, covers or pattern.

### The ballot
12. A handler qualifies only with the agreed number of distinct days under each pattern. Spare days under one pattern don't make up for the other.
13. Only a handler who qualifies can vote. They have one vote, cast it themselves, and only while the ballot is open.
14. The deadline never moves, and the ballot closes before it only if everyone who qualified has voted. That includes a voter who is disabled.
15. The result is the count of the votes, and never changes. The new pattern wins only with more votes than the old one, so a tie keeps the old one.
16. Nobody is shown another's vote, or any totals before the ballot closes.
17. From a ballot's opening to its close, nobody who qualified for it is disabled, unless they already were and everyone in the trial is shown so. That list never changes, and is shown even where it lets people guess who voted. Neither it nor a refusal to disable someone says who has voted, or how.

### Notes
18. Only its author can read, change or delete a note. Nothing that anyone else sees or is refused depends on it, and nor does who qualifies.
19. From when a page says that its session has ended, nobody else can see or print anything of that person's notes on it, apart from README.md's limits.

### The page
20. A save goes to the team and the dates that its user chose or was offered, or else changes nothing.
21. An open dialog's fields change only when its user changes them, unless it edits something saved. There, a field that they haven't touched shows a newer save from elsewhere, and they're told before anything is saved over that. A save that comes before they've touched anything is just shown.
22. When a save is refused because of a change made elsewhere, its user can read why, and can see and press each choice that's offered. The message may shorten a long quotation.
23. The Teams screen shows the whole name of everyone in each team, on a phone and on a desktop, with no sideways scrolling.

## Other rules that a user would notice

### Accounts and the crew
- Only handlers are put on a crew, and that includes those who haven't accepted an invitation yet. One who is promoted later stays a handler in that trial.
- A handler joins the crew in the team that the supervisor chooses, from the start. Adding someone who is already on the crew leaves their teams as they are.
- A handler who is taken off the crew loses their moves. They can't see the trial, or their notes on it, unless they're put back.
- If two on a crew have the same name, whatever its case, accents or spacing, supervisors see each with their email address. The crew sees only the names.
- An invitation's link lasts a week, and only a supervisor or an admin can send another. It can't be withdrawn from someone who is on a crew.
- Inviting someone again sends a new link, and saves the name that's typed. If they're on the crew of a locked trial, or of one that the inviter is on too, they keep their name.
- The top bar shortens its reader's own name if that doesn't fit.

### Teams and moves
- A trial begins with one team, "Main". In a trial from before there were teams, that has the whole crew and calendar. With one team, nobody is asked to choose one.
- A team's name has up to 60 characters, and differs from the others by more than case or spacing. So "Red 1" and "red1" clash, but an accent is a difference.
- A team is removed with its calendar, unless it's the last or somebody is in it on any date. That includes dates that aren't trial days, and covers. So to empty a team, move its handlers from the start, and untick anyone who covers for it.
- A team that's removed while a dialog is open stays in its list, marked "(removed)", and a save for it is refused. If a second team is added while a dialog is open, the list appears with the first one chosen.
- A move is from the start or from any date, and replaces the handler's moves from then on. One to the team that they're already in isn't listed.
- A move that would break rule 6 or 9 for anyone is refused whole. The refusal names the first such handler, and their earliest such date.
- The crew's list shows each handler's team today, which is the one that they cover for if they do, and their moves.

### Calendars
- Dates go by the trial's time zone. Past dates can be planned and recorded. A date is shown with its year unless that's this year.
- A team has at most one pattern for a date, and a new team's calendar is empty.
- A stretch of up to 92 days is planned for one team, or for all that there are then. A refusal for any team or day refuses it whole. "Plan days" offers the week after the calendar's last day.
- A handler's own days are, on each date, those of the team that they're in then. Their calendar opens on those, and their counts, reports, notes and comparison go by them. For a supervisor, the overview counts each date that any team has once.

### Rolls and cover
- Each team's day has its own roll, of those who are in the team on that date. A tick or an untick is refused if the handler is no longer on it.
- "Tick everyone" touches only its own roll. If some are ticked and some aren't, it asks first, says how many it would add, and adds only those. On a roll with no ticks it doesn't ask.
- When the page shows another roll, an open question about the last one is dropped with a message, and so is one that was still to be asked. An open "Add cover" closes.
- Prompts to take a roll, and the check before the ballot, name the team and date of rolls that are due and have no ticks. They skip a team that has nobody in it on that date. The overview prompts for the latest such date.
- A roll has "Add cover" when the supervisor can tick it and the trial has more than one team, even if nobody is on it. It offers those on the crew who are in another team on that date, whether or not that team works then.
- Everyone sees a cover marked "Covering" on the roll. For prompts and "Tick everyone" it's a tick like any other, and it isn't listed among the handler's moves.
- A cover is refused whenever a tick on that roll would be for its date, its pattern, the trial's stage or who is asking. It's also refused for someone who isn't on the crew, or whose own team it is. Adding the same cover again changes nothing.
- If the handler is recorded in another team on that date, or has an unanswered report of it, the supervisor is told to untick them, or answer it, before adding the cover. So someone who worked two teams' shifts on one date is credited with one.
- A move leaves a cover as it is, so a cover never stops one. When the cover ends, the handler is in the team that their moves then give. While that's the team that they covered for, they aren't marked "Covering".

### Reports
- A handler can report each of their own days that's missing, and the report shows the team. It's answered by adding the day or declining. Unless it was ever declined, it comes back if the added day is unticked.
- A supervisor who would break rule 6 is told to answer the report first. It doesn't keep the day's pattern from changing, or the trial from being called off.
- A report whose day or sender was taken out under an earlier release holds nothing up, unless they're put back.

### Qualifying and voting
- The crew agrees the number of days outside the app, and a supervisor types it in. It's from 1 to 30, and is the same for both patterns.
- The supervisor picks the crew, has the last word on attendance, and chooses when to open the ballot. The crew can see all of that, but can't overrule it.
- Until the ballot opens or the trial is called off, the crew's list marks anyone who hasn't qualified "Can still qualify" or "Needs more days planned". It's the first if their recorded days, plus their own unrecorded days from today on, reach the agreed number under each pattern.
- A handler who is disabled, or hasn't accepted their invitation, still counts as qualified if they have the days. The check before the ballot names them and says which, and names those who can still qualify. None of them stops it from opening.
- A ballot needs at least one qualified handler, and can open while planned days remain. Its last day is from tomorrow to 30 days ahead.
- Rule 17's list is shown as "Disabled when the ballot opened:", during the ballot and beside the result. Nothing is shown if it's empty, or if the ballot opened before such lists were kept.
- A vote can be changed until the ballot closes, but not withdrawn. Wherever a voter is told so, they're also told that a supervisor can close it as soon as everyone has voted.
- While a ballot is open, a voter's role can be changed, and anyone can be enabled. The owner of a stolen account resets its password, and votes again.
- The turnout is shown as a number, with no names.
- There's no quorum. One vote to none adopts the new pattern, and no votes at all is a tie. The totals are shown however small the ballot is, so if everyone votes the same way, they show how each of them voted.

### Notes
- A handler has one note for each of their own days that has begun, whether or not they're recorded on it, and can change it after the ballot too.
- A note counts under the pattern that its author's team now has on that date. If the date stops being one of their days, the note is kept but isn't compared.
- The comparison goes by average tiredness to one decimal place, and needs a note under each pattern.
