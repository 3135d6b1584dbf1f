# Notes

## Open questions about the spec
- **Should an early close wait for a disabled voter?** The owner says that one "doesn't hold up the ballot". We take that to mean its opening, and keep rule 9: they may yet be enabled, so the ballot runs to its deadline unless they vote.
- **Is it all right that the list of disabled voters lets people guess?** Someone who stayed disabled can't have voted, so in a small ballot the turnout may show who did. The owner asked for the list, so it's shown. The crew isn't told whether anyone on it has been enabled since.

## Rules that must always hold

### Who may see and do what
| Person | Sees | Does |
|-|-|-|
| A visitor | The sign-in form | Joins, as a handler |
| A handler who is on no crew | No trials | Waits to be put on a crew |
| A handler on a trial's crew | Its terms, calendar, attendance, who qualifies, the turnout and the result. Their own notes and vote | Keeps notes, reports a missing day, and votes if they qualify |
| A supervisor | The same for every trial, but nobody's notes or vote | Sets up trials, records attendance, opens ballots and invites handlers |
| An admin | What a supervisor sees | What a supervisor does, and gives roles and disables accounts |

### The trial
1. Only a supervisor changes a trial or its attendance, and never one whose crew they're on.
2. The terms, with the agreed number of days, don't change once the trial has started.
3. A trial only moves forward: planning, running, voting, decided. It can be called off until its ballot opens, and is never deleted.
4. Nobody is recorded as working a day that hasn't begun at the airport.
5. Once the ballot has opened, nobody can change the attendance, the calendar, the crew or their names.
6. The ballot doesn't open while a handler's report of a missing day is unanswered, and no change to the calendar or the crew makes such a report go away.

### The ballot
7. A handler qualifies only with the agreed number of distinct days under each pattern. A date counts once, and spare days under one pattern don't make up for the other.
8. Only a handler who qualifies can vote. They have one vote, cast it themselves, and only while the ballot is open.
9. The deadline never moves, and the ballot closes before it only if everyone who qualified has voted.
10. The result is the count of the votes, and never changes.
11. The new pattern wins only with more votes than the old one. A tie keeps the old one.
12. Nobody is shown another's vote, or any totals before the ballot closes.
13. From a ballot's opening to its close, nobody who qualified for it is disabled, unless they already were and everyone in the trial is shown so. That list never changes.
14. Neither that list nor a refusal to disable someone says who has voted, or how.

### Notes
15. Only its author can read, change or delete a note. Nobody else is shown that it exists.

## Other rules that a user would notice
- A session ends 30 minutes after it was last used, and in any case 12 hours after signing in. README.md says what happens to a page that's left open.
- The crew agrees the number of days outside the app, and a supervisor types it in. It's from 1 to 30, and is the same for both patterns.
- A trial day has one pattern. Crews that work to different calendars each need a trial, and so a ballot, of their own.
- The supervisor picks the crew, has the last word on attendance, and chooses when to open the ballot. The crew can see all of that, but can't overrule it.
- Dates go by the trial's time zone. Past dates can be planned and recorded. A date is shown with its year unless that's this year.
- Up to 92 days are planned at a time. A day that anyone is recorded on can't change its pattern or be taken out.
- When some of the crew are ticked and some aren't, "Tick everyone" asks first, and says how many it would add. It adds only those, and cancelling changes nothing. On an empty roll it doesn't ask.
- Only handlers are put on a crew, and that includes those who haven't accepted an invitation yet. One who is promoted later stays a handler in that trial.
- If two on a crew have the same name, whatever its case, accents or spacing, supervisors see each with their email address. The crew sees only the names.
- A handler with a day on record can't be taken off the crew. One who is taken off can't see the trial, or their notes on it, unless they're put back.
- Inviting someone again sends a new link, and saves the name that's typed. If they're on the crew of a locked trial, or of one that the inviter is on too, they keep their name.
- An invitation's link lasts a week, and only a supervisor or an admin can send another.
- An invitation can't be withdrawn from someone who is on a crew.
- A handler who is disabled, or hasn't accepted their invitation, still counts as qualified if they have the days. The supervisor's check names them and says which, and the ballot can open.
- Everyone in the trial sees "Disabled when the ballot opened:" with the names of the voters who were, during the ballot and beside the result. Nothing is shown if there are none, or if the ballot opened before such lists were kept.
- A handler can report each missing day once, and only they and the supervisors see the report. It's answered by adding the day or declining. Unless it was ever declined, it comes back if the added day is unticked.
- While a report is unanswered, its day can't be taken out or its sender taken off the crew, and the supervisor is told to answer it first. A stretch that includes the day is refused whole. The day's pattern can still change, and the trial can be called off.
- A report whose day or sender was taken out under an earlier release holds nothing up, unless they're put back.
- A ballot needs at least one qualified handler, and can open while planned days remain. Its last day is from tomorrow to 30 days ahead.
- A vote can be changed until the ballot closes, but not withdrawn. Wherever a voter is told so, they're also told that a supervisor can close it as soon as everyone has voted.
- The turnout is shown as a number, with no names.
- While a ballot is open, a voter's role can still be changed, and anyone can be enabled. The owner of a stolen account resets its password, and votes again.
- There's no quorum. One vote to none adopts the new pattern, and no votes at all is a tie.
- A ballot's totals are shown however small it is. If everyone votes the same way, they show how each of them voted.
- A handler has one note for each trial day that has begun, whether or not they're recorded on it, and can still change it after the ballot. Notes never affect who qualifies.
- A note counts under its day's current pattern. If the day is taken out, the note is kept but isn't compared.
- The comparison goes by average tiredness to one decimal place, and needs a note under each pattern.
