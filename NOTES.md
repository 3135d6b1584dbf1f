# Notes

## Open questions about the spec
- **Who agrees the number of days?** We assume that the crew settles it outside the app. A supervisor types it in, the crew can read it, and it's fixed when the trial starts.
- **Can a crew be split, with some on each pattern on the same day?** We assume not: a trial day has one pattern. Crews that work to different calendars each need a trial, and so a ballot, of their own.
- **Is there a quorum?** We assume not. One vote to none adopts the new pattern, and no votes at all is a tie.
- **Who ends the ballot?** The spec doesn't say. It has a deadline, so that a supervisor can't pick a moment that suits them.
- **Should a small ballot's totals be hidden?** The spec says that everyone sees the result, so they aren't. If everyone votes the same way, the totals show how each of them voted.

## Rules that must always hold

### Who may see and do what
| Person | Sees | Does |
|-|-|-|
| A visitor | The sign-in form | Joins, as a handler |
| A handler who is on no crew | No trials | Waits to be put on a crew |
| A handler on a trial's crew | Its terms, calendar, attendance, who qualifies, the turnout and the result. Their own notes and vote | Keeps notes, reports a missing day, and votes if they qualify |
| A supervisor | The same for every trial, but nobody's notes or vote | Sets up trials, records attendance, opens ballots and invites handlers |
| An admin | What a supervisor sees | What a supervisor does, and gives roles and disables accounts |

### The trial
1. Only a supervisor changes a trial or its attendance, and never one whose crew they're on.
2. The terms, with the agreed number of days, don't change once the trial has started.
3. A trial only moves forward: planning, running, voting, decided. It can be called off until its ballot opens, and is never deleted.
4. Nobody is recorded as working a day that hasn't begun at the airport.
5. Once the ballot has opened, nobody can change the attendance, the calendar or the crew.

### The ballot
6. A handler qualifies only with the agreed number of distinct days under each pattern. A date counts once, and spare days under one pattern don't make up for the other.
7. Only a handler who qualifies can vote. They have one vote, cast it themselves, and only while the ballot is open.
8. The deadline never moves, and the ballot closes before it only if everyone who qualified has voted.
9. The result is the count of the votes, and never changes.
10. The new pattern wins only with more votes than the old one. A tie keeps the old one.
11. Nobody is shown another's vote, or any totals before the ballot closes.

### Notes
12. Only its author can read, change or delete a note. Nobody else is shown that it exists.

## Other rules that a user would notice
