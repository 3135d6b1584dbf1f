// Adding, renaming and removing a trial's teams.
import calls { Edit, Seen }
import unicode
import server/backend { Tx }
import ../share/team { TeamId, most_teams }
import ../share/terms { Name }
import ./access
import ./days
import ./qualifying { keeps_every_credit }
import ./state { State }
import ./trial { Trial }

export mutation add(edit db: State, edit tx: Tx, id: Text, name: Name) -> TeamId {
  claim if succeeds { keeps_every_credit(old db, db) }

  var trial = access.supervised(db, tx, id)
  trial.check_unlocked()
  if trial.teams.size >= most_teams {
    fail calls.invalid("A trial can have up to {most_teams} teams.")
  }

  trial.newest_team += 1
  team = trial.newest_team
  check_name(trial, team, name)
  trial.teams[team] = name
  db.trials.put(id, trial)
  team
}

export mutation rename(
  edit db: State,
  edit tx: Tx,
  id: Text,
  team: TeamId,
  change: Edit<Name>,
) -> Name {
  claim if succeeds { keeps_every_credit(old db, db) }

  var trial = access.supervised(db, tx, id)
  trial.check_unlocked()
  name = change.over(trial.team_name(team))
  check_name(trial, team, name)
  trial.teams[team] = name
  db.trials.put(id, trial)
  name
}

fn check_name(trial: Trial, team: TeamId, name: Str) {
  letters = spelling(name)
  if trial.teams.any((other, taken) => other != team and spelling(taken) == letters) {
    fail calls.invalid("Another team already has that name.")
  }
}

// A name without its case, its spaces and any characters that don't show.
fn spelling(name: Str) -> Text {
  shown = unicode.split_where(name, unicode.is_default_ignorable).join("")
  unicode.name_key(unicode.words(shown).join(""))
}

// The team's calendar goes with it, so `name` has to be the one that the supervisor saw.
export mutation remove(edit db: State, edit tx: Tx, id: Text, team: TeamId, name: Seen<Name>) {
  claim if succeeds { keeps_every_credit(old db, db) }

  var trial = access.supervised(db, tx, id)
  trial.check_unlocked()
  name.check_unchanged(trial.team_name(team))
  if trial.teams.size <= 1 { fail calls.invalid("A trial needs at least one team.") }
  if trial.crew.any((_, placement) => placement.is_ever_in(team)) or db.has_cover_in(id, team) {
    fail calls.invalid("Somebody is in that team on some date, so it can't be removed.")
  }

  dates = db.days_of(id).map(((key, _)) => key.1)
  days.replan(edit db.days, id, trial, [team], dates, none)
  trial.teams.swap_remove(team)
  db.trials.put(id, trial)
}
