// Setting up a trial, starting it and calling it off.
import server/backend { User }
import ../share/terms { Terms }
import ./access
import ./state { State }
import ./trial { Stage }

pub data Summary { key id: Text, terms: Terms, stage: Stage }

export query list(user: User, db: State) -> List<Summary> {
  access.trials(db, user)
    .map(((id, trial)) => Summary { id, terms: trial.terms, stage: trial.stage })
}
