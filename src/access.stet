// Who may see and do what. Queries and mutations get their rows from these functions, and don't
// test the user themselves.
import server/backend { User }
import ./roles { Role }
import ./state { State }
import ./trial { Trial }

fn may_see(user: User, trial: Trial) -> Bool {
  trial.crew.has(user.id) or user.role >= Role.supervisor.rank()
}

// The trials that the user may see, with their ids, newest first.
pub fn trials(db: State, user: User) -> List<(Text, Trial)> {
  db.trials.all().reversed().to_list().filter(((_, trial)) => may_see(user, trial))
}
