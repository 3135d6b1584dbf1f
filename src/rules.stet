// The rules that every change has to follow. Each compares the State before a change with the State
// after it, and `State.rules` has each one proved for every mutation and job.
import server/saved_state { Tx }
import ./roles { Role }
import ./state { State }

// Nobody runs a trial that they could vote in, even if they've been promoted since it began.
fn is_by_supervisor(state: State, tx: Tx, trial_id: Str) -> Bool {
  tx.role >= Role.supervisor.rank() and state.trials.get(trial_id)?.crew.has(tx.user_id) != true
}

pub fn only_supervisors_run_trials(before: State, after: State, tx: Tx) -> Bool {
  after.trials.all_changes(before.trials, (id, _, _) => is_by_supervisor(before, tx, id))
}

pub fn terms_stay_agreed(before: State, after: State) -> Bool {
  after.trials.all_changes(before.trials, (_, old_trial, new_trial) => {
    previous = old_trial else return true
    previous.stage is :planning or new_trial?.terms == previous.terms
  })
}

pub fn trials_move_forward(before: State, after: State) -> Bool {
  after.trials.all_changes(before.trials, (_, old_trial, new_trial) => {
    next = new_trial?.stage else return false
    previous = old_trial?.stage else return next is :planning
    next == previous or previous.may_become(next)
  })
}
