// The rules that every change has to follow. Each compares the State before a change with the State
// after it, and `State.rules` has all but one proved for every mutation and job.
import time { Date }
import server/saved_state { Tx }
import ../share/team { TeamId, most_teams }
import ./access
import ./closing { everyone_has_voted }
import ./counting { count_votes }
import ./qualifying { Record }
import ./reports
import ./roles { Role }
import ./state { State }
import ./trial { Day, Trial }

// Nobody runs a trial that they could vote in, even if they've been promoted since it began.
fn is_by_supervisor(state: State, tx: Tx, trial_id: Str) -> Bool {
  tx.role >= Role.supervisor.rank() and state.trials.get(trial_id)?.crew.has(tx.user_id) != true
}

fn is_time_up(state: State, tx: Tx, trial_id: Str) -> Bool {
  state.trials.get(trial_id)?.stage is some(:voting(deadline)) and tx.now >= deadline.closes_at
}

// Once a ballot's time is up, the server closes it. The other rules allow no other change then.
pub fn only_supervisors_run_trials(before: State, after: State, tx: Tx) -> Bool {
  after.trials.all_changes(before.trials, (id, _, _) => {
    is_by_supervisor(before, tx, id) or is_time_up(before, tx, id)
  }) and after.days.all_changes(before.days, (key, _, _) => is_by_supervisor(before, tx, key.0))
}

pub fn terms_stay_agreed(before: State, after: State) -> Bool {
  after.trials.all_changes(before.trials, (_, old_trial, new_trial) => {
    previous = old_trial else return true
    previous.stage is :planning or new_trial?.terms == previous.terms
  })
}

pub fn trials_move_forward(before: State, after: State) -> Bool {
  after.trials.all_changes(before.trials, (_, old_trial, new_trial) => {
    next = new_trial?.stage else return false
    previous = old_trial?.stage else return next is :planning
    next == previous or previous.may_become(next)
  })
}

// The calendars, the attendance, the teams and the crew with its moves only change while a trial is
// being planned or run. The change that opens the ballot can't touch them either, since it's judged
// by the record before.
pub fn record_stays_locked(before: State, after: State) -> Bool {
  keeps_days = after.days.all_changes(before.days, (key, _, _) => {
    before.trials.get(key.0)?.stage is some(:planning | :running)
      and after.trials.get(key.0)?.stage is some(:planning | :running)
  })

  keeps_crews = after.trials.all_changes(before.trials, (_, old_trial, new_trial) => {
    previous = old_trial else return true
    stays_unlocked =
      previous.stage is :planning | :running and new_trial?.stage is some(:planning | :running)
    stays_unlocked or (new_trial?.crew == previous.crew and new_trial?.teams == previous.teams)
  })

  keeps_days and keeps_crews
}

// The record holds ids, so swapping two names would change who it says worked.
pub fn recorded_names_stay(before: State, after: State, tx: Tx) -> Bool {
  after.names.all_changes(before.names, (id, old_name, new_name) => {
    old_name is none
      or new_name == old_name
      or (access.may_rename(before, tx, id) and access.may_rename(after, tx, id))
  })
}

// Otherwise a handler would be credited with a pattern that they never worked.
pub fn worked_days_keep_their_pattern(before: State, after: State) -> Bool {
  after.days.all_changes(before.days, (key, old_day, new_day) => {
    previous = old_day else return true
    trial = before.trials.get(key.0) else return false
    previous.keeps_patterns_in(new_day else Day {}, trial, key.1)
  })
}

// A move or a cover would change the pattern too. Someone who is taken off the crew has no team.
pub fn worked_days_keep_their_team(before: State, after: State) -> Bool {
  keeps_covers = after.days.all_changes(before.days, (_, old_day, new_day) => {
    previous = old_day else return true
    next = new_day else return true
    next.covers == previous.covers or previous.workers.keys().all(handler_id => {
      not next.workers.has(handler_id)
        or next.covers.get(handler_id) == previous.covers.get(handler_id)
    })
  })

  keeps_crews = after.trials.all_changes(before.trials, (id, old_trial, new_trial) => {
    previous = old_trial else return true
    next = new_trial else return false
    next.crew == previous.crew or workers_keep_their_teams(before, id, previous, next)
  })

  keeps_covers and keeps_crews
}

fn workers_keep_their_teams(db: State, id: Text, previous: Trial, next: Trial) -> Bool {
  claim result == every date: Date {
    every handler_id: Text {
      if db.days.row((id, date)) is some(day)
          and day.workers.has(handler_id)
          and previous.crew.has(handler_id) {
        day.team_of(next, handler_id, date) == day.team_of(previous, handler_id, date)
      }
    }
  }

  db.days_of(id).all((((_, date), day)) => {
    day.workers.keys().all(handler_id => {
      team = day.team_of(previous, handler_id, date) else return true
      day.team_of(next, handler_id, date) == team
    })
  })
}

// A new trial has whole teams, and so does one from before there were any. No change breaks that.
pub fn teams_stay_whole(before: State, after: State) -> Bool {
  after.trials.all_changes(before.trials, (_, old_trial, new_trial) => {
    next = new_trial else return true
    has_whole_teams(next) or (old_trial is some(previous) and not has_whole_teams(previous))
  })
}

fn has_whole_teams(trial: Trial) -> Bool {
  claim result
    == (1 <= trial.teams.size <= 20 and every _, placement in trial.crew {
      every team: TeamId {
        if placement.is_ever_in(team) { trial.teams.has(team) }
      }
    })

  1 <= trial.teams.size <= most_teams and trial.crew.all((_, placement) => {
    trial.teams.has(placement.first) and placement.moves.all(move => trial.teams.has(move.team))
  })
}

// A cover puts a handler in a team too, so it's for one that's there, and that team stays.
pub fn covers_have_teams(before: State, after: State) -> Bool {
  has_teams = after.days.all_changes(before.days, (key, old_day, new_day) => {
    next = new_day else return true
    next.covers.all((handler_id, team) => {
      old_day?.covers.get(handler_id) == team
        or (after.trials.get(key.0) is some(trial) and trial.teams.has(team))
    })
  })

  keeps_teams = after.trials.all_changes(before.trials, (id, old_trial, new_trial) => {
    previous = old_trial else return true
    next = new_trial else return false
    previous.teams.all((team, _) => next.teams.has(team) or not before.has_cover_in(id, team))
  })

  has_teams and keeps_teams
}

pub fn no_work_in_advance(before: State, after: State, tx: Tx) -> Bool {
  after.days.all_changes(before.days, (key, old_day, new_day) => {
    (trial_id, date) = key
    day = new_day else return true
    trial = before.trials.get(trial_id) else return false
    day.workers.is_empty()
      or day.workers == old_day?.workers
      or (trial.stage is :running and date <= trial.today(tx.now))
  })
}

// A handler sends their own report, only a supervisor declines it, and the ballot waits for it.
pub fn reports_are_heard(before: State, after: State, tx: Tx) -> Bool {
  by_right_people = after.reports.all_changes(before.reports, (key, old_report, new_report) => {
    (id, _, sender_id) = key
    match new_report {
      some(:sent) => old_report is none and sender_id == tx.user_id
      some(:declined) => is_by_supervisor(before, tx, id)
      none => false
    }
  })

  ballots_wait = after.trials.all_changes(before.trials, (id, old_trial, new_trial) => {
    previous = old_trial else return true
    is_opening = previous.stage is :running and new_trial?.stage is some(:voting(_))
    not is_opening or not reports.any_unanswered(before, id, previous, (_, _) => true)
  })

  by_right_people and ballots_wait
}

// A report would go away with its day or its sender, or be about another team's day if its sender
// were moved or added as cover. So all of those stay until it's answered.
pub fn unanswered_reports_stay(before: State, after: State) -> Bool {
  keeps_days = after.days.all_changes(before.days, (key, old_day, new_day) => {
    (id, date) = key
    losing = teams_lost(old_day, new_day)
    if losing.is_empty() { return true }
    trial = before.trials.get(id) else return true
    not reports.holds_day(before, id, trial, date, losing)
  })

  keeps_senders = after.trials.all_changes(before.trials, (id, old_trial, new_trial) => {
    previous = old_trial else return true
    next = new_trial else return false
    next.crew == previous.crew
      or not reports.any_unanswered(before, id, previous, (date, sender_id) => {
        next.own_team_of(sender_id, date) != previous.own_team_of(sender_id, date)
      })
  })

  adds_no_cover = after.days.all_changes(before.days, (key, old_day, new_day) => {
    (id, date) = key
    next = new_day else return true
    next.covers.all((handler_id, team) => {
      if old_day?.covers.get(handler_id) == team { return true }
      trial = before.trials.get(id) else return true
      not reports.is_unanswered(before, id, trial, date, handler_id)
    })
  })

  keeps_days and keeps_senders and adds_no_cover
}

fn teams_lost(old_day: Day?, new_day: Day?) -> List<TeamId> {
  claim every team: TeamId {
    result.has(team)
      == (old_day?.pattern_for(team) is not none and new_day?.pattern_for(team) is none)
  }

  previous = old_day else return []
  previous.patterns.keys().filter(team => new_day?.pattern_for(team) is none)
}

pub fn only_own_notes(before: State, after: State, tx: Tx) -> Bool {
  after.notes.all_changes(before.notes, (key, _, new_note) => {
    key.0 == tx.user_id and (new_note is none or new_note?.owner == tx.user_id)
  })
}

// A vote is cast by its owner, who has qualified, while the ballot is open. None is ever removed.
pub fn only_earned_votes(before: State, after: State, tx: Tx) -> Bool {
  after.votes.all_changes(before.votes, (key, _, new_vote) => {
    (trial_id, handler_id) = key
    trial = before.trials.get(trial_id) else return false
    is_own = handler_id == tx.user_id and new_vote?.owner == tx.user_id
    is_open = trial.stage is :voting(deadline) and tx.now < deadline.closes_at
    is_own and is_open and Record(before, trial_id, trial).qualifies(handler_id)
  })
}

// A ballot that opened with its time up would close at once, and still keep the next rule.
pub fn ballots_open_in_time(before: State, after: State, tx: Tx) -> Bool {
  after.trials.all_new_values(
    before.trials,
    trial => trial.stage,
    stage => {
      :voting(deadline) = stage else return true
      tx.now < deadline.closes_at
    },
  )
}

// The change that opens a ballot lists just the voters who are disabled, and no other changes that.
pub fn disabled_voters_are_listed(before: State, after: State, tx: Tx) -> Bool {
  after.trials.all_changes(before.trials, (id, old_trial, new_trial) => {
    next = new_trial else return true
    previous = old_trial else return next.disabled_voters.is_empty()
    is_opening = previous.stage is :running and next.stage is :voting(_)
    if not is_opening { return next.disabled_voters == previous.disabled_voters }
    voters = Record(before, id, previous).voters()
    next.disabled_voters == voters.filter(voter_id => tx.members.get(voter_id)?.disabled == true)
  })
}

// Nobody who qualified loses their chance to vote because the ballot closed early.
pub fn ballots_run_their_course(before: State, after: State, tx: Tx) -> Bool {
  after.trials.all_changes(before.trials, (id, old_trial, new_trial) => {
    previous = old_trial else return true
    is_closing = previous.stage is :voting(_) and new_trial?.stage != previous.stage
    not is_closing or is_time_up(before, tx, id) or everyone_has_voted(before, id, previous)
  })
}

pub fn results_are_counted(before: State, after: State) -> Bool {
  after.trials.all_changes(before.trials, (id, _, new_trial) => {
    some(:decided(votes)) = new_trial?.stage else return true
    votes == count_votes(after.votes, id)
  })
}
