// What the server saves, and the rules that it follows. Rows are held in memory, and each change is
// synced to a log on disk before the reply is sent.
import calls
import time { Date }
import server/members
import server/private_rows { Private }
import server/saved_state
import server/store
import ../share/note { Note }
import ../share/pattern { Pattern }
import ../share/team { TeamId }
import ./roles { Role }
import ./rules
import ./trial { Day, Report, Trial }

// A form shows the message that follows each `where`.
pub type UserName = Text
  where not it.is_blank() and it.char_count() <= 100, "Enter a name of up to 100 characters."

pub type Days = store.Table<(Text, Date), Day>  // by trial and date
pub type Votes = store.Table<(Text, Text), Private<Pattern>>

pub data TrialIndexes { closing: store.Due }

pub TrialIndexes is store.Indexes<Text, Trial> {
  fn add_keys(edit self, _id: Text, trial: Trial) {
    if trial.stage is :voting(deadline) { @closing.add(deadline.closes_at) }
  }
}

pub type State {
  // By user id. Show these to others, and not email addresses.
  pub names: store.Table<Text, UserName> = store.Table(),
  pub trials: store.Table<Text, Trial, store.InMemory, TrialIndexes> = store.Table(),  // by id
  pub days: Days = store.Table(),

  // By trial, date and handler.
  pub reports: store.Table<(Text, Date, Text), Report> = store.Table(),

  // By handler, trial and date.
  pub notes: store.Table<(Text, Text, Date), Private<Note>> = store.Table(),

  // By trial and handler, so nobody can have two.
  pub votes: Votes = store.Table(),
}

pub State is store.Tables

// A trial's days, in date order.
pub fn State.days_of(self, trial_id: Text) -> List<((Text, Date), Day)> {
  claim every row in result {
    row.0.0 == trial_id and identical(@days.row(row.0), some(row.1))
  }

  claim every date: Date {
    if @days.row((trial_id, date)) is not none {
      any row in result { row.0 == (trial_id, date) }
    }
  }

  @days.all().under(trial_id).to_list()
}

// Whether anybody covers for this team, on any date.
pub fn State.has_cover_in(self, trial_id: Text, team: TeamId) -> Bool {
  claim result == any date: Date {
    any handler_id: Text { @days.row((trial_id, date))?.covers.get(handler_id) == team }
  }

  @days_of(trial_id).any(((_, day)) => day.covers.any((_, covered) => covered == team))
}

pub fn State.day(self, trial_id: Str, date: Date) -> Day {
  @days.get((trial_id, date)) else fail calls.not_found("That isn't a trial day.")
}

pub const database = saved_state.Database<State>.new()

// Users sign in with an email address that they've shown is theirs. Their session is in a cookie.
pub const store_options: saved_state.Options = saved_state.Options {
  members: members.Options {
    token_transport: :cookie,
    names: :confirmed_emails,
    // Crews share computers with their supervisors, and may not sign out.
    idle_timeout: 30m,
    lifetime: 12h,
    // So that an admin who leaves can be removed by another. Any admin can then demote or disable
    // the rest.
    top_role: Role.admin.rank(),
  },
}

pub State is saved_state.Stored {
  keeps_members = true
  keeps_jobs = true
  staff_role = Role.supervisor.rank()  // The lowest rank for an export that takes `Staff`.

  // This runs after every change, whichever mutation, job or sign-up made it. If a rule is broken,
  // nothing is saved. Each `proved require` has `stet prove` show that none can break it.
  fn rules(before: State, after: State, edit tx: saved_state.Tx) {
    // A new table won't compile until it's listed here. Give it a rule in rules.stet.
    State { names, trials: _, days: _, reports: _, notes: _, votes: _ } = after

    only_own_name = names.all_changes(before.names, (member_id, _, _) => member_id == tx.user_id)
    tx.guard_rule(
      "only a supervisor can set someone else's name",
      only_own_name or tx.role >= Role.supervisor.rank(),
    )

    supervised = tx.keeps_rule(
      "only a supervisor runs a trial",
      rules.only_supervisors_run_trials(before, after, tx),
    )
    proved require supervised

    agreed = tx.keeps_rule("the terms stay as agreed", rules.terms_stay_agreed(before, after))
    proved require agreed

    forward = tx.keeps_rule("a trial only moves forward", rules.trials_move_forward(before, after))
    proved require forward

    locked =
      tx.keeps_rule("a locked record never changes", rules.record_stays_locked(before, after))
    proved require locked

    named = tx.keeps_rule(
      "a handler's name is part of the record",
      rules.recorded_names_stay(before, after, tx),
    )
    proved require named

    same_pattern = tx.keeps_rule(
      "a worked day keeps its pattern",
      rules.worked_days_keep_their_pattern(before, after),
    )
    proved require same_pattern

    same_team =
      tx.keeps_rule("a worked day keeps its team", rules.worked_days_keep_their_team(before, after))
    proved require same_team

    whole = tx.keeps_rule(
      "every handler is in one of 1 to 20 teams",
      rules.teams_stay_whole(before, after),
    )
    proved require whole

    covered =
      tx.keeps_rule("a cover is for a team that's there", rules.covers_have_teams(before, after))
    proved require covered

    begun = tx.keeps_rule(
      "only days that have begun are worked",
      rules.no_work_in_advance(before, after, tx),
    )
    proved require begun

    heard = tx.keeps_rule("every report is heard", rules.reports_are_heard(before, after, tx))
    proved require heard

    kept = tx.keeps_rule("an unanswered report stays", rules.unanswered_reports_stay(before, after))
    proved require kept

    own_notes =
      tx.keeps_rule("only its author changes a note", rules.only_own_notes(before, after, tx))
    proved require own_notes

    earned = tx.keeps_rule(
      "a vote is earned, and cast in time",
      rules.only_earned_votes(before, after, tx),
    )
    proved require earned

    // This one is only checked at run time, since it rests on the time zone's data.
    tx.guard_rule(
      "a ballot opens before its deadline",
      rules.ballots_open_in_time(before, after, tx),
    )

    listed = tx.keeps_rule(
      "a disabled voter is on record",
      rules.disabled_voters_are_listed(before, after, tx),
    )
    proved require listed

    waited =
      tx.keeps_rule("a ballot isn't cut short", rules.ballots_run_their_course(before, after, tx))
    proved require waited

    counted = tx.keeps_rule("the result is the count", rules.results_are_counted(before, after))
    proved require counted
  }
}
