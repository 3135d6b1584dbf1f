// A trial as it's saved: what the crew agreed, who they are, and how far they've got.
import calls
import time { Date }
import tzdata
import zone { Zone }
import server/store
import ../share/pattern { Counts, Pattern }
import ../share/team { Team, TeamId, main_team }
import ../share/terms { Name, Terms }
import ./placement { Placement }

// A ballot closes when its last day ends at the airport.
pub data Deadline { last_day: Date, closes_at: Moment }

pub type Stage = planning | running | voting(Deadline) | decided(votes: Counts) | called_off

pub table Stage.may_become(self, next: Stage) -> Bool {
  :planning  | :running or :called_off   => true
  :running   | :voting(_) or :called_off => true
  :voting(_) | :decided(_)               => true
  _          | _                         => false
}

// `crew` is by the handlers' account ids, and `disabled_voters` has those who qualified but were
// disabled when the ballot opened.
pub data Trial {
  terms: Terms,
  teams: Map<TeamId, Name> = Map.of_pairs([(main_team, "Main")]),
  newest_team: TeamId = main_team,
  crew: Map<Text, Placement> = Map(),
  stage: Stage = :planning,
  disabled_voters: List<Text> = [],
}

const no_such_team = "There's no such team. It may have been removed."

pub fn Trial.check_has_team(self, team: TeamId) {
  if not @teams.has(team) { fail calls.not_found(no_such_team) }
}

pub fn Trial.team_name(self, team: TeamId) -> Name {
  @teams.get(team) else fail calls.not_found(no_such_team)
}

// In the order that they were added.
pub fn Trial.team_list(self) -> List<Team> {
  @teams.map((id, name) => Team { id, name }).sorted_by(team => team.id)
}

// The team that the handler's moves give, whatever they cover. It's none if they aren't on the
// crew.
pub fn Trial.own_team_of(self, handler_id: Str, date: Date) -> TeamId? {
  @crew.get(handler_id)?.team_on(date)
}

// One date, with the pattern of each team that works it. A team's roll is those who are in it on
// that date, and all the rolls' ticks are in one set, so no date can count twice for anyone.
// `covers` has the team of each worker who was added as cover.
pub data Day {
  patterns: Map<TeamId, Pattern> = Map(),
  workers: Set<Text> = Set(),
  covers: Map<Text, TeamId> = Map(),
} where covers.all((handler_id, _) => workers.has(handler_id))

// The team that a handler is in on this day, which is their own unless they cover for another.
pub fn Day.team_of(self, trial: Trial, handler_id: Str, date: Date) -> TeamId? {
  claim result == match (trial.crew.get(handler_id), @covers.get(handler_id)) {
    (none, _) => none
    (some(_), some(covered)) => some(covered)
    (some(placement), none) => some(placement.team_on(date))
  }

  @team_given(handler_id, try trial.own_team_of(handler_id, date))
}

// The same, for a caller that already has their own team.
pub fn Day.team_given(self, handler_id: Str, own_team: TeamId) -> TeamId {
  @covers.get(handler_id) else own_team
}

// It's none if this isn't one of that team's days.
pub fn Day.pattern_for(self, team: TeamId?) -> Pattern? { @patterns.get(try team) }

const not_their_day = "That isn't a trial day for this team."

pub fn Day.check_planned_for(self, team: TeamId?) {
  if @pattern_for(team) is none { fail calls.not_found(not_their_day) }
}

pub fn Day.checked_pattern(self, team: TeamId?) -> Pattern {
  @pattern_for(team) else fail calls.not_found(not_their_day)
}

// Whether everyone who is recorded on this day would have the same pattern on `next`.
pub fn Day.keeps_patterns_in(self, next: Day, trial: Trial, date: Date) -> Bool {
  claim result == every handler_id: Text {
    if @workers.has(handler_id) and trial.crew.get(handler_id) is some(placement) {
      team = @covers.get(handler_id) else placement.team_on(date)
      next.patterns.get(team) == @patterns.get(team)
    }
  }

  @workers.keys().all(handler_id => {
    team = @team_of(trial, handler_id, date)
    next.pattern_for(team) == @pattern_for(team)
  })
}

// Where a handler's report of a missing day stands, for as long as the day is missing.
pub type Report = sent | declined

// Whether the crew, the calendar and the attendance can still change.
pub fn Trial.is_unlocked(self) -> Bool { @stage is :planning | :running }

pub fn Trial.check_unlocked(self) {
  if @stage is :called_off { fail calls.invalid("This trial has been called off.") }
  if not @is_unlocked() {
    fail calls.invalid("The ballot has opened, so this trial's record is locked.")
  }
}

pub fn Trial.check_running(self) {
  @check_unlocked()
  if @stage is :planning { fail calls.invalid("The trial hasn't started yet.") }
}

// Fails unless the trial is being voted on.
pub fn Trial.deadline(self) -> Deadline {
  match @stage {
    :voting(deadline) => deadline
    :decided(_) => fail calls.invalid("The ballot has closed.")
    else => fail calls.invalid("The ballot hasn't opened.")
  }
}

pub fn Trial.zone(self) -> Zone {
  tzdata.load(@terms.zone) else panic("a zone is checked before it's saved")
}

// The date at the airport.
pub fn Trial.today(self, now: Moment) -> Date { @zone().to_local(now).date }

pub fn Trial.check_has_begun(self, date: Date, now: Moment) {
  if @today(now) < date { fail calls.invalid("That day hasn't begun yet.") }
}

// ## What was saved before there were teams

pub Trial is store.Row {
  version = 2

  fn upgrade(take old: TrialV1) -> Trial {
    Trial {
      terms: old.terms,
      crew: Map.of(old.crew.keys(), id => (id, Placement { first: main_team })),
      stage: old.stage,
      disabled_voters: old.disabled_voters,
    }
  }
}

data TrialV1 {
  terms: Terms,
  crew: Set<Text> = Set(),
  stage: Stage = :planning,
  disabled_voters: List<Text> = [],
}

pub TrialV1 is store.Row

pub Day is store.Row {
  version = 2

  fn upgrade(take old: DayV1) -> Day {
    Day { patterns: Map.of_pairs([(main_team, old.pattern)]), workers: old.workers }
  }
}

data DayV1 { pattern: Pattern, workers: Set<Text> = Set() }

pub DayV1 is store.Row
