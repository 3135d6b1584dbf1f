// These tests break each rule in `State.rules` on purpose. The mutations never do, so nothing else
// would notice if a rule were weakened or removed.
import ../share/pattern { Counts, Pattern }
import ../share/team { main_team }
import ./placement { Placement }
import ./scenes { blue, february, march, one_team, usual_terms, worked }
import ./trial { Deadline, Stage }

const now = march(1).start_of_day() + 9h

fn voting_until(closes_at: Moment) -> Stage { :voting(Deadline { last_day: march(1), closes_at }) }

const voting = voting_until(now + 1ms)
const overdue = voting_until(now)
const decided: Stage = :decided(Counts { old: 0, new: 1 })

// Sue runs the trial "t". Ann and Bo are on its crew, and so is Pat, who is now a supervisor. Bo
// is a day short of qualifying and has reported it, Ann has a note, and Pat has voted.
fn sample(stage: Stage) -> State {
  var db = State {}
  db.trials.insert("t", Trial { terms: usual_terms, crew: one_team(["ann", "bo", "pat"]), stage })

  for day in [22, 23] {
    db.days.put(("t", february(day)), worked(:old, ["ann", "bo", "pat"]))
  }

  db.days.put(("t", february(26)), worked(:new, ["ann", "bo", "pat"]))
  db.days.put(("t", february(27)), worked(:new, ["ann", "pat"]))
  db.notes.put(("ann", "t", february(22)), Private("ann", Note { tiredness: :tired }))
  db.votes.put(("t", "pat"), Private("pat", Pattern.new))
  db.reports.put(("t", february(27), "bo"), :sent)
  db
}

// Returns the name of the first rule that this edit breaks, or "allowed".
fn verdict(user_id: Str, stage: Stage, make_edit: fn(edit State)) -> Text {
  verdict_from(sample(stage), user_id, make_edit)
}

fn verdict_from(before: State, user_id: Str, make_edit: fn(edit State)) -> Text {
  role: Role = if user_id is "sue" | "pat" { :supervisor } else { :handler }
  var after = copy before, tx = saved_state.fake_tx(user_id, now, role.rank())
  make_edit(edit after)
  saved_state.run_rules(before, after, edit tx)
  if tx.broken_rule is some(rule) { "{rule.text()}" } else { "allowed" }
}

fn State.edit_trial(edit self, change: fn(edit Trial)) { expect @trials.update("t", change) }

fn State.move_to(edit self, stage: Stage) {
  @edit_trial(trial => { trial.stage = stage })
}

test "only a supervisor can set someone else's name" {
  expect verdict(each("ann", "sue"), :running, db => db.names.put("ann", "Ann")) == "allowed"
  expect verdict("bo", :running, db => db.names.put("ann", "Ann"))
    == "only a supervisor can set someone else's name"
}

test "a trial is only run by a supervisor who isn't on its crew" {
  expect verdict("sue", :planning, db => db.move_to(:running)) == "allowed"
  expect verdict(each("ann", "pat", "stranger", ""), :planning, db => db.move_to(:running))
    == "only a supervisor runs a trial"
}

test "the agreed number of days is fixed once the trial starts" {
  stage = each(Stage.planning, Stage.running)
  expect verdict("sue", stage, db => db.edit_trial(trial => { trial.terms.days_needed = 1 }))
    == if stage is :planning { "allowed" } else { "the terms stay as agreed" }
}

test "a trial never goes back, skips its planning or disappears" {
  rule = "a trial only moves forward"
  expect verdict("sue", :running, db => db.move_to(:planning)) == rule
  expect verdict("sue", :called_off, db => db.move_to(:running)) == rule
  expect verdict("sue", :planning, db => db.trials.remove("t")) == rule
  next = each(Stage.running, Stage.called_off, overdue)
  expect verdict("sue", voting, db => db.move_to(next)) == rule
  started = Trial { terms: usual_terms, stage: :running }
  expect verdict("sue", :planning, db => db.trials.put("u", started)) == rule
}

test "of all the moves between stages, just five are forward" {
  stages = [Stage.planning, :running, voting, decided, :called_off]
  expect stages.map(from => stages.filter(to => from.may_become(to)))
    == [[Stage.running, :called_off], [voting, :called_off], [decided], [], []]
}

test "attendance is only recorded by a supervisor who isn't on the crew" {
  day = worked(:new, ["ann"])
  expect verdict("sue", :running, db => db.days.put(("t", march(1)), day)) == "allowed"
  expect verdict(each("ann", "pat", ""), :running, db => db.days.put(("t", march(1)), day))
    == "only a supervisor runs a trial"
}

test "nobody works tomorrow, or before the trial starts" {
  (rule, day) = ("only days that have begun are worked", worked(:new, ["ann"]))
  expect verdict("sue", :running, db => db.days.put(("t", march(2)), day)) == rule
  expect verdict("sue", :planning, db => db.days.put(("t", march(1)), day)) == rule
}

test "a locked record can't be added to, edited or cut" {
  (rule, stage) =
    ("a locked record never changes", each(Stage.called_off, voting, overdue, decided))
  date = each(february(22), march(1))
  expect verdict("sue", stage, db => db.days.put(("t", date), worked(:new, ["bo"]))) == rule
  expect verdict("sue", stage, db => db.days.remove(("t", february(22)))) == rule
  expect verdict("sue", stage, db => db.edit_trial(trial => trial.crew.clear())) == rule
}

test "a day that was worked isn't given the other pattern, or taken out" {
  (rule, date) = ("a worked day keeps its pattern", february(27))
  expect verdict("sue", :running, db => db.days.put(("t", date), worked(:new, []))) == "allowed"
  expect verdict("sue", :running, db => db.days.put(("t", date), worked(:old, ["ann"]))) == rule
  expect verdict("sue", :running, db => db.days.remove(("t", date))) == rule
}

// Sue declined Bo's report earlier, and now opens the ballot and makes another edit with it.
fn verdict_on_opening(stage: Stage, make_edit: fn(edit State)) -> Text {
  var before = sample(:running)
  before.reports.put(("t", february(27), "bo"), :declined)
  verdict_from(before, "sue", db => {
    db.move_to(stage)
    make_edit(edit db)
  })
}

test "a name on a crew is only changed or removed by someone who may edit that crew's record" {
  (user_id, stage) = (
    each("sue", "pat", "ann"),
    each(Stage.planning, Stage.running, voting, decided, Stage.called_off),
  )
  var before = sample(stage)
  before.names.put("ann", "Ann")

  // Ann is on a second crew, whose record both supervisors may edit.
  before.trials.insert(each("a", "u"), Trial { terms: usual_terms, crew: one_team(["ann"]) })
  may_edit = user_id == "sue" and stage is :planning | :running
  expected = if may_edit { "allowed" } else { "a handler's name is part of the record" }
  expect verdict_from(before, user_id, db => db.names.put("ann", "Bo")) == expected
  expect verdict_from(before, user_id, db => db.names.remove("ann")) == expected
  expect verdict_from(before, user_id, db => db.names.put("ann", "Ann")) == "allowed"
}

test "the change that opens a ballot can't also change who gets one" {
  rule = "a locked record never changes"
  expect verdict_on_opening(voting, _ => {}) == "allowed"
  expect verdict_on_opening(voting, db => db.days.put(("t", february(27)), worked(:new, [])))
    == rule
  expect verdict_on_opening(voting, db => db.edit_trial(trial => trial.crew.clear())) == rule
}

test "the change that opens a ballot can't also rename a handler" {
  var before = sample(:running)
  before.names.put("ann", "Ann")
  expect verdict_from(before, "sue", db => {
    db.move_to(voting)
    db.names.put("ann", "Bo")
  }) == "a handler's name is part of the record"
}

test "a ballot doesn't open with its time already up" {
  expect verdict_on_opening(overdue, _ => {}) == "a ballot opens before its deadline"
}

test "a ballot doesn't open without listing a voter who is disabled" {
  var tx = saved_state.fake_tx("sue", now, Role.supervisor.rank())
  di = members.add_account(edit tx, "di@example.com", members.no_password(), database).id
  members.disable(edit tx, di, members.allowed_by_app(), database)
  var before = sample(:running)
  before.reports.put(("t", february(27), "bo"), :declined)
  before.edit_trial(trial => { trial.crew[di] = Placement { first: main_team } })
  for day in [22, 23, 26, 27] {
    expect before.days.update(("t", february(day)), saved => { saved.workers.add(di) })
  }

  listed = each<List<Text>>([], [di], ["ann", di])
  var after = copy before
  after.move_to(voting)
  after.edit_trial(trial => { trial.disabled_voters = listed })
  saved_state.run_rules(before, after, edit tx)
  expect (tx.broken_rule is none) == (listed == [di])
}

test "the list of disabled voters isn't added to or cut at any other time" {
  var before = sample(each(Stage.planning, Stage.running, voting))
  before.edit_trial(trial => trial.disabled_voters.push("ann"))
  rule = "a disabled voter is on record"
  expect verdict_from(before, "sue", db => db.edit_trial(it => it.disabled_voters.clear())) == rule
  expect verdict_from(before, "sue", db => db.edit_trial(it => it.disabled_voters.push("pat")))
    == rule
}

test "only its author writes, replaces or removes a note" {
  (rule, note) = ("only its author changes a note", Note { tiredness: :fresh })
  key: (Text, Text, Date) = ("ann", "t", february(22))
  expect verdict("ann", :running, db => db.notes.put(key, Private("ann", note))) == "allowed"
  expect verdict("ann", :running, db => db.notes.put(key, Private("sue", note))) == rule

  other = each("sue", "bo", "")
  expect verdict(other, :running, db => db.notes.put(key, Private("ann", note))) == rule
  expect verdict(other, :running, db => db.notes.put(key, Private(other, note))) == rule
  expect verdict(other, :running, db => db.notes.remove(key)) == rule
}

fn State.vote_as(edit self, id: Str) { @votes.put(("t", id), Private(id, Pattern.old)) }

test "a vote is only cast by its owner, who qualified, while the ballot is open" {
  rule = "a vote is earned, and cast in time"
  expect verdict("ann", voting, db => db.vote_as("ann")) == "allowed"
  expect verdict("bo", voting, db => db.vote_as("bo")) == rule
  expect verdict("sue", voting, db => db.vote_as(each("sue", "ann", "pat"))) == rule
  expect verdict("ann", each(Stage.running, overdue, decided), db => db.vote_as("ann")) == rule
  expect verdict("sue", voting, db => db.votes.remove(("t", "pat"))) == rule
}

test "a ballot doesn't close early while someone has yet to vote" {
  expect verdict("", overdue, db => db.move_to(decided)) == "allowed"
  expect verdict("sue", voting, db => db.move_to(decided)) == "a ballot isn't cut short"

  // Bo didn't qualify, so it only waits for Ann.
  var all_in = sample(voting)
  all_in.vote_as("ann")
  tie: Stage = :decided(Counts { old: 1, new: 1 })
  expect verdict_from(all_in, "sue", db => db.move_to(tie)) == "allowed"
  expect verdict_from(all_in, each("ann", "pat", ""), db => db.move_to(tie))
    == "only a supervisor runs a trial"
}

test "a result is the true count, and is never changed" {
  rigged: Stage = :decided(Counts { old: 1, new: 1 })
  expect verdict("sue", overdue, db => db.move_to(rigged)) == "the result is the count"
  next = each(rigged, voting, Stage.called_off)
  expect verdict("sue", decided, db => db.move_to(next)) == "a trial only moves forward"
}

test "a report isn't forged, buried, or overtaken by the ballot" {
  rule = "every report is heard"
  key: (Text, Date, Text) = ("t", february(27), "bo")
  expect verdict("sue", :running, db => db.reports.put(key, :declined)) == "allowed"
  expect verdict(each("ann", "pat"), :running, db => db.reports.put(key, :declined)) == rule
  expect verdict("ann", :running, db => db.reports.put(("t", march(1), "bo"), :sent)) == rule
  expect verdict("sue", :running, db => db.reports.remove(key)) == rule
  expect verdict("sue", :running, db => db.move_to(voting)) == rule
}

test "a date isn't reported a second time" {
  var before = sample(:running)
  key: (Text, Date, Text) = ("t", february(27), "bo")
  before.reports.put(key, :declined)
  expect verdict_from(before, "bo", db => db.reports.put(key, :sent)) == "every report is heard"
}

test "a report's day and its sender stay in the trial until it's answered" {
  report = each(Report.sent, Report.declined)
  var before = sample(:running)
  before.days.put(("t", march(1)), worked(:new, []))
  before.edit_trial(trial => { trial.crew["di"] = Placement { first: main_team } })
  before.reports.put(("t", march(1), "di"), report)
  expected = if report is :sent { "an unanswered report stays" } else { "allowed" }
  expect verdict_from(before, "sue", db => db.days.remove(("t", march(1)))) == expected
  expect verdict_from(before, "sue", db => db.edit_trial(it => { it.crew.swap_remove("di") }))
    == expected
  expect verdict_from(before, "sue", db => db.days.put(("t", march(1)), worked(:old, [])))
    == "allowed"
  expect verdict_from(before, "sue", db => db.move_to(:called_off)) == "allowed"
}

// ## Teams

// Di has joined in Blue, whose February 27 is old. Nobody is in Green.
fn with_teams(stage: Stage) -> State {
  var db = sample(stage)
  db.edit_trial(trial => {
    trial.teams[blue] = "Blue"
    trial.teams[green] = "Green"
    trial.crew["di"] = Placement { first: blue }
  })

  db.plan(blue, february(27), :old)
  db
}

const green = 2

fn State.plan(edit self, team: Int, date: Date, pattern: Pattern?) {
  expect @days.update(("t", date), day => {
    if pattern is some(chosen) {
      day.patterns[team] = chosen
    } else {
      day.patterns.swap_remove(team)
    }
  })
}

fn State.move_handler(edit self, id: Str, team: Int, from: Date?) {
  @edit_trial(trial => { trial.crew[id] = trial.crew[id].moved(team, from) })
}

test "teams and moves lock with the rest of the record, and only a supervisor changes them" {
  (user_id, stage) = (each("sue", "pat"), each(Stage.running, voting, decided, Stage.called_off))
  expected = if user_id == "pat" {
    "only a supervisor runs a trial"
  } else if stage is :running {
    "allowed"
  } else {
    "a locked record never changes"
  }

  before = with_teams(stage)
  expect verdict_from(before, user_id, db => db.move_handler("di", green, march(9))) == expected
  expect verdict_from(before, user_id, db => db.edit_trial(it => { it.teams[blue] = "Navy" }))
    == expected
  expect verdict_from(before, user_id, db => db.edit_trial(it => { it.teams.swap_remove(green) }))
    == expected
}

test "a recorded day keeps its team and its pattern, while other teams' days can change" {
  (before, rule) = (with_teams(:running), "a worked day keeps its team")
  expect verdict_from(before, "sue", db => db.move_handler("ann", blue, february(28))) == "allowed"
  expect verdict_from(
    before,
    "sue",
    db => db.move_handler("ann", blue, each(some(february(27)), none)),
  ) == rule
  expect verdict_from(before, "sue", db => db.edit_trial(it => { it.crew.swap_remove("ann") }))
    == rule

  pattern = each(some(Pattern.old), none)
  expect verdict_from(before, "sue", db => db.plan(blue, february(26), pattern)) == "allowed"
  expect verdict_from(before, "sue", db => db.plan(main_team, february(26), pattern))
    == "a worked day keeps its pattern"
}

test "an unanswered report keeps its team, and that team's day" {
  var before = with_teams(:running)
  before.reports.put(("t", february(27), "di"), :sent)
  before.plan(green, february(27), :old)
  rule = "an unanswered report stays"
  expect verdict_from(before, "sue", db => db.move_handler("di", green, february(27))) == rule
  expect verdict_from(before, "sue", db => db.move_handler("di", green, february(28))) == "allowed"
  expect verdict_from(before, "sue", db => db.plan(blue, february(27), none)) == rule
  expect verdict_from(before, "sue", db => db.plan(green, february(27), none)) == "allowed"
}

test "nobody is left in a team that isn't there, and a trial keeps 1 to 20" {
  (before, rule) = (with_teams(:running), "every handler is in one of 1 to 20 teams")
  expect verdict_from(before, "sue", db => db.move_handler("di", 9, each(some(march(9)), none)))
    == rule
  expect verdict_from(before, "sue", db => db.edit_trial(it => { it.teams.swap_remove(blue) }))
    == rule
  count = each(0, 1, 20, 21)
  fresh = Trial {
    terms: usual_terms,
    teams: Map.of(List.filled_by(count, n => n), n => (n, usual_terms.title)),
  }

  expect verdict_from(before, "sue", db => db.trials.put("u", fresh))
    == if count is 1 | 20 { "allowed" } else { rule }
}

// ## Cover

// On February 27. With no team, it leaves them ticked in their own.
fn State.cover(edit self, id: Str, team: Int?) {
  expect @days.update(("t", february(27)), day => {
    day.workers.add(id)
    if team is some(covered) { day.covers[id] = covered } else { day.covers.swap_remove(id) }
  })
}

test "cover is only added by whoever may tick, and locks with the record" {
  (user_id, stage) = (each("sue", "pat", "di"), each(Stage.running, voting, decided))
  expected = if user_id != "sue" {
    "only a supervisor runs a trial"
  } else if stage is :running {
    "allowed"
  } else {
    "a locked record never changes"
  }

  expect verdict_from(with_teams(stage), user_id, db => db.cover("di", main_team)) == expected
}

test "a cover doesn't change the team of a recorded day, or of an unanswered report" {
  var before = with_teams(:running)
  rule = "a worked day keeps its team"
  expect verdict_from(before, "sue", db => db.cover("ann", blue)) == rule
  expect verdict_from(before, "sue", db => db.cover("bo", blue)) == "an unanswered report stays"

  before.cover("di", main_team)
  expect verdict_from(before, "sue", db => db.cover("di", each(some(green), none))) == rule
  expect verdict_from(before, "sue", db => db.edit_trial(it => { it.crew.swap_remove("di") }))
    == rule
  expect verdict_from(before, "sue", db => db.move_handler("di", green, none)) == "allowed"
}

test "a covered day keeps its pattern and its team, and the handler's own team's day can change" {
  var before = with_teams(:running)
  rule = "a cover is for a team that's there"
  expect verdict_from(before, "sue", db => db.cover("di", 9)) == rule

  before.plan(green, february(27), :old)
  before.cover("di", green)
  expect verdict_from(before, "sue", db => db.edit_trial(it => { it.teams.swap_remove(green) }))
    == rule
  pattern = each(some(Pattern.new), none)
  expect verdict_from(before, "sue", db => db.plan(blue, february(27), pattern)) == "allowed"
  expect verdict_from(before, "sue", db => db.plan(green, february(27), pattern))
    == "a worked day keeps its pattern"
}
