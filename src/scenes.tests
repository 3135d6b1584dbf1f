// What the scenes share. Each begins on Monday, March 1, 2027, just after 09:00 UTC.
import calls { Edit, ExportCall, Seen }
import tasks
import test_tabs { BrowserTab, role }
import time { Date }
import server/scenarios { TestClient, anonymous, checkpoint }
import ../share/note { Note }
import ../share/pattern { Counts, Pattern }
import ../share/team { TeamId, main_team }
import ../share/terms { Name, Roster, Terms }
import ./account { UserName, signed_in }
import ./people { accept_invitation, id_of, invited }
import ./placement { Placement }
import ./trial { Day }
import ./teams
import ./trials
import ./crew
import ./days
import ./attendance
import ./notes
import ./ballot

pub const usual_terms = Terms {
  title: "Terminal 2 ramp",
  old_roster: Roster { name: "Five on, two off", hours: "Eight-hour shifts." },
  new_roster: Roster { name: "Four on, four off", hours: "Eleven-hour shifts." },
  days_needed: 2,
  zone: "Europe/London",
}

pub fn february(day: Int) -> Date { Date.of(2027, 2, day) else panic("no such date") }
pub fn march(day: Int) -> Date { Date.of(2027, 3, day) else panic("no such date") }

// A crew and a day as they're saved, for a trial that has just the one team.
pub fn one_team(handler_ids: List<Text>) -> Map<Text, Placement> {
  Map.of(handler_ids, id => (id, Placement { first: main_team }))
}

pub fn worked(pattern: Pattern, workers: List<Text>) -> Day {
  Day { patterns: Map.of_pairs([(main_team, pattern)]), workers: Set.of(workers) }
}

pub data Member { id: Text, client: TestClient }

pub fn handler(name: Str) -> Member {
  (client, id) = invited(name)
  Member { id, client }
}

// A trial that Sue runs, with Ann, Bo and Cy as its crew. They work the old pattern from February
// 22 to 25, and the new one from February 26 to March 2.
pub data Scene { id: Text, sue: TestClient, ann: Member, bo: Member, cy: Member }

pub fn planned_trial(terms: Terms = usual_terms) -> Scene {
  (sue, _) = invited("sue", :supervisor)
  planned_by(sue, handler("ann"), handler("bo"), handler("cy"), terms)
}

// A second trial for the same people, which is being planned.
pub fn Scene.another_trial(self) -> Scene { planned_by(@sue, @ann, @bo, @cy, usual_terms) }

fn planned_by(sue: TestClient, ann: Member, bo: Member, cy: Member, terms: Terms) -> Scene {
  id = sue.send(Server.trials.create(terms))
  sue.send(Server.crew.add(id, [cy.id, ann.id, bo.id]))
  sue.send(Server.days.plan(id, :old, february(22), february(25)))
  sue.send(Server.days.plan(id, :new, february(26), march(2)))
  Scene { id, sue, ann, bo, cy }
}

pub fn running_trial(terms: Terms = usual_terms) -> Scene {
  scene = planned_trial(terms)
  scene.start()
  scene
}

// Ann and Bo have qualified, and Cy is one day short under the new pattern.
pub fn worked_trial(terms: Terms = usual_terms) -> Scene {
  scene = running_trial(terms)
  scene.work(scene.ann, [22, 23, 26, 27])
  scene.work(scene.bo, [24, 25, 27, 28])
  scene.work(scene.cy, [22, 23, 24, 26])
  scene
}

// The same, with a ballot that's open until the end of March 3.
pub fn voting_trial(terms: Terms = usual_terms) -> Scene {
  scene = worked_trial(terms)
  scene.sue.send(scene.opening(march(3)))
  scene
}

// A session ends after half an hour unused, so a scene that waits longer goes on with this.
pub fn Scene.sign_in_again(edit self) {
  @sue = signed_in("sue")
  @ann.client = signed_in("ann")
  @bo.client = signed_in("bo")
  @cy.client = signed_in("cy")
}

// Opens one of the trial's screens, such as "/crew".
pub fn Scene.open(self, client: TestClient, screen: Str = "") -> BrowserTab {
  client.open_tab("/trials/{@id}{screen}")
}

pub fn Scene.start(self) {
  @sue.send(Server.trials.start(@id, Seen.of(@sue.send(Server.trials.one(@id)).terms)))
}

// The pattern that the scenes plan for this date. Blue alone has them the other way round.
fn usual_pattern(team: TeamId, date: Date) -> Pattern {
  (first, second) = if team == blue {
    (Pattern.new, Pattern.old)
  } else {
    (Pattern.old, Pattern.new)
  }

  if date < february(26) { first } else { second }
}

pub fn Scene.tick(
  self,
  member: Member,
  date: Date,
  has_worked: Bool = true,
  team: TeamId = main_team,
) -> ExportCall<()> {
  Server.attendance.record(@id, date, usual_pattern(team, date), [member.id], has_worked, team)
}

pub fn Scene.work(self, member: Member, days_of_february: [Int]) {
  for day in days_of_february { @sue.send(@tick(member, february(day))) }
}

// As in "ann ✓, bo, di ✓ covering".
pub fn Scene.roll(self, team: TeamId, date: Date) -> Text {
  lines = @sue.send(Server.attendance.roll(@id, date, team)).lines
  shown = lines.map(line => {
    tick = if line.has_worked { " ✓" } else { "" }
    "{line.name}{tick}{if line.is_covering { " covering" } else { "" }}"
  })

  shown.sorted().join(", ")
}

// Sue invites a handler, and puts them in a team. Their address is at example.com, and begins with
// their name unless a `mailbox` is given. Until they've accepted, their client isn't signed in.
pub fn Scene.enlist(
  self,
  name: Str,
  mailbox: Str? = none,
  team: TeamId = main_team,
  has_accepted: Bool = true,
) -> Member {
  (login, since) = (mailbox else name, checkpoint())
  valid_name = UserName.of(name) else panic("it isn't a name")
  @sue.send(Server.people.invite(valid_name, "{login}@example.com", :handler))
  client = if has_accepted { accept_invitation(login, since) } else { anonymous() }
  id = id_of(@sue, login)
  @sue.send(Server.crew.add(@id, [id], team))
  Member { id, client }
}

// Puts a new handler on the crew, with just enough days to vote.
pub fn Scene.add_qualified(self, name: Str, has_accepted: Bool = true) -> Member {
  member = @enlist(name, has_accepted: has_accepted)
  @work(member, [22, 23, 26, 27])
  member
}

pub fn Scene.note(self, member: Member, date: Date, note: Note) {
  _ = member.client.send(Server.notes.save(@id, date, Edit.of(none, some(note))))
}

pub fn saved_notes(author: TestClient, trial_id: Text) -> Map<Date, Note> {
  entries = author.send(Server.notes.diary(trial_id))
  Map.of_pairs(entries.filter_map(entry => some((entry.date, try entry.note))))
}

pub fn Scene.opening(self, last_day: Date) -> ExportCall<()> {
  voters = @sue.send(Server.crew.list(@id)).filter(it => it.qualifies)
  Server.ballot.open(@id, Seen.of(voters.map(it => it.id)), last_day)
}

pub fn Scene.vote(self, member: Member, choice: Pattern) {
  member.client.send(Server.ballot.vote(@id, choice))
}

// Returns what the caller is told, or "accepted" if the call isn't refused.
pub fn answer<T: Owned>(caller: TestClient, call: ExportCall<T>) -> Text {
  _ = caller.send(call) catch refusal {
    // A change that only `State.rules` stops gets a 500, with no reason.
    expect refusal.kind is :invalid | :forbidden | :not_found
    return refusal.message
  }

  "accepted"
}

// Makes the calls at the same time, and returns their answers. The scene is played again for other
// orders in which they could run.
pub fn race<T: Owned>(racing: [(TestClient, ExportCall<T>)]) -> List<Text> {
  simulate(only: [], () => tasks.map_index(racing.size, i => answer(racing[i].0, racing[i].1)))
}

// The dialogs in which a supervisor picks handlers.
pub table Picker | button: Str     | field: Str {
  crew           | "Add handlers"  | "Handlers"
  move           | "Move handlers" | "Handlers"
  cover          | "Add cover"     | "Handler"
}

// Opens the dialog, types the first word of an option, and chooses it.
pub fn pick_handler(tab: BrowserTab, picker: Picker, option: Str) {
  tab.click(picker.button)
  tab.type(picker.field, option.cut(' ').0.lower_ascii())
  tab.click(role(:option, option))
}

// ## Two teams that swap

pub const red = main_team
pub const blue: TeamId = 1

// Ann and Bo are in Red, which has the usual calendar. Cy and Di are in Blue, which has it the
// other way round. Ann and Cy have qualified, and Bo and Di each have 1 old day and 2 new.
pub fn swapped_trial() -> (Scene, Member) {
  (scene, di) = (running_trial(), handler("di"))
  (id, sue) = (scene.id, scene.sue)
  _ = sue.send(Server.teams.rename(id, red, Edit.of<Name>("Main", "Red")))
  expect sue.send(Server.teams.add(id, "Blue")) == blue
  sue.send(Server.crew.remove(id, scene.cy.id))
  sue.send(Server.crew.add(id, [scene.cy.id, di.id], blue))
  sue.send(Server.days.plan(id, :new, february(22), february(25), blue))
  sue.send(Server.days.plan(id, :old, february(26), march(2), blue))
  scene.work(scene.ann, [22, 23, 26, 27])
  scene.work(scene.bo, [22, 26, 27])
  for day in [22, 23, 26, 27] { sue.send(scene.tick(scene.cy, february(day), team: blue)) }
  for day in [22, 23, 26] { sue.send(scene.tick(di, february(day), team: blue)) }
  (scene, di)
}

pub fn Scene.covering(self, member: Member, team: TeamId, date: Date) -> ExportCall<()> {
  Server.attendance.add_cover(@id, date, usual_pattern(team, date), team, member.id)
}

pub fn Scene.moving(self, members: [Member], team: TeamId, from: Date?) -> ExportCall<()> {
  Server.crew.move_to(@id, members.map(member => member.id), team, from)
}

pub fn Scene.days_worked(self, member: Member) -> Counts {
  member.client.send(Server.trials.one(@id)).my_days
}

// A team's calendar, as in "22 old, 23 new".
pub fn Scene.calendar(self, team: TeamId) -> Text {
  planned = @sue.send(Server.days.list(@id)).filter(day => day.team.id == team)
  planned.map(day => "{day.date.day} {day.pattern.name}").join(", ")
}
