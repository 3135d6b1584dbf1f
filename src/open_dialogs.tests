// The page can change under an open dialog or question. What's saved then has to be what its user
// was looking at, or nothing.
import calls { Edit, Seen }
import test_tabs { BrowserTab, css }
import server/scenarios { TestClient, wait }
import ../share/pattern { Pattern }
import ../share/team { TeamId, main_team }
import ../share/terms { Name, Terms }
import ./account { signed_in }
import ./crew
import ./days
import ./main { play }
import ./people { id_of, invited }
import ./scenes {
  Scene, answer, blue, february, handler, march, pick_handler, red, running_trial, swapped_trial,
  usual_terms,
}
import ./teams
import ./trials

with scenarios, test_tabs

// ## Another roll comes

pub type Arrival = other_team | next_day | back | day_planned_for_first_team

// Blue's roll for February 24, on which Cy is ticked and Di isn't.
pub fn half_taken_roll() -> (Scene, BrowserTab) {
  (scene, _) = swapped_trial()
  scene.sue.send(scene.tick(scene.cy, february(24), team: blue))
  tab = scene.open(scene.sue, "/days/2027-02-24?team={red}")
  tab.click("Blue")
  (scene, tab)
}

pub fn shown_roll(tab: BrowserTab) -> List<Text> {
  tab.texts(css(".headline, .teams [aria-current]"))
}

// Each of a roll's buttons that opens something has a test that calls this, with its other tests.
pub fn expect_to_go_with_its_roll(button: Str, arrival: Arrival) {
  play(() => {
    (scene, tab) = half_taken_roll()
    if arrival is :day_planned_for_first_team {
      scene.sue.send(Server.days.plan(scene.id, none, february(24), february(24), red))
      tab.visit("/trials/{scene.id}/days/2027-02-24")
    }

    if arrival is :other_team | :next_day {
      tab.set_network(:late_reply(1s), only: "attendance/roll")
      tab.click(if arrival is :other_team { "Red" } else { "Next day" })
    }

    tab.click(button)
    expect shown_roll(tab) == ["Wednesday, Feb 24", "Blue"] and tab.is_visible(css("dialog"))
    if arrival is :back { tab.back() }
    scene.sue.send(Server.days.plan(scene.id, :old, february(24), february(24), red))
    before = scene.sue.send(Server.days.list(scene.id))
    wait(5s)
    expect shown_roll(tab) != ["Wednesday, Feb 24", "Blue"]
    expect not tab.is_visible(css("dialog"))
    expect scene.sue.send(Server.days.list(scene.id)) == before
  })
}

// ## Someone else works meanwhile

test "the dates in an open \"Plan days\" stay as they were when someone else plans" {
  play(() => {
    ((scene, _), (tom, _)) = (swapped_trial(), invited("tom", :supervisor))
    tab = scene.open(scene.sue, "/days")
    tab.click("Plan days")
    tab.type("First day", "2027-03-04")
    tom.send(Server.days.plan(scene.id, :new, march(10), march(23), red))
    wait(5s)
    expect tab.texts(css(".day-count")) == ["4 days", "19 days"]
    expect tab.value("Last day") == "2027-03-09"
    tab.click("Save")
    planned = List.filled_by(20, i => "{i + 4} {if i + 4 <= 9 { "old" } else { "new" }}")
    expect scene.calendar(red).ends_with("1 new, 2 new, {planned.join(", ")}")

    tab.click("Plan days")
    expect tab.value("First day") == "2027-03-24" and tab.value("Last day") == "2027-03-30"
  })
}

test "an open \"Plan days\" gets a list of teams when a second is added, with the first chosen" {
  play(() => {
    (scene, (tom, _)) = (running_trial(), invited("tom", :supervisor))
    before = scene.calendar(main_team)
    tab = scene.open(scene.sue, "/days")
    tab.click("Plan days")
    expect not tab.is_visible(css("select[name=team]"))
    green = tom.send(Server.teams.add(scene.id, "Green"))
    wait(5s)
    expect tab.is_visible(css("select[name=team]")) and tab.value("Team") == "{main_team}"
    tab.click("Save")
    expect scene.calendar(main_team) == "{before}, 3 old, 4 old, 5 old, 6 old, 7 old, 8 old, 9 old"
    expect scene.calendar(green) == ""
  })
}

table Form | screen: Str | button: Str      | fields: List<Text> {
  plan     | "/days"     | "Plan days"      | ["First day", "Last day", "Pattern"]
  move     | "/crew"     | "Move handlers"  | ["First day in that team"]
  invite   | "/people"   | "Invite someone" | ["Their role"]
}

type DayOfMarch = Int where 1 <= it <= 20

// What can happen while Sue has a dialog open. A team is given by its place, from the newest.
type Event =
  | plan(team: u8?, DayOfMarch, DayOfMarch, Pattern?)
  | add_team
  | rename_team(u8)
  | remove_team(u8)
  | midnight
  | demotion

type Events = List<Event> where 1 <= it.size <= 8

// Sue is an admin, and it's a minute or two before midnight at the airport.
fn late_evening(team_count: Int) -> Scene {
  scene = running_trial(Terms { ..usual_terms, zone: "Pacific/Marquesas" })
  names: List<Name> = ["Blue", "Green"]
  for name in names[..team_count - 1] { _ = scene.sue.send(Server.teams.add(scene.id, name)) }
  admin = signed_in("admin")
  admin.send(Server.people.set_role(id_of(admin, "sue"), :admin))
  wait(28m)
  scene
}

fn happen(scene: Scene, event: Event) {
  admin = signed_in("admin")
  existing = admin.send(Server.trials.one(scene.id)).teams.reversed()
  new_name = Name.of("Team {Clock.now()}") else panic("it's short")
  match event {
    :plan(place, a, b, pattern) => {
      team = place.map(it => existing[it % existing.size].id)
      admin.send(Server.days.plan(scene.id, pattern, march(min(a, b)), march(max(a, b)), team))
    }
    :add_team => _ = admin.send(Server.teams.add(scene.id, new_name))
    :rename_team(place) => {
      team = existing[place % existing.size]
      _ = admin.send(Server.teams.rename(scene.id, team.id, Edit.of(team.name, new_name)))
    }
    :remove_team(place) => {
      team = existing[place % existing.size]
      _ = answer(admin, Server.teams.remove(scene.id, team.id, Seen.of(team.name)))
    }
    :midnight => {
      wait(2m)
      _ = admin.send(Server.trials.create(usual_terms))  // Any change has the page ask again.
    }
    :demotion => admin.send(Server.people.set_role(id_of(admin, "sue"), :supervisor))
  }

  wait(5s)
}

test "an open dialog's fields change only when its user changes them" (events: Events) {
  set_time_limit(10m)
  expect_fields_to_stay(events)
}

test "midnight doesn't change a move's date, or a demotion an invitation's role" {
  expect_fields_to_stay([:midnight, :demotion])
}

fn expect_fields_to_stay(events: [Event]) {
  play(() => {
    scene = late_evening(team_count: 2)
    tabs = Form.all.map(form => {
      tab = if form is :invite {
        scene.sue.open_tab(form.screen)
      } else {
        scene.open(scene.sue, form.screen)
      }

      tab.click(form.button)
      if form is :invite { tab.type("Their role", "supervisor") }
      tab
    })

    entered = entries(tabs)
    for event in events {
      happen(scene, event)
      expect entries(tabs) == entered
    }
  })
}

fn entries(tabs: [BrowserTab]) -> List<List<Text>> {
  List.filled_by(tabs.size, i => Form.all[i].fields.map(label => tabs[i].value(label)))
}

// ## A team that's removed under an open dialog

const ed_option = "ed (ed@example.com)"
const gone = "There's no such team. It may have been removed."

fn remove_green(scene: Scene, tom: TestClient, green: TeamId) {
  tom.send(Server.teams.remove(scene.id, green, Seen.of<Name>("Green")))
  wait(5s)
}

fn enter_plan(tab: BrowserTab, first: Str, last: Str, pattern: Str) {
  tab.type("First day", first)
  tab.type("Last day", last)
  tab.type("Pattern", pattern)
}

test "a plan for a removed team is refused, until another team is chosen" {
  play(() => {
    ((scene, _), (tom, _)) = (swapped_trial(), invited("tom", :supervisor))
    before = (scene.calendar(red), scene.calendar(blue))
    green = scene.sue.send(Server.teams.add(scene.id, "Green"))
    tab = scene.open(scene.sue, "/days?team={green}")
    tab.click("Plan days")
    enter_plan(tab, "2027-02-28", "2027-03-02", "")
    remove_green(scene, tom, green)
    tab.click("Save")
    expect (scene.calendar(red), scene.calendar(blue)) == before
    expect tab.has_text(css("dialog"), gone)

    tab.type("Team", "{blue}")
    tab.click("Save")
    expect scene.calendar(red) == before.0 and scene.calendar(blue).ends_with("26 old, 27 old")
  })
}

test "the one team that's left doesn't get a removed team's plan or handler" {
  play(() => {
    (scene, (tom, _), _) = (running_trial(), invited("tom", :supervisor), handler("ed"))
    before = scene.calendar(main_team)
    green = scene.sue.send(Server.teams.add(scene.id, "Green"))
    tab = scene.open(scene.sue, "/days")
    tab.click("Plan days")
    tab.type("Team", "{green}")
    enter_plan(tab, "2027-02-22", "2027-02-25", "new")
    remove_green(scene, tom, green)
    tab.click("Save")
    expect scene.calendar(main_team) == before and tab.has_text(css("dialog"), gone)
    tab.click("Cancel")

    green_again = scene.sue.send(Server.teams.add(scene.id, "Green"))
    tab.click("Crew")
    pick_handler(tab, :crew, ed_option)
    tab.type("Team", "{green_again}")
    remove_green(scene, tom, green_again)
    tab.click("Add")
    expect tom.send(Server.crew.list(scene.id)).size == 3 and tab.has_text(css("dialog"), gone)
    tab.click("Cancel")

    pick_handler(tab, :crew, ed_option)
    expect tab.count(css("dialog select")) == 0
    tab.click("Add")
    expect tab.texts(css("tbody .name, tbody .team"))[6..] == ["ed", "Main"]
  })
}

type TeamCount = Int where 1 <= it <= 3

// Sue fills in each dialog that has a team, for the newest one, and saves after the events.
test "a save goes to the team that was chosen or offered, or else says that it's gone" (
  team_count: TeamCount,
  events: Events,
) {
  set_time_limit(10m)
  play(() => {
    (scene, team, ed) = (late_evening(team_count), team_count - 1, handler("ed"))
    offered = scene.open(scene.sue, "/days?team={team}")
    offered.click("Plan days")
    enter_plan(offered, "2027-02-01", "2027-02-01", "old")
    picked = scene.open(scene.sue, "/days")
    picked.click("Plan days")
    enter_plan(picked, "2027-02-02", "2027-02-02", "old")
    adding = scene.open(scene.sue, "/crew")
    pick_handler(adding, :crew, ed_option)
    var saves: List<(BrowserTab, Text)> = [(offered, "Save"), (picked, "Save"), (adding, "Add")]
    if team_count > 1 {
      moving = scene.open(scene.sue, "/crew")
      pick_handler(moving, :move, "bo")
      moving.click("From the start")
      for tab in [picked, adding, moving] { tab.type("Team", "{team}") }
      saves.push((moving, "Move"))
    }

    for event in events { happen(scene, event) }
    name = scene.sue.send(Server.trials.one(scene.id)).teams.first_where(it => it.id == team)?.name
    for (tab, button) in saves {
      tab.click(button)
      expect tab.texts(css("dialog")).map(text => text.contains(gone))
        == if name is none { [true] } else { [] }
    }

    planned = scene.sue.send(Server.days.list(scene.id)).filter(day => day.date <= february(2))
    expect planned.map(day => day.team.id) == if name is none { [] } else { [team, team] }
    handlers = scene.sue.send(Server.crew.list(scene.id))
    expect handlers.first_where(it => it.id == ed.id)?.team == name
    main_name = handlers.first_where(it => it.id == scene.ann.id)?.team
    expect handlers.first_where(it => it.id == scene.bo.id)?.team
      == if name is none { main_name } else { name }
  })
}
