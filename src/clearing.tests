// Clearing a roll. Every test of "Clear" is here, though paper_rota.tests mixes it with other
// changes.
import test_tabs { css }
import time { Date }
import server/scenarios { wait }
import ../share/pattern { Counts }
import ../share/team { TeamId, main_team }
import ./account { signed_in }
import ./attendance
import ./crew
import ./days
import ./main { play }
import ./open_dialogs { Arrival, expect_to_go_with_its_roll }
import ./people { invited }
import ./scenes {
  Member, Scene, answer, blue, february, handler, march, planned_trial, race, red, running_trial,
  swapped_trial,
}
import ./teams
import ./trials

with scenarios

test "with one team, \"Clear\" unticks the whole crew" with test_tabs {
  play(() => {
    scene = running_trial()
    tab = scene.open(scene.sue, "/days/2027-03-01")
    for name in ["ann", "cy"] { tab.click("{name} worked") }
    for button in ["Next day", "Previous day", "Clear", "Clear it"] { tab.click(button) }
    expect scene.roll(main_team, march(1)) == "ann, bo, cy"
  })
}

test "\"Clear\" leaves another team's roll for that date as it was" with test_tabs {
  play(() => {
    (scene, _) = swapped_trial()
    tab = scene.open(scene.sue, "/days/2027-02-22?team={red}")
    tab.click("Clear")
    tab.click("Clear it")
    expect scene.roll(red, february(22)) == "ann, bo"
    expect scene.roll(blue, february(22)) == "cy ✓, di ✓"
  })
}

test "\"Clear\" ends a cover, and leaves its handler unticked in their own team" with test_tabs {
  play(() => {
    ((scene, di), date) = (swapped_trial(), february(24))
    scene.sue.send(scene.covering(di, red, date))
    for member in [scene.ann, scene.bo] { scene.work(member, [24]) }
    tab = scene.open(scene.sue, "/days/2027-02-24?team={red}")
    tab.click("Clear")
    tab.click("Clear it")
    expect scene.roll(red, date) == "ann, bo" and scene.roll(blue, date) == "cy, di"
  })
}

// ## Refusals

test "a roll is cleared only by someone who may tick it, and not once the ballot has opened" {
  play(() => {
    (scene, _) = swapped_trial()
    clearing = Server.attendance.clear(scene.id, february(22), red)
    expect answer(scene.bo.client, clearing) == "Only a supervisor can do that."
    signed_in("admin").send(Server.people.set_role(scene.bo.id, :supervisor))
    expect answer(scene.bo.client, clearing)
      == "You're on this trial's crew, so another supervisor has to run it."
    scene.sue.send(scene.opening(march(3)))
    expect answer(scene.sue, clearing) == "The ballot has opened, so this trial's record is locked."
    expect scene.roll(red, february(22)) == "ann ✓, bo ✓"
  })
}

test "a roll is cleared only on one of its team's days that has begun" {
  play(() => {
    (scene, _) = swapped_trial()
    green = scene.sue.send(Server.teams.add(scene.id, "Green"))
    for (team, date, refusal) in [
      (red, march(2), "That day hasn't begun yet."),
      (red, february(1), "That isn't a trial day."),
      (green, february(22), "That isn't a trial day for this team."),
      (green, march(2), "That day hasn't begun yet."),
    ] {
      expect answer(scene.sue, Server.attendance.clear(scene.id, date, team)) == refusal
    }
  })
}

test "a roll isn't cleared before the trial starts, and its page says why" with test_tabs {
  play(() => {
    scene = planned_trial()
    expect answer(scene.sue, Server.attendance.clear(scene.id, february(22), red))
      == "The trial hasn't started yet."
    expect scene.open(scene.sue, "/days/2027-02-22").texts(css(".empty"))
      == ["Attendance can be recorded once the trial has started."]
  })
}

// ## When another roll comes

test "the question about clearing a roll is dropped when another team's roll comes" with test_tabs {
  play(() => {
    (scene, _) = swapped_trial()
    tab = scene.open(scene.sue, "/days/2027-02-22?team={red}")
    tab.set_network(:late_reply(1s), only: "attendance/roll")
    tab.click("Blue")
    tab.click("Clear")
    expect tab.is_visible("Clear this day's roll?")
    wait(2s)
    expect tab.texts(css(".teams [aria-current], .roll .name")) == ["Blue", "cy", "di"]
    expect not tab.is_visible(css("dialog")) and tab.is_visible("2 of 2 worked")
    expect tab.screen().contains("This page changed before you could answer")
    expect scene.roll(red, february(22)) == "ann ✓, bo ✓"
    expect scene.sue.send(Server.trials.one(scene.id)).qualified_count == 2

    tab.click("Clear")
    tab.click("Clear it")
    expect tab.is_visible("0 of 2 worked")
    expect scene.days_worked(scene.cy) == Counts { old: 2, new: 1 }
    expect scene.days_worked(scene.ann) == Counts { old: 2, new: 2 }
  })
}

test "the question about clearing goes when another roll comes, however it comes" with test_tabs {
  set_time_limit(10m)
  expect_to_go_with_its_roll("Clear", each(Arrival.all))
}

// ## While another supervisor works

test "a roll is cleared even if its pattern changed meanwhile, and it keeps the new one"
    with test_tabs {
  play(() => {
    ((scene, _), (tom, _), date) = (swapped_trial(), invited("tom", :supervisor), february(24))
    tab = scene.open(scene.sue, "/days/2027-02-24?team={red}")
    tab.click("Clear")
    tom.send(Server.days.plan(scene.id, :new, date, date, red))
    tom.send(Server.attendance.record(scene.id, date, :new, [scene.ann.id], true, red))
    expect scene.days_worked(scene.ann) == Counts { old: 2, new: 3 }
    wait(5s)
    tab.click("Clear it")
    expect tab.is_visible("0 of 2 worked")
    expect scene.days_worked(scene.ann) == Counts { old: 2, new: 2 }
    expect scene.calendar(red).starts_with("22 old, 23 old, 24 new, 25 old")
  })
}

test "clearing a roll ends a cover that was added meanwhile, whether or not it was shown"
    with test_tabs {
  is_behind = each(false, true)
  play(() => {
    ((scene, di), (tom, _), date) = (swapped_trial(), invited("tom", :supervisor), february(24))
    tab = scene.open(scene.sue, "/days/2027-02-24?team={red}")
    tab.click("ann worked")
    tab.click("Clear")
    if is_behind { tab.set_network(:offline) }
    tom.send(scene.tick(scene.bo, date))
    tom.send(scene.covering(di, red, date))
    wait(3s)
    expect tab.is_visible(if is_behind { "1 of 2 worked" } else { "3 of 3 worked" })
    tab.click("Clear it")
    tab.set_network(:ok)
    wait(10s)
    expect scene.roll(red, date) == "ann, bo" and scene.roll(blue, date) == "cy, di"
    expect tab.is_visible("0 of 2 worked")
    for member in [scene.bo, di] {
      expect scene.days_worked(member) == Counts { old: 1, new: 2 }
    }
  })
}

type Handler = Int where 0 <= it <= 3

// What Tom does on February 24. Any of it may be refused.
type RollChange =
  | tick(Handler, on_red: Bool, has_worked: Bool)
  | cover(Handler, on_red: Bool)
  | move(Handler, to_red: Bool)

type RollChanges = List<RollChange> where it.size <= 8

fn change_rolls(scene: Scene, people: [Member], changes: [RollChange]) {
  (tom, date) = (signed_in("admin"), february(24))
  for change in changes {
    _ = answer(tom, match change {
      :tick(who, on_red, has_worked) =>
        scene.tick(people[who], date, has_worked, if on_red { red } else { blue })
      :cover(who, on_red) => scene.covering(people[who], if on_red { red } else { blue }, date)
      :move(who, to_red) => scene.moving([people[who]], if to_red { red } else { blue }, date)
    })
  }
}

// Who is ticked on each roll but Red's for February 24.
fn other_ticks(scene: Scene) -> List<(Date, TeamId, Text)> {
  listed = scene.sue.send(Server.days.list(scene.id))
  listed
    .filter(day => day.worker_count > 0 and (day.date, day.team.id) != (february(24), red))
    .flat_map(day => {
      lines = scene.sue.send(Server.attendance.roll(scene.id, day.date, day.team.id)).lines
      lines.filter(line => line.has_worked).map(line => (day.date, day.team.id, line.name))
    })
}

test "\"Clear\" leaves nobody ticked or covering, and other rolls alone, whatever came meanwhile" (
  earlier: RollChanges,
  meanwhile: RollChanges,
  is_behind: Bool,
) with test_tabs {
  set_time_limit(10m)
  play(() => {
    (scene, di) = swapped_trial()

    // Ed and Flo have no days on record, so they can be moved. Ann keeps Red's roll from emptying.
    (ed, flo) = (handler("ed"), handler("flo"))
    scene.sue.send(Server.crew.add(scene.id, [ed.id], red))
    scene.sue.send(Server.crew.add(scene.id, [flo.id], blue))
    people = [di, flo, ed, scene.bo]
    change_rolls(scene, people, earlier)
    tab = scene.open(scene.sue, "/days/2027-02-24?team={red}")
    tab.click("Clear")
    if is_behind { tab.set_network(:offline) }
    change_rolls(scene, people, meanwhile)
    wait(3s)
    before = other_ticks(scene)
    tab.click("Clear it")
    tab.set_network(:ok)
    wait(10s)
    lines = scene.sue.send(Server.attendance.roll(scene.id, february(24), red)).lines
    expect lines.filter(line => line.has_worked or line.is_covering).map(line => line.name) == []
    expect other_ticks(scene) == before
  })
}

test "a clear that races a cover comes wholly before or after it, and spares another roll's tick" {
  play(() => {
    ((scene, di), date) = (swapped_trial(), february(24))
    scene.work(scene.ann, [24])
    racing = [
      Server.attendance.clear(scene.id, date, red),
      scene.covering(di, red, date),
      scene.tick(scene.cy, date, team: blue),
    ]
    expect race(racing.map(call => (scene.sue, call))).all(it => it == "accepted")
    expect (scene.roll(red, date), scene.roll(blue, date)) is ("ann, bo", "cy ✓, di")
      | ("ann, bo, di ✓ covering", "cy ✓")
  })
}
