import test_tabs { css }
import time { Date }
import server/scenarios { TestClient }
import ../share/team { main_team }
import ./account { signed_in }
import ./crew
import ./main { play }
import ./scenes {
  Scene, answer, blue, february, handler, march, pick_handler, planned_trial, race, red,
  running_trial, swapped_trial,
}
import ./trials
import ./people

with scenarios

const taken = "Another team already has that name."

fn team_names(scene: Scene) -> List<Text> {
  scene.ann.client.send(Server.trials.one(scene.id)).teams.map(team => team.name)
}

test "a team's name has to differ by more than case or spacing" {
  play(() => {
    scene = planned_trial()
    _ = scene.sue.send(Server.teams.rename(scene.id, main_team, Edit.of<Name>("Main", "Red")))
    zoe = scene.sue.send(Server.teams.add(scene.id, "Zo\u{eb} 1"))
    for name in [" red ", "RED", "R ed", "\u{a0}Red\u{200b}", "zo\u{cb}1", "Zoe\u{308}  1"] {
      expect (name, answer(scene.sue, Server.teams.add(scene.id, name))) == (name, taken)
    }

    expect answer(scene.sue, Server.teams.rename(scene.id, zoe, Edit.of<Name>("Zo\u{eb} 1", "red")))
      == taken
    _ = scene.sue.send(Server.teams.rename(scene.id, main_team, Edit.of<Name>("Red", "RED")))
    _ = scene.sue.send(Server.teams.add(scene.id, "Zoe 1"))
    expect team_names(scene) == ["RED", "Zo\u{eb} 1", "Zoe 1"]
  })
}

test "a trial has from 1 to 20 teams, even if two supervisors act at once" {
  is_adding = each(true, false)
  play(() => {
    (scene, admin) = (planned_trial(), signed_in("admin"))
    for member in [scene.ann, scene.bo, scene.cy] {
      scene.sue.send(Server.crew.remove(scene.id, member.id))
    }

    for n in 1..=(if is_adding { 18 } else { 1 }) {
      _ = scene.sue.send(Server.teams.add(scene.id, "Team {n}"))
    }

    bosses = [scene.sue, admin]
    answers = if is_adding {
      race([0, 1].map(i => (bosses[i], Server.teams.add(scene.id, "Extra {i}"))))
    } else {
      names: List<Name> = ["Main", "Team 1"]
      race([0, 1].map(i => (bosses[i], Server.teams.remove(scene.id, i, Seen.of(names[i])))))
    }

    refusal = if is_adding {
      "A trial can have up to 20 teams."
    } else {
      "A trial needs at least one team."
    }

    expect answers.sorted() == [refusal, "accepted"]
    expect admin.send(Server.trials.one(scene.id)).teams.size == if is_adding { 20 } else { 1 }
  })
}

test "a team isn't removed while somebody is in it on any date, past or future" {
  play(() => {
    (scene, di) = swapped_trial()
    refusal = "Somebody is in that team on some date, so it can't be removed."
    scene.sue.send(scene.moving([scene.cy, di], red, february(28)))
    expect answer(scene.sue, Server.teams.remove(scene.id, blue, Seen.of<Name>("Blue"))) == refusal

    green = scene.sue.send(Server.teams.add(scene.id, "Green"))
    removal = Server.teams.remove(scene.id, green, Seen.of<Name>("Green"))
    scene.sue.send(scene.moving([di], green, Date { year: 9999, month: 12, day: 31 }))
    expect answer(scene.sue, removal) == refusal
    scene.sue.send(scene.moving([di], red, march(9)))
    expect answer(scene.sue, removal) == "accepted"
  })
}

test "a page that's behind can't use a team that has gone, or remove one that was renamed" {
  play(() => {
    (scene, di) = (running_trial(), handler("di"))
    green = scene.sue.send(Server.teams.add(scene.id, "Green"))
    _ = scene.sue.send(Server.teams.rename(scene.id, green, Edit.of<Name>("Green", "Nights")))
    expect scene.sue.send(Server.teams.remove(scene.id, green, Seen.of<Name>("Green"))) fails e
      and e.code == "changed_elsewhere"
    scene.sue.send(Server.teams.remove(scene.id, green, Seen.of<Name>("Nights")))
    _ = scene.sue.send(Server.teams.add(scene.id, "Nights"))
    gone = "There's no such team. It may have been removed."
    expect answer(scene.sue, Server.crew.add(scene.id, [di.id], green)) == gone
    expect answer(scene.sue, Server.teams.rename(scene.id, green, Edit.of<Name>("Nights", "Days")))
      == gone
  })
}

test "teams are changed only by those who may change the calendar, and lock when it does" {
  is_voting = each(true, false)
  play(() => {
    scene = running_trial()
    expect scene.sue.send(Server.teams.add(scene.id, "Blue")) == blue
    signed_in("admin").send(Server.people.set_role(scene.bo.id, :supervisor))
    expect answers_to(scene.ann.client, scene.id) == ["Only a supervisor can do that."]
    expect answers_to(scene.bo.client, scene.id)
      == ["You're on this trial's crew, so another supervisor has to run it."]
    scene.work(scene.ann, [22, 23, 26, 27])
    scene.sue.send(
      if is_voting { scene.opening(march(3)) } else { Server.trials.call_off(scene.id) }
    )
    expect answers_to(scene.sue, scene.id) == [
      if is_voting {
        "The ballot has opened, so this trial's record is locked."
      } else {
        "This trial has been called off."
      },
    ]
  })
}

// The different answers that someone gets as they try each change to the team Blue.
fn answers_to(caller: TestClient, id: Text) -> List<Text> {
  Set.of([
    answer(caller, Server.teams.add(id, "Green")),
    answer(caller, Server.crew.move_to(id, [], blue, none)),
    answer(caller, Server.teams.rename(id, blue, Edit.of<Name>("Blue", "Navy"))),
    answer(caller, Server.teams.remove(id, blue, Seen.of<Name>("Blue"))),
  ]).keys()
}

test "a supervisor renames, adds, fills and removes teams, and the crew can see them"
    with test_tabs {
  play(() => {
    (scene, di) = (running_trial(), handler("di"))
    tab = scene.open(scene.sue, "/teams")
    expect tab.texts(css(".team b, .team small")) == ["Main", "ann, bo, cy"]
    expect not tab.is_visible("Remove Main")
    tab.click("Rename Main")
    tab.type("Name", "Red")
    tab.click("Save")
    tab.click("Add a team")
    tab.type("Name", " red ")
    tab.click("Add")
    expect tab.is_visible(taken)
    tab.type("Name", "b".repeat(61))
    tab.click("Add")
    expect tab.is_visible("Enter a name of up to 60 characters.")
    tab.type("Name", "Blue")
    tab.click("Add")

    tab.click("Crew")
    pick_handler(tab, :crew, "di (di@example.com)")
    tab.click("Add")
    expect tab.count(css("tbody .name")) == 3
    tab.type("Team", "1")
    tab.click("Add")
    expect tab.texts(css("tbody .team")) == ["Red", "Red", "Red", "Blue"]

    // Adding her again isn't a way to move her.
    scene.sue.send(Server.crew.add(scene.id, [di.id], main_team))
    phone = scene.open(di.client, "/teams")
    expect phone.texts(css(".team b, .team small")) == ["Red", "ann, bo, cy", "Blue", "di"]
    expect phone.count(css("section button")) == 0

    tab.click("Teams")
    tab.click("Remove Blue")
    tab.click("Remove it")
    expect tab.has_text(css("body"), "Somebody is in that team on some date")
    scene.sue.send(Server.crew.remove(scene.id, di.id))
    tab.click("Remove Blue")
    tab.click("Remove it")
    expect tab.texts(css(".team b")) == ["Red"]
  })
}
