// Moving handlers between teams.
import calls { Seen }
import test_tabs { css }
import server/scenarios { kill, start }
import ../share/pattern { Counts }
import ../share/terms { Name }
import ./crew
import ./main { play }
import ./reports
import ./scenes { answer, blue, february, handler, march, pick_handler, race, red, swapped_trial }
import ./teams
import ./trials

with scenarios

test "a handler who is moved keeps their record, and makes up a day with their new team"
    with test_tabs {
  play(() => {
    (scene, _) = swapped_trial()
    office = scene.open(scene.sue, "/crew")
    pick_handler(office, :move, "bo")
    office.type("Team", "{blue}")
    expect office.value("First day in that team") == "2027-03-01"
    office.click("Move")
    expect office.texts(css("tbody .team")) == ["Red", "Blue", "Blue", "Blue"]
    expect office.texts(css(".moves")) == ["Red, then Blue from Mar 1"]
    expect scene.days_worked(scene.bo) == Counts { old: 1, new: 2 }

    phone = scene.open(scene.bo.client, "/days")
    expect phone.texts(css("a.tile.pattern-new b")) == ["Feb 26", "Feb 27", "Feb 28"]
    expect phone.texts(css("a.tile.pattern-old b"))[4..] == ["Mar 1", "Mar 2"]
    phone.click(css(".tile[aria-current]"))
    expect phone.texts(css(".teams [aria-current]")) == ["Blue"]
    phone.click("Previous day")
    expect phone.texts(css(".teams [aria-current]")) == ["Red"]
    expect scene.roll(red, march(1)) == "ann" and scene.roll(blue, march(1)) == "bo, cy, di"
    expect scene.roll(red, february(27)) == "ann ✓, bo ✓"

    scene.sue.send(scene.tick(scene.bo, march(1), team: blue))
    expect scene.bo.client.send(Server.trials.one(scene.id)).i_qualify
    expect answer(scene.sue, scene.moving([scene.bo], red, march(1)))
      == "bo is recorded as working on 2027-03-01, so their team that day can't change."
    scene.sue.send(scene.moving([scene.bo], red, march(2)))
    kill()
    start([])
    expect scene.bo.client.send(Server.trials.one(scene.id)).i_qualify
    phone.visit("/trials/{scene.id}/crew")
    expect phone.texts(css(".moves")) == ["Red, then Blue from Mar 1, then Red from Mar 2"]
    expect phone.texts(css("tbody .team"))[1] == "Blue" and not phone.is_visible("Move handlers")
  })
}

test "a move's date is still there after ticking and unticking \"From the start\"" with test_tabs {
  play(() => {
    (scene, _) = swapped_trial()
    tab = scene.open(scene.sue, "/crew")
    tab.click("Move handlers")
    tab.type("First day in that team", "2027-03-08")
    for _ in 0..2 { tab.click("From the start") }
    expect tab.value("First day in that team") == "2027-03-08"
  })
}

test "a move is refused whole if it would change a recorded day, and else replaces later moves" {
  play(() => {
    (scene, _) = swapped_trial()
    scene.work(scene.ann, [28])
    before = scene.sue.send(Server.crew.list(scene.id))
    for pair in [[scene.ann, scene.bo], [scene.bo, scene.ann]] {
      expect answer(scene.sue, scene.moving(pair, blue, february(28)))
        .starts_with("ann is recorded as working on 2027-02-28")
    }

    expect answer(scene.sue, scene.moving([scene.bo], blue, none))
      .starts_with("bo is recorded as working on 2027-02-22")
    expect answer(scene.sue, scene.moving([scene.bo, handler("ed")], blue, march(1)))
      == "That person isn't on this crew."
    expect answer(scene.sue, scene.moving([scene.bo], 9, march(1)))
      .starts_with("There's no such team.")
    expect scene.sue.send(Server.crew.list(scene.id)) == before

    scene.sue.send(scene.moving([scene.bo], blue, february(28)))
    expect scene.roll(blue, february(28)) == "bo, cy, di"
    scene.sue.send(scene.moving([scene.bo], red, february(24)))
    expect scene.sue.send(Server.crew.list(scene.id)) == before
    expect answer(scene.ann.client, scene.moving([scene.bo], blue, march(2)))
      == "Only a supervisor can do that."
  })
}

test "if a move races a tick, a report or its team's removal, only one of them is saved" {
  rival = each(0..3)
  play(() => {
    (scene, _) = swapped_trial()
    green = scene.sue.send(Server.teams.add(scene.id, "Green"))
    racing = [
      (scene.sue, scene.moving([scene.bo], green, march(1))),
      [
        (scene.sue, scene.tick(scene.bo, march(1))),
        (scene.bo.client, Server.reports.send(scene.id, march(1))),
        (scene.sue, Server.teams.remove(scene.id, green, Seen.of<Name>("Green"))),
      ][rival],
    ]
    answers = race(racing)
    expect answers.count(it => it == "accepted") == 1
    expect scene.roll(red, march(1)).contains("bo") == (answers[0] != "accepted")
  })
}
