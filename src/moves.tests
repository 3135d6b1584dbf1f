// Moving handlers between teams.
import calls { Seen }
import test_tabs { css }
import time { Date }
import server/scenarios { kill, start }
import ../share/note { Note }
import ../share/pattern { Counts }
import ../share/terms { Name }
import ./crew
import ./days
import ./main { play }
import ./reports
import ./scenes { answer, blue, february, handler, march, pick_handler, race, red, swapped_trial }
import ./teams
import ./trials

with scenarios

test "a handler who is moved keeps their record, and makes up a day with their new team"
    with test_tabs {
  play(() => {
    (scene, _) = swapped_trial()
    office = scene.open(scene.sue, "/crew")
    pick_handler(office, :move, "bo")
    office.type("Team", "{blue}")
    expect office.value("First day in that team") == "2027-03-01"
    office.click("Move")
    expect office.texts(css("tbody .team")) == ["Red", "Blue", "Blue", "Blue"]
    expect office.texts(css(".moves")) == ["Red, then Blue from Mar 1"]
    expect scene.days_worked(scene.bo) == Counts { old: 1, new: 2 }

    phone = scene.open(scene.bo.client, "/days")
    expect phone.texts(css("a.tile.pattern-new b")) == ["Feb 26", "Feb 27", "Feb 28"]
    expect phone.texts(css("a.tile.pattern-old b"))[4..] == ["Mar 1", "Mar 2"]
    phone.click(css(".tile[aria-current]"))
    expect phone.texts(css(".teams [aria-current]")) == ["Blue"]
    phone.click("Previous day")
    expect phone.texts(css(".teams [aria-current]")) == ["Red"]
    expect scene.roll(red, march(1)) == "ann" and scene.roll(blue, march(1)) == "bo, cy, di"
    expect scene.roll(red, february(27)) == "ann ✓, bo ✓"

    scene.sue.send(scene.tick(scene.bo, march(1), team: blue))
    expect scene.bo.client.send(Server.trials.one(scene.id)).i_qualify
    expect answer(scene.sue, scene.moving([scene.bo], red, march(1)))
      == "bo is recorded as working on 2027-03-01, so their team that day can't change."
    scene.sue.send(scene.moving([scene.bo], red, march(2)))
    kill()
    start([])
    expect scene.bo.client.send(Server.trials.one(scene.id)).i_qualify
    phone.visit("/trials/{scene.id}/crew")
    expect phone.texts(css(".moves")) == ["Red, then Blue from Mar 1, then Red from Mar 2"]
    expect phone.texts(css("tbody .team"))[1] == "Blue" and not phone.is_visible("Move handlers")
  })
}

test "a move is refused whole if it would change a recorded day, and else replaces later moves" {
  play(() => {
    (scene, _) = swapped_trial()
    scene.work(scene.ann, [28])
    before = scene.sue.send(Server.crew.list(scene.id))
    for pair in [[scene.ann, scene.bo], [scene.bo, scene.ann]] {
      expect answer(scene.sue, scene.moving(pair, blue, february(28)))
        .starts_with("ann is recorded as working on 2027-02-28")
    }

    expect answer(scene.sue, scene.moving([scene.bo], blue, none))
      .starts_with("bo is recorded as working on 2027-02-22")
    expect answer(scene.sue, scene.moving([scene.bo, handler("ed")], blue, march(1)))
      == "That person isn't on this crew."
    expect answer(scene.sue, scene.moving([scene.bo], 9, march(1)))
      .starts_with("There's no such team.")
    expect scene.sue.send(Server.crew.list(scene.id)) == before

    scene.sue.send(scene.moving([scene.bo], blue, february(28)))
    expect scene.roll(blue, february(28)) == "bo, cy, di"
    scene.sue.send(scene.moving([scene.bo], red, february(24)))
    expect scene.sue.send(Server.crew.list(scene.id)) == before
    expect answer(scene.ann.client, scene.moving([scene.bo], blue, march(2)))
      == "Only a supervisor can do that."
  })
}

test "an unanswered report holds its sender's team and that team's day, and no other"
    with test_tabs {
  play(() => {
    ((scene, _), date) = (swapped_trial(), february(28))
    scene.bo.client.send(Server.reports.send(scene.id, date))
    office = scene.open(scene.sue)
    expect answer(scene.sue, scene.moving([scene.bo], blue, date))
      == "bo has reported 2027-02-28. Answer that before you change their team that day."
    for team in [some(red), none] {
      expect answer(scene.sue, Server.days.plan(scene.id, none, date, date, team))
        .starts_with("A handler has reported 2027-02-28.")
    }

    scene.sue.send(Server.days.plan(scene.id, none, date, date, blue))
    scene.sue.send(scene.moving([scene.bo], blue, march(1)))
    office.reload()
    expect office.texts(css(".report"))
      == ["bo says they worked Sunday, Feb 28 in Red, on the new pattern."]
    office.click("Add Sunday, Feb 28 for bo")
    expect scene.days_worked(scene.bo) == Counts { old: 1, new: 3 }

    scene.bo.client.send(Server.reports.send(scene.id, march(1)))
    office.reload()
    office.click("Add Monday, Mar 1 for bo")
    expect scene.days_worked(scene.bo) == Counts { old: 2, new: 3 }
  })
}

test "a declined report doesn't stop a move, and its date can't be reported again" {
  play(() => {
    ((scene, _), date) = (swapped_trial(), february(28))
    scene.bo.client.send(Server.reports.send(scene.id, date))
    scene.sue.send(Server.reports.decline(scene.id, date, scene.bo.id))
    scene.sue.send(scene.moving([scene.bo], blue, date))
    expect answer(scene.bo.client, Server.reports.send(scene.id, date))
      == "You've already reported that day."
  })
}

test "notes are compared by their author's own days, whatever happens to those" with test_tabs {
  play(() => {
    (scene, _) = swapped_trial()
    for (member, easier) in [(scene.ann, "new"), (scene.cy, "old")] {
      scene.note(member, february(22), Note { tiredness: :spent })
      scene.note(member, february(26), Note { tiredness: :fine })
      expect scene.open(member.client, "/notes")
        .is_visible("You found the {easier} pattern less tiring")
    }

    scene.note(scene.bo, february(22), Note { tiredness: :drained })
    scene.note(scene.bo, february(26), Note { tiredness: :fine })
    scene.note(scene.bo, march(1), Note { tiredness: :fresh })
    phone = scene.open(scene.bo.client, "/notes")
    expect phone.texts(css(".average")) == ["4.0", "1.5"]
    scene.sue.send(scene.moving([scene.bo], blue, march(1)))
    phone.reload()
    expect phone.texts(css(".average")) == ["2.5", "2.0"]
    scene.sue.send(Server.days.plan(scene.id, none, march(1), march(1), blue))
    phone.reload()
    expect phone.texts(css(".average")) == ["4.0", "2.0"]
    expect phone.texts(css(".note b"))[0] == "1 · Fresh"
    expect phone.is_visible("This is no longer one of your trial days, so it isn't compared.")
  })
}

test "a team isn't removed while somebody is in it on any date, past or future" {
  play(() => {
    (scene, di) = swapped_trial()
    refusal = "Somebody is in that team on some date, so it can't be removed."
    scene.sue.send(scene.moving([scene.cy, di], red, february(28)))
    expect answer(scene.sue, Server.teams.remove(scene.id, blue, Seen.of<Name>("Blue"))) == refusal

    green = scene.sue.send(Server.teams.add(scene.id, "Green"))
    removal = Server.teams.remove(scene.id, green, Seen.of<Name>("Green"))
    scene.sue.send(scene.moving([di], green, Date { year: 9999, month: 12, day: 31 }))
    expect answer(scene.sue, removal) == refusal
    scene.sue.send(scene.moving([di], red, march(9)))
    expect answer(scene.sue, removal) == "accepted"
  })
}

test "if a move races a tick, a report or its team's removal, only one of them is saved" {
  rival = each(0..3)
  play(() => {
    (scene, _) = swapped_trial()
    green = scene.sue.send(Server.teams.add(scene.id, "Green"))
    racing = [
      (scene.sue, scene.moving([scene.bo], green, march(1))),
      [
        (scene.sue, scene.tick(scene.bo, march(1))),
        (scene.bo.client, Server.reports.send(scene.id, march(1))),
        (scene.sue, Server.teams.remove(scene.id, green, Seen.of<Name>("Green"))),
      ][rival],
    ]
    answers = race(racing)
    expect answers.count(it => it == "accepted") == 1
    expect scene.roll(red, march(1)).contains("bo") == (answers[0] != "accepted")
  })
}
