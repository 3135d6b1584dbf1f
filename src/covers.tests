// Covering a shift for another team.
import calls { Seen }
import test_tabs { BrowserTab, css }
import server/scenarios { becomes_true, kill, start, wait }
import ../share/note { Note }
import ../share/pattern { Counts, Pattern }
import ../share/terms { Name }
import ./account { signed_in }
import ./crew
import ./days
import ./main { play }
import ./open_dialogs { Arrival, expect_to_go_with_its_roll }
import ./people
import ./reports
import ./scenes {
  answer, blue, february, handler, march, pick_handler, planned_trial, race, red, running_trial,
  swapped_trial,
}
import ./teams
import ./trials

with scenarios

test "a cover leaves a later move as it was" with test_tabs {
  play(() => {
    (scene, _) = swapped_trial()
    scene.sue.send(scene.moving([scene.bo], blue, march(2)))
    scene.sue.send(scene.covering(scene.bo, blue, february(28)))
    expect scene.days_worked(scene.bo) == Counts { old: 2, new: 2 }
    expect scene.roll(red, march(1)) == "ann, bo"
    expect scene.roll(blue, march(2)) == "bo, cy, di"
    expect scene.open(scene.sue, "/crew").texts(css(".moves")) == ["Red, then Blue from Mar 2"]
  })
}

test "a handler can cover, and keep a note, on a date that their own team doesn't work" {
  play(() => {
    ((scene, _), date) = (swapped_trial(), february(25))
    scene.sue.send(Server.days.plan(scene.id, none, date, date, blue))
    scene.sue.send(scene.covering(scene.cy, red, date))
    expect scene.days_worked(scene.cy) == Counts { old: 3, new: 2 }
    scene.note(scene.cy, date, Note { tiredness: :tired })
    expect answer(scene.cy.client, Server.reports.send(scene.id, date))
      == "That day is already on your record."
  })
}

test "a cover for today changes the handler's team today, and what they can still reach" {
  play(() => {
    (scene, di) = swapped_trial()
    scene.sue.send(Server.days.plan(scene.id, none, march(2), march(2), blue))
    expect scene.sue.send(Server.crew.list(scene.id)).last()?.outlook is some(:can_still_qualify)
    scene.sue.send(scene.covering(di, red, march(1)))
    shown = scene.sue.send(Server.crew.list(scene.id)).last() else panic("Di joined last")
    expect shown.team == "Red" and shown.first_team == "Blue" and shown.moves.is_empty()
    expect shown.days == Counts { old: 1, new: 3 } and shown.outlook is some(:needs_more_days)
  })
}

test "a cover is refused as a tick would be, and for someone off the crew or in their own team" {
  play(() => {
    ((scene, di), date) = (swapped_trial(), february(24))
    (sue, before) = (scene.sue, scene.sue.send(Server.crew.list(scene.id)))
    expect answer(scene.ann.client, scene.covering(di, red, date))
      == "Only a supervisor can do that."
    expect answer(sue, scene.covering(scene.bo, red, date))
      == "Red is bo's own team on 2027-02-24, so they can't cover for it."
    expect answer(sue, scene.covering(handler("ed"), red, date))
      == "That person isn't on this crew."
    expect answer(sue, scene.covering(di, red, march(2))) == "That day hasn't begun yet."
    expect answer(sue, scene.covering(di, red, february(1))) == "That isn't a trial day."
    expect answer(sue, scene.covering(di, 9, date)) == "That isn't a trial day for this team."
    signed_in("admin").send(Server.people.set_role(scene.ann.id, :supervisor))
    expect answer(scene.ann.client, scene.covering(di, red, date))
      == "You're on this trial's crew, so another supervisor has to run it."
    sue.send(Server.days.plan(scene.id, :new, date, date, red))
    expect answer(sue, scene.covering(di, red, date))
      == "That day has been changed to the new pattern. Check it, and try again."
    expect scene.days_worked(di) == Counts { old: 1, new: 2 }
    expect sue.send(Server.crew.list(scene.id)) == before
    expect scene.roll(red, date) == "ann, bo" and scene.roll(blue, date) == "cy, di"
  })
}

test "a cover is refused before the trial starts, and once it's called off" {
  play(() => {
    scene = planned_trial()
    expect scene.sue.send(Server.teams.add(scene.id, "Blue")) == blue
    scene.sue.send(Server.days.plan(scene.id, :new, february(24), february(24), blue))
    cover = scene.covering(scene.bo, blue, february(24))
    expect answer(scene.sue, cover) == "The trial hasn't started yet."
    scene.sue.send(Server.trials.call_off(scene.id))
    expect answer(scene.sue, cover) == "This trial has been called off."
  })
}

test "a cover doesn't take the place of a recorded day, or of an unanswered report" {
  play(() => {
    ((scene, di), date) = (swapped_trial(), february(24))
    expect answer(scene.sue, scene.covering(scene.cy, red, february(22)))
      == "cy is recorded as working in Blue on 2027-02-22. Untick them there first."
    expect scene.days_worked(scene.cy) == Counts { old: 2, new: 2 }

    di.client.send(Server.reports.send(scene.id, date))
    expect answer(scene.sue, scene.covering(di, red, date))
      == "di has reported 2027-02-24. Answer that before you add them as cover."
    scene.sue.send(Server.reports.decline(scene.id, date, di.id))
    for _ in 0..2 { scene.sue.send(scene.covering(di, red, date)) }
    expect scene.roll(red, date) == "ann, bo, di ✓ covering"
    expect di.client.send(Server.reports.list(scene.id)).is_empty()
    expect answer(scene.sue, scene.covering(di, blue, date))
      == "di is recorded as working in Red on 2027-02-24. Untick them there first."

    scene.sue.send(scene.tick(di, date, has_worked: false))
    expect di.client.send(Server.reports.list(scene.id)).map(it => (it.team.id, it.is_declined))
      == [(blue, true)]
    expect answer(di.client, Server.reports.send(scene.id, date))
      == "You've already reported that day."
  })
}

test "a cover counts in the check before the ballot, and locks with the record" with test_tabs {
  play(() => {
    (scene, di) = swapped_trial()
    scene.sue.send(scene.covering(di, red, february(24)))
    tab = scene.open(scene.sue, "/ballot")
    expect tab.is_visible("Nobody in Red is recorded on Feb 25, Feb 28, Mar 1.")
    expect tab.is_visible("Nobody in Blue is recorded on Feb 24, Feb 25, Feb 28, Mar 1.")
    tab.click("Open the ballot")
    expect tab.is_visible("Open the ballot for 3 handlers?")
    tab.click("Lock and open")
    scene.vote(di, :new)

    locked = "The ballot has opened, so this trial's record is locked."
    expect answer(scene.sue, scene.tick(di, february(24), has_worked: false)) == locked
    expect answer(scene.sue, scene.covering(scene.bo, blue, february(28))) == locked
  })
}

// ## What happens around a cover

test "a move leaves a cover as it is, and decides which team the handler goes back to" {
  play(() => {
    ((scene, _), ed, date) = (swapped_trial(), handler("ed"), february(24))
    scene.sue.send(Server.crew.add(scene.id, [ed.id], blue))
    scene.sue.send(scene.covering(ed, red, date))
    scene.sue.send(scene.moving([ed], red, none))
    expect scene.roll(red, date) == "ann, bo, ed ✓"

    green = scene.sue.send(Server.teams.add(scene.id, "Green"))
    scene.sue.send(Server.days.plan(scene.id, :new, date, date, green))
    scene.sue.send(scene.moving([ed], green, february(23)))
    expect scene.roll(red, date) == "ann, bo, ed ✓ covering"
    expect scene.days_worked(ed) == Counts { old: 1, new: 0 }
    expect answer(scene.sue, Server.crew.remove(scene.id, ed.id))
      == "They have days on record, so they stay on the crew."
    scene.sue.send(scene.tick(ed, date, has_worked: false))
    expect scene.roll(red, date) == "ann, bo" and scene.roll(green, date) == "ed"
  })
}

test "a cover holds the covered team and its day, and not the day of the handler's own team" {
  play(() => {
    ((scene, _), date) = (swapped_trial(), february(24))
    green = scene.sue.send(Server.teams.add(scene.id, "Green"))
    scene.sue.send(Server.days.plan(scene.id, :old, date, date, green))
    scene.sue.send(scene.covering(scene.bo, green, date))
    for pattern in [some(Pattern.new), none] {
      expect answer(scene.sue, Server.days.plan(scene.id, pattern, date, date, green))
        .starts_with("People are recorded as working on 2027-02-24.")
      scene.sue.send(Server.days.plan(scene.id, pattern, date, date, red))
      expect scene.days_worked(scene.bo) == Counts { old: 2, new: 2 }
    }

    removal = Server.teams.remove(scene.id, green, Seen.of<Name>("Green"))
    expect answer(scene.sue, removal)
      == "Somebody is in that team on some date, so it can't be removed."
    scene.sue.send(scene.tick(scene.bo, date, has_worked: false, team: green))
    expect answer(scene.sue, removal) == "accepted"
  })
}

test "if a cover races a tick, a report, another cover or a change of plan, one is saved" {
  rival = each(0..5)
  play(() => {
    ((scene, di), date) = (swapped_trial(), february(28))
    green = scene.sue.send(Server.teams.add(scene.id, "Green"))
    scene.sue.send(Server.days.plan(scene.id, :new, date, date, green))
    racing = [
      (scene.sue, scene.covering(di, green, date)),
      [
        (scene.sue, scene.tick(di, date, team: blue)),
        (di.client, Server.reports.send(scene.id, date)),
        (scene.sue, scene.covering(di, red, date)),
        (scene.sue, Server.days.plan(scene.id, :old, date, date, green)),
        (scene.sue, Server.teams.remove(scene.id, green, Seen.of<Name>("Green"))),
      ][rival],
    ]
    answers = race(racing)
    expect answers.count(it => it == "accepted") == 1
    shown = di.client.send(Server.days.list(scene.id)).filter(it => it.is_mine and it.date == date)
    expect shown.map(it => it.team.id == green) == [answers[0] == "accepted"]
  })
}

// ## On the roll's page

fn add_cover(tab: BrowserTab, name: Str) {
  pick_handler(tab, :cover, name)
  tab.click("Add")
}

test "a cover is on the other team's roll for that date alone, and is there after a restart"
    with test_tabs {
  play(() => {
    (scene, di) = swapped_trial()
    tab = scene.open(scene.sue, "/days/2027-02-24?team={red}")
    add_cover(tab, "di")
    if each(false, true) {
      kill()
      start([])
      tab.reload()
    }

    expect tab.is_visible("1 of 3 worked") and tab.is_checked("di worked")
    expect tab.texts(css(".roll .name, .roll .badge")) == ["ann", "bo", "di", "Covering"]
    expect scene.days_worked(di) == Counts { old: 2, new: 2 }
    expect di.client.send(Server.trials.one(scene.id)).i_qualify
    expect scene.roll(blue, february(24)) == "cy"
    expect scene.roll(blue, february(26)) == "cy ✓, di ✓"

    workmate = scene.open(scene.ann.client, "/days/2027-02-24")
    expect workmate.texts(css(".roll .name, .roll .badge")) == ["di", "Covering"]
    expect not workmate.is_visible("Add cover")

    phone = scene.open(di.client, "/days")
    expect phone.texts(css("a.tile b"))[2..4] == ["Feb 24", "Feb 25"]
    expect phone.texts(css("a.tile .team"))[2..4] == ["Red", "Blue"]
    expect phone.texts(css("a.tile .pattern-tag"))[2..4] == ["Old", "New"]
    phone.visit("/trials/{scene.id}/days/2027-02-24")
    expect phone.texts(css(".teams [aria-current], .roll .badge")) == ["Red", "You", "Covering"]
    tab.click("Crew")
    expect tab.is_visible("Tried both: 3 of 4") and tab.count(css(".moves")) == 0
  })
}

test "unticking a cover ends it, and ticking everyone counts it" with test_tabs {
  play(() => {
    ((scene, di), date) = (swapped_trial(), february(24))
    tab = scene.open(scene.sue, "/days/2027-02-24?team={red}")
    add_cover(tab, "di")
    tab.click("di worked")
    expect scene.days_worked(di) == Counts { old: 1, new: 2 }
    expect tab.texts(css(".roll .name")) == ["ann", "bo"] and scene.roll(blue, date) == "cy, di"

    add_cover(tab, "di")
    tab.click("Tick everyone")
    expect tab.is_visible("Add 2 handlers to this day's roll?")
    tab.click("Add them")
    expect scene.roll(red, date) == "ann ✓, bo ✓, di ✓ covering"
  })
}

test "cover can be added to a roll that has nobody on it" with test_tabs {
  play(() => {
    (scene, _) = swapped_trial()
    green = scene.sue.send(Server.teams.add(scene.id, "Green"))
    scene.sue.send(Server.days.plan(scene.id, :old, february(24), february(24), green))
    tab = scene.open(scene.sue, "/days/2027-02-24?team={green}")
    add_cover(tab, "bo")
    expect tab.is_visible("1 of 1 worked")
    expect scene.bo.client.send(Server.trials.one(scene.id)).i_qualify
    tab.click("bo worked")
    expect tab.is_visible("Nobody is in Green on this day.") and tab.is_visible("Add cover")
  })
}

test "those offered are in another team on that date, and namesakes have their addresses"
    with test_tabs {
  play(() => {
    (scene, _) = swapped_trial()
    scene.sue.send(scene.moving([scene.bo], blue, march(1)))
    _ = scene.enlist("cy", "cy2", blue, has_accepted: false)
    in_blue: List<Text> = ["cy (cy2@example.com)", "cy (cy@example.com)", "di"]
    tab = scene.open(scene.sue, "/days/2027-02-28?team={red}")
    tab.click("Add cover")
    tab.press_in("Handler", "down")
    expect tab.texts(css("[role=option]")) == in_blue
    tab.visit("/trials/{scene.id}/days/2027-03-01?team={red}")
    tab.click("Add cover")
    tab.press_in("Handler", "down")
    expect tab.texts(css("[role=option]")) == ["bo"] + in_blue
  })
}

test "a page that still shows the earlier pattern can't add cover" with test_tabs {
  play(() => {
    (scene, di) = swapped_trial()
    tab = scene.open(scene.sue, "/days/2027-02-24?team={red}")
    pick_handler(tab, :cover, "di")
    tab.set_network(:offline)
    scene.sue.send(Server.days.plan(scene.id, :new, february(24), february(24), red))
    wait(3s)
    tab.click("Add")
    tab.set_network(:ok)
    refusal = "That day has been changed to the new pattern."
    expect becomes_true(20s, () => tab.has_text(css("dialog"), refusal))
    expect scene.days_worked(di) == Counts { old: 1, new: 2 }
  })
}

test "a roll has no button for cover with one team, before its day, or once the ballot opens"
    with test_tabs {
  play(() => {
    scene = running_trial()
    tab = scene.open(scene.sue, "/days/2027-03-01")
    expect tab.is_visible("Tick everyone") and not tab.is_visible("Add cover")
    _ = scene.sue.send(Server.teams.add(scene.id, "Blue"))
    tab.reload()
    expect tab.is_visible("Add cover")
    tab.click("Next day")
    expect not tab.is_visible("Add cover")

    scene.work(scene.ann, [22, 23, 26, 27])
    scene.sue.send(scene.opening(march(3)))
    tab.visit("/trials/{scene.id}/days/2027-03-01")
    expect tab.is_visible("0 of 3 worked") and not tab.is_visible("Add cover")
  })
}

test "the dialog for cover goes when another roll comes, however it comes" with test_tabs {
  set_time_limit(10m)
  expect_to_go_with_its_roll("Add cover", each(Arrival.all))
}
