import test_tabs { css }
import server/scenarios { becomes_true, wait }
import ../share/pattern { Counts }
import ../share/team { main_team }
import ../share/terms { Terms }
import ./account { signed_in }
import ./crew
import ./main { play }
import ./notes
import ./days
import ./open_dialogs { Arrival, expect_to_go_with_its_roll, half_taken_roll, shown_roll }
import ./teams
import ./trials
import ./scenes {
  answer, blue, february, handler, march, planned_trial, race, red, running_trial, swapped_trial,
  usual_terms, worked_trial,
}

with scenarios

test "attendance is refused before the start, off the calendar, or for someone off the crew" {
  play(() => {
    scene = planned_trial()
    expect answer(scene.sue, scene.tick(scene.ann, february(22))) == "The trial hasn't started yet."
    scene.start()
    expect answer(scene.sue, scene.tick(scene.ann, february(1))) == "That isn't a trial day."
    expect answer(scene.sue, scene.tick(handler("di"), february(22)))
      == "That person isn't on this crew."
    expect answer(scene.ann.client, scene.tick(scene.ann, february(22)))
      == "Only a supervisor can do that."

    out_of_date = Server.attendance.record(scene.id, february(22), :new, [scene.ann.id], true)
    expect answer(scene.sue, out_of_date)
      .starts_with("That day has been changed to the old pattern.")
  })
}

test "a day can be recorded from midnight at the airport, and not before" {
  play(() => {
    // It's just after 22:00 on March 1 there.
    var scene = running_trial(Terms { ..usual_terms, zone: "Pacific/Auckland" })
    wait(110m)
    scene.sign_in_again()
    expect answer(scene.sue, scene.tick(scene.ann, march(2))) == "That day hasn't begun yet."
    wait(10m)
    expect answer(scene.sue, scene.tick(scene.ann, march(2))) == "accepted"
  })
}

test "west of UTC, a day can't be recorded just because it has begun in London" {
  play(() => {
    // It's just after 23:00 on February 28 there.
    var scene = running_trial(Terms { ..usual_terms, zone: "Pacific/Honolulu" })
    wait(50m)
    scene.sign_in_again()
    expect answer(scene.sue, scene.tick(scene.ann, march(1))) == "That day hasn't begun yet."
    expect scene.ann.client.send(Server.trials.one(scene.id)).today == february(28)
    expect scene.ann.client.send(Server.notes.diary(scene.id))[0].date == february(28)
    wait(10m)
    expect answer(scene.sue, scene.tick(scene.ann, march(1))) == "accepted"
  })
}

test "ticks that are made at the same time are all kept" {
  play(() => {
    scene = running_trial()
    ticks = [scene.ann, scene.bo, scene.cy].map(it => (scene.sue, scene.tick(it, march(1))))
    expect race(ticks).all(it => it == "accepted")
    expect scene.roll(main_team, march(1)) == "ann ✓, bo ✓, cy ✓"
  })
}

test "a supervisor takes the roll, and a handler can only read it" with test_tabs {
  play(() => {
    scene = running_trial()
    tab = scene.open(scene.sue, "/days/2027-03-01")
    tab.click("Tick everyone")
    tab.click("bo worked")
    expect tab.is_visible("2 of 3 worked") and scene.roll(main_team, march(1)) == "ann ✓, bo, cy ✓"
    tab.click("Next day")
    expect tab.is_visible("This day hasn't begun yet.")

    phone = scene.open(scene.bo.client, "/days/2027-03-01")
    expect phone.texts(css(".roll .name")) == ["ann", "cy"] and phone.count(css(".roll input")) == 0

    tab.click("Previous day")
    expect tab.is_visible("2 of 3 worked")
  })
}

test "a tick survives a lost reply, and goes back if it can't be saved" with test_tabs {
  play(() => {
    scene = running_trial()
    tab = scene.open(scene.sue, "/days/2027-03-01")
    tab.set_network(:lost_reply(1))
    tab.click("ann worked")
    wait(45s)
    tab.set_network(:offline)
    tab.click("bo worked")
    expect tab.is_checked("bo worked")
    wait(1m)
    expect tab.is_checked("ann worked") and not tab.is_checked("bo worked")
    expect scene.roll(main_team, march(1)) == "ann ✓, bo, cy"
  })
}

// ## Tick everyone

test "ticking everyone asks first if the roll has been taken, and not if it's empty"
    with test_tabs {
  play(() => {
    scene = worked_trial()
    tab = scene.open(scene.sue, "/days/2027-02-24")
    tab.click("Tick everyone")
    expect tab.is_visible("Add 1 handler to this day's roll?")
    tab.click("Cancel")
    expect tab.is_visible("2 of 3 worked")
      and scene.roll(main_team, february(24)) == "ann, bo ✓, cy ✓"
    tab.click("Tick everyone")
    tab.click("Add them")
    expect tab.is_visible("3 of 3 worked")

    tab.visit("/trials/{scene.id}/days/2027-03-01")
    tab.click("Tick everyone")
    expect tab.is_visible("3 of 3 worked")
  })
}

test "whoever is ticked, and however far behind the page is, nobody is added to a roll unasked"
    with test_tabs {
  set_time_limit(10m)
  (is_ticked, is_behind) =
    ([each(false, true), each(false, true), each(false, true)], each(false, true))
  play(() => {
    scene = running_trial()
    tab = scene.open(scene.sue, "/days/2027-03-01")
    if is_behind { tab.set_network(:offline) }
    for i, member in [scene.ann, scene.bo, scene.cy] {
      if is_ticked[i] { scene.sue.send(scene.tick(member, march(1))) }
    }

    wait(3s)
    (before, ticks) = (scene.roll(main_team, march(1)), is_ticked.count(it => it))
    expect tab.is_visible("{if is_behind { 0 } else { ticks }} of 3 worked")
    tab.click("Tick everyone")
    tab.set_network(:ok)
    wait(10s)
    if ticks is 1 | 2 {
      expect scene.roll(main_team, march(1)) == before
      adding = if ticks == 1 { "2 handlers" } else { "1 handler" }
      expect tab.is_visible("Add {adding} to this day's roll?")
      tab.click("Add them")
    }

    expect scene.roll(main_team, march(1)) == "ann ✓, bo ✓, cy ✓"
  })
}

test "a tick that's still on its way counts as a roll that has been taken" with test_tabs {
  play(() => {
    scene = running_trial()
    tab = scene.open(scene.sue, "/days/2027-03-01")
    tab.set_network(:late_request(3s))
    tab.click("ann worked")
    tab.click("Tick everyone")
    wait(5s)
    expect scene.roll(main_team, march(1)) == "ann ✓, bo, cy"
    expect tab.is_visible("Add 2 handlers to this day's roll?")
  })
}

test "agreeing adds only those who were counted, whatever another supervisor has done since"
    with test_tabs {
  play(() => {
    scene = worked_trial()
    tab = scene.open(scene.sue, "/days/2027-02-24")
    tab.click("Tick everyone")
    signed_in("admin").send(scene.tick(scene.cy, february(24), has_worked: false))
    wait(3s)
    tab.click("Add them")
    expect scene.roll(main_team, february(24)) == "ann ✓, bo ✓, cy"
  })
}

test "the question about ticking everyone goes when another roll comes, however it comes"
    with test_tabs {
  set_time_limit(10m)
  expect_to_go_with_its_roll("Tick everyone", each(Arrival.all))
}

test "a slow \"Tick everyone\" doesn't ask over another roll, and still ticks an empty one"
    with test_tabs {
  (link, is_link_first, is_empty) = (each("Red", "Next day"), each(false, true), each(false, true))
  play(() => {
    (scene, tab) = half_taken_roll()
    if is_empty { tab.click("cy worked") }
    for button in if is_link_first { [link, "Tick everyone"] } else { ["Tick everyone", link] } {
      tab.set_network(:late_reply(if button == link { 500ms } else { 1s }), only: "attendance/roll")
      tab.click(button)
    }

    wait(5s)
    expect shown_roll(tab) != ["Wednesday, Feb 24", "Blue"]
    expect not tab.is_visible(css("dialog"))
    on_the_day = scene.sue.send(Server.days.list(scene.id)).filter(day => day.date == february(24))
    expect on_the_day.map(day => (day.team.id, day.worker_count))
      == [(red, 0), (blue, if is_empty { 2 } else { 1 })]
  })
}

// ## Teams

test "each team has its own roll, and the crew can read them all" with test_tabs {
  play(() => {
    (scene, di) = (running_trial(), handler("di"))
    expect scene.sue.send(Server.teams.add(scene.id, "Blue")) == blue
    scene.sue.send(Server.crew.add(scene.id, [di.id], blue))
    scene.sue.send(Server.days.plan(scene.id, :new, march(1), march(1)))
    tab = scene.open(scene.sue, "/days/2027-03-01")
    expect tab.texts(css(".teams [aria-current], .roll .name")) == ["Main", "ann", "bo", "cy"]
    tab.click("bo worked")
    tab.click("Blue")
    expect tab.texts(css(".teams [aria-current], .roll .name")) == ["Blue", "di"]
    tab.click("di worked")
    expect tab.is_visible("1 of 1 worked") and scene.roll(main_team, march(1)) == "ann, bo ✓, cy"

    phone = scene.open(di.client, "/days/2027-03-01")
    expect phone.texts(css(".teams [aria-current], .roll .name")) == ["Blue", "di"]
    phone.click("Main")
    expect phone.texts(css(".roll .name")) == ["bo"] and not phone.is_visible("I worked this day")

    expect answer(scene.sue, scene.tick(di, march(1), has_worked: each(true, false)))
      .starts_with("That person is no longer on this roll.")
    expect answer(
      scene.sue,
      Server.attendance.record(scene.id, february(22), :old, [di.id], true, blue),
    ) == "That isn't a trial day for this team."
  })
}

test "ticking everyone touches one roll, and a page that's behind can't tick someone who left it"
    with test_tabs {
  play(() => {
    ((scene, _), ed) = (swapped_trial(), handler("ed"))
    tab = scene.open(scene.sue, "/days/2027-03-01?team={red}")
    tab.click("Tick everyone")
    expect scene.roll(red, march(1)) == "ann ✓, bo ✓" and scene.roll(blue, march(1)) == "cy, di"

    // With the same pattern in both teams, only the team tells the two rolls apart.
    if each(true, false) {
      scene.sue.send(Server.days.plan(scene.id, :old, february(24), february(24)))
    }

    scene.sue.send(Server.crew.add(scene.id, [ed.id], red))
    tab.visit("/trials/{scene.id}/days/2027-02-24?team={red}")
    tab.set_network(:offline)
    scene.sue.send(scene.moving([ed], blue, none))
    wait(3s)
    tab.click("ed worked")
    tab.set_network(:ok)
    expect becomes_true(
      20s,
      () => tab.has_text(css("body"), "That person is no longer on this roll."),
    )
    expect scene.days_worked(ed) == Counts {}
  })
}

test "a roll's links follow a handler's own days, until they choose a team's" with test_tabs {
  play(() => {
    (scene, di) = swapped_trial()
    scene.sue.send(scene.covering(di, red, february(24)))
    phone = scene.open(di.client, "/days")
    phone.click(css("a.tile b", text: "Feb 23"))
    expect shown_roll(phone) == ["Tuesday, Feb 23", "Blue"]
    phone.click("Next day")
    expect shown_roll(phone) == ["Wednesday, Feb 24", "Red"]
    phone.click("Next day")
    expect shown_roll(phone) == ["Thursday, Feb 25", "Blue"]
    phone.click("All days")
    expect phone.value("Calendar") == "" and phone.texts(css(`option[value=""]`)) == ["My days"]

    phone.click(css("a.tile b", text: "Feb 23"))
    phone.click("Blue")
    phone.click("Next day")
    expect shown_roll(phone) == ["Wednesday, Feb 24", "Blue"]
    phone.click("All days")
    expect phone.value("Calendar") == "{blue}"
  })
}

test "prompts name each roll that's due and has no ticks, unless nobody is in its team that day"
    with test_tabs {
  play(() => {
    (scene, di) = swapped_trial()
    green = scene.sue.send(Server.teams.add(scene.id, "Green"))
    scene.sue.send(Server.days.plan(scene.id, :old, february(24), february(24), green))
    scene.sue.send(Server.days.plan(scene.id, :old, march(1), march(2), green))
    scene.sue.send(scene.moving([di], green, march(2)))
    tab = scene.open(scene.sue)
    expect tab.texts(css(".next-step h2, .next-step p"))
      == ["Who worked on Monday, Mar 1?", "Nobody in Red or Blue is recorded for that day yet."]
    tab.click("Take the roll for Blue")
    tab.click("di worked")
    tab.click("Overview")
    expect tab.texts(css(".next-step a")) == ["Take the roll for Red"]

    tab.click("Ballot")
    expect tab.texts(css(".alert"))[..3] == [
      "The trial still has 1 day to come.",
      "Nobody in Red is recorded on Feb 24, Feb 25, Feb 28, Mar 1.",
      "Nobody in Blue is recorded on Feb 24, Feb 25, Feb 28.",
    ]
    expect not tab.screen().contains("Green")
    tab.visit("/trials/{scene.id}/days?team={green}")
    expect tab.count(css("a.tile")) == 3 and tab.count(css(".due")) == 0
    tab.click(css(".tile[aria-current]"))
    expect tab.is_visible("Nobody is in Green on this day.")
  })
}
