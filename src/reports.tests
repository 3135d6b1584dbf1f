import test_tabs { css }
import server/scenarios { becomes_true }
import ../share/pattern { Counts }
import ../share/team { main_team }
import ./crew
import ./days
import ./main { play }
import ./scenes {
  answer, blue, february, handler, march, one_team, race, red, swapped_trial, usual_terms, worked,
  worked_trial,
}
import ./trials

with scenarios

const unanswered = "A handler has reported a missing day. Answer that before you open the ballot."

test "a handler reports a missed day, and qualifies when a supervisor adds it" with test_tabs {
  play(() => {
    scene = worked_trial()
    phone = scene.open(scene.cy.client, "/days/2027-02-27")
    phone.click("I worked this day")
    expect phone.has_text(css("main"), "You've reported this day.")
    expect scene.bo.client.send(Server.reports.list(scene.id)).is_empty()

    office = scene.open(scene.sue, "/ballot")
    expect office.is_visible("1 report to answer before the ballot")
    office.click("Add Saturday, Feb 27 for cy")
    expect office.texts(css(".names")) == ["ann, bo, cy", "Nobody"]
    expect answer(scene.sue, Server.reports.decline(scene.id, february(27), scene.cy.id))
      == "That day has just been added to their record."
    phone.click("Overview")
    expect becomes_true(15s, () => phone.is_visible("You've tried both"))

    scene.sue.send(scene.tick(scene.cy, february(27), has_worked: false))
    expect answer(scene.sue, scene.opening(march(3))) == unanswered
  })
}

test "a report holds up the ballot until it's declined, and can't be sent again" {
  play(() => {
    scene = worked_trial()
    (cy, reporting) = (scene.cy.client, Server.reports.send(scene.id, february(27)))
    cy.send(reporting)
    expect answer(scene.sue, scene.opening(march(3))) == unanswered

    declining = Server.reports.decline(scene.id, february(27), scene.cy.id)
    expect answer(scene.bo.client, declining) == "Only a supervisor can do that."
    scene.sue.send(declining)
    expect answer(cy, reporting) == "You've already reported that day."
    scene.sue.send(scene.opening(march(3)))
    expect answer(cy, Server.reports.send(scene.id, february(28))).ends_with("record is locked.")
  })
}

test "only a trial day that has begun and isn't on record can be missing" {
  play(() => {
    scene = worked_trial()
    refusals = [february(22), february(1), march(2)].map(
      date => answer(scene.cy.client, Server.reports.send(scene.id, date))
    )
    expect refusals == [
      "That day is already on your record.",
      "That isn't a trial day.",
      "That day hasn't begun yet.",
    ]
  })
}

test "a handler is told that a report was declined, and can still report another day"
    with test_tabs {
  play(() => {
    scene = worked_trial()
    scene.cy.client.send(Server.reports.send(scene.id, february(27)))
    office = scene.open(scene.sue)
    office.click("Decline Saturday, Feb 27 for cy")
    expect office.count(css(".report")) == 0

    phone = scene.open(scene.cy.client, "/days/2027-02-27")
    expect phone.has_text(css("main"), "A supervisor declined your report.")
    phone.click("Next day")
    expect phone.is_visible("I worked this day")
  })
}

// ## Changing the calendar or the crew

const day_waits = "A handler has reported 2027-03-01. Answer that before you take the day out."

const sender_waits =
  "They've reported a missing day. Answer that before you take them off the crew."

test "a day isn't taken out, alone or in a stretch, until its report is answered" {
  play(() => {
    scene = worked_trial()
    scene.cy.client.send(Server.reports.send(scene.id, march(1)))
    before = scene.sue.send(Server.days.list(scene.id))
    taking_both = Server.days.plan(scene.id, none, march(1), march(2))
    expect answer(scene.sue, Server.days.plan(scene.id, none, march(1), march(1))) == day_waits
    expect answer(scene.sue, taking_both) == day_waits
    expect scene.sue.send(Server.days.list(scene.id)) == before

    for has_worked in [true, false] { scene.sue.send(scene.tick(scene.cy, march(1), has_worked)) }
    expect answer(scene.sue, taking_both) == day_waits
    scene.sue.send(Server.reports.decline(scene.id, march(1), scene.cy.id))
    expect answer(scene.sue, taking_both) == "accepted"
    expect scene.sue.send(Server.days.list(scene.id)).last()?.date == february(28)
  })
}

test "a handler isn't taken off the crew until their report is answered" with test_tabs {
  play(() => {
    (scene, di) = (worked_trial(), handler("di"))
    scene.sue.send(Server.crew.add(scene.id, [di.id]))
    di.client.send(Server.reports.send(scene.id, february(22)))
    office = scene.open(scene.sue, "/crew")
    office.click("Remove di")
    expect office.has_text(css("body"), sender_waits)
    phone = scene.open(di.client, "/days/2027-02-22")
    expect phone.has_text(css("main"), "You've reported this day.")

    scene.sue.send(Server.reports.decline(scene.id, february(22), di.id))
    office.click("Remove di")
    expect office.is_visible("Tried both: 2 of 3")
  })
}

test "a stretch is refused whole if its reported day is in the middle, or was worked by others" {
  play(() => {
    scene = worked_trial()
    scene.cy.client.send(Server.reports.send(scene.id, march(1)))
    scene.sue.send(scene.tick(scene.ann, march(1), has_worked: each(true, false)))
    scene.sue.send(scene.tick(scene.bo, february(28), has_worked: false))
    before = scene.sue.send(Server.days.list(scene.id))
    expect answer(scene.sue, Server.days.plan(scene.id, none, february(28), march(2))) == day_waits
    expect scene.sue.send(Server.days.list(scene.id)) == before
  })
}

test "a report doesn't stop a change of pattern, other removals, or calling off the trial" {
  play(() => {
    (scene, di) = (worked_trial(), handler("di"))
    scene.sue.send(Server.crew.add(scene.id, [di.id]))
    scene.cy.client.send(Server.reports.send(scene.id, march(1)))
    other = scene.another_trial()
    scene.sue.send(Server.days.plan(other.id, none, march(1), march(1)))
    scene.sue.send(Server.crew.remove(other.id, scene.cy.id))
    scene.sue.send(Server.days.plan(scene.id, none, march(2), march(2)))
    scene.sue.send(Server.crew.remove(scene.id, di.id))
    scene.sue.send(Server.days.plan(scene.id, :old, march(1), march(1)))
    expect answer(scene.sue, scene.opening(march(3))) == unanswered
    scene.sue.send(Server.trials.call_off(scene.id))
  })
}

test "an unanswered report holds its sender's team and that team's day, and no other"
    with test_tabs {
  play(() => {
    ((scene, _), date) = (swapped_trial(), february(28))
    scene.bo.client.send(Server.reports.send(scene.id, date))
    office = scene.open(scene.sue)
    expect answer(scene.sue, scene.moving([scene.bo], blue, date))
      == "bo has reported 2027-02-28. Answer that before you change their team that day."
    for team in [some(red), none] {
      expect answer(scene.sue, Server.days.plan(scene.id, none, date, date, team))
        .starts_with("A handler has reported 2027-02-28.")
    }

    scene.sue.send(Server.days.plan(scene.id, none, date, date, blue))
    scene.sue.send(scene.moving([scene.bo], blue, march(1)))
    office.reload()
    expect office.texts(css(".report"))
      == ["bo says they worked Sunday, Feb 28 in Red, on the new pattern."]
    office.click("Add Sunday, Feb 28 for bo")
    expect scene.days_worked(scene.bo) == Counts { old: 1, new: 3 }

    scene.bo.client.send(Server.reports.send(scene.id, march(1)))
    office.reload()
    office.click("Add Monday, Mar 1 for bo")
    expect scene.days_worked(scene.bo) == Counts { old: 2, new: 3 }
  })
}

test "a declined report doesn't stop a move, and its date can't be reported again" {
  play(() => {
    ((scene, _), date) = (swapped_trial(), february(28))
    scene.bo.client.send(Server.reports.send(scene.id, date))
    scene.sue.send(Server.reports.decline(scene.id, date, scene.bo.id))
    scene.sue.send(scene.moving([scene.bo], blue, date))
    expect answer(scene.bo.client, Server.reports.send(scene.id, date))
      == "You've already reported that day."
  })
}

test "if a report races the removal of its day or its sender, only one of them is saved" {
  takes_day = each(true, false)
  play(() => {
    (scene, di) = (worked_trial(), handler("di"))
    scene.sue.send(Server.crew.add(scene.id, [di.id]))
    removal = if takes_day {
      Server.days.plan(scene.id, none, march(1), march(1))
    } else {
      Server.crew.remove(scene.id, di.id)
    }

    racing = [(di.client, Server.reports.send(scene.id, march(1))), (scene.sue, removal)]
    answers = race(racing)
    expect answers.count(it => it == "accepted") == 1
    waiting = scene.sue.send(Server.reports.list(scene.id))
    expect waiting.size == if answers[0] == "accepted" { 1 } else { 0 }
  })
}

// No supervisor is shown such a report, so waiting for its answer would be a dead end.
test "a report that lost its day or its sender under an earlier release holds nothing up" {
  var db = State {}
  trial = Trial { terms: usual_terms, crew: one_team(["ann"]), stage: :running }
  db.days.put(("t", march(1)), worked(:new, []))
  db.reports.put(("t", march(1), "bo"), :sent)
  db.reports.put(("t", february(28), "ann"), :sent)
  expect not holds_day(db, "t", trial, march(1), [main_team])
  expect not any_unanswered(db, "t", trial, (_, _) => true)
}
