import test_tabs { css, open_tab }
import server/scenarios { wait }
import ./account { join_by_form, joined, signed_in }
import ./crew
import ./days
import ./main { play }
import ./scenes { answer, february, march, planned_trial, running_trial, usual_terms, worked_trial }

with scenarios

test "a newcomer has no trials, and a sign-out clears every tab" with test_tabs {
  play(() => {
    tab = open_tab("/")
    join_by_form(tab, "ann")
    expect tab.is_visible("You aren't on a crew yet")
    open_tab("/account").click("Sign out")
    expect tab.is_visible("Sign in")
  })
}

test "a trial starts on the terms that were seen, which are then fixed" {
  play(() => {
    scene = planned_trial()
    harder = Terms { ..usual_terms, days_needed: 9 }
    _ = scene.sue.send(Server.trials.amend(scene.id, Edit.of(usual_terms, harder)))
    expect scene.sue.send(Server.trials.start(scene.id, Seen.of(usual_terms))) fails e
      and e.code == "changed_elsewhere"

    scene.start()
    expect scene.sue.send(Server.trials.amend(scene.id, Edit.of(harder, usual_terms))) fails e
      and e.message == "The terms can only be changed while the trial is being planned."
  })
}

test "a trial that's called off can't be started" {
  play(() => {
    scene = planned_trial()
    scene.sue.send(Server.trials.call_off(scene.id))
    expect answer(scene.sue, Server.trials.start(scene.id, Seen.of(usual_terms)))
      == "This trial has already been started or called off."
  })
}

test "a trial needs a real time zone" {
  play(() => {
    (scene, lost) = (planned_trial(), Terms { ..usual_terms, zone: "Mars/Olympus" })
    expect scene.sue.send(Server.trials.create(lost)) fails e and e.kind is :invalid
    expect scene.sue.send(Server.trials.amend(scene.id, Edit.of(usual_terms, lost))) fails e
      and e.message == "Choose the airport's time zone."
  })
}

test "a stranger can't see a trial, run it or make one" {
  play(() => {
    (scene, stranger) = (planned_trial(), joined("mal"))
    expect stranger.send(Server.trials.list()).is_empty()
    expect stranger.send(Server.trials.one(scene.id)) fails e and e.kind is :not_found
    expect stranger.send(Server.trials.call_off(scene.id)) fails e and e.kind is :forbidden
    expect stranger.send(Server.trials.create(usual_terms)) fails e and e.kind is :forbidden
  })
}

test "a supervisor sets up a trial, corrects it, starts it and calls it off" with test_tabs {
  play(() => {
    tab = signed_in("admin").open_tab("/")
    tab.click("Set up a trial")
    tab.type("Crew or area", "Arrivals")
    tab.type("Name of the old pattern", "Earlies")
    tab.type("Name of the new pattern", "Long days")
    tab.type("Days needed under each pattern", "0")
    tab.click("Create the trial")
    expect tab.is_visible("Choose from 1 to 30 days.")
    tab.type("Days needed under each pattern", "5")
    tab.click("Create the trial")
    expect tab.texts(css("article h3")) == ["Earlies", "Long days"]

    tab.click("Change the terms")
    tab.type("Days needed under each pattern", "3")
    tab.click("Save")
    expect tab.is_visible("3 days under each pattern")

    tab.click("Start the trial")
    tab.click("Start")
    expect tab.is_visible("Under way") and not tab.is_visible("Change the terms")

    tab.click("Call off the trial")
    tab.click("Call it off")
    expect tab.is_visible("This trial was called off")
  })
}

test "the overview tells each person what's theirs to do next" with test_tabs {
  play(() => {
    scene = worked_trial()
    office = scene.open(scene.sue)
    expect office.is_visible("Who worked on Monday, Mar 1?")
    office.click("Take the roll")
    office.click("ann worked")
    office.click("Overview")
    expect office.is_visible("The next trial day is Tuesday, Mar 2.")

    expect scene.open(scene.bo.client).is_visible("Did you work today?")
    phone = scene.open(scene.ann.client)
    expect phone.is_visible("How tiring was Monday, Mar 1?")
    phone.click("Add a note")
    phone.click("Fine")
    phone.click("Save")
    expect phone.is_visible("How tiring was Saturday, Feb 27?")

    scene.sue.send(scene.opening(march(3)))
    scene.vote(scene.ann, :old)
    expect scene.open(scene.ann.client).is_visible("Your vote is in")
    expect scene.open(scene.bo.client).is_visible("You've earned a ballot")
    expect scene.open(scene.cy.client).texts(css(".next-step h2, .next-step p"))
      == ["The ballot is open", "1 of 2 voted so far. The last day is Wednesday, Mar 3."]
  })
}

test "with no days to come, the overview leads to a calendar that marks a pattern with too few"
    with test_tabs {
  play(() => {
    scene = running_trial()
    scene.sue.send(Server.days.plan(scene.id, none, february(23), march(2)))
    scene.work(scene.ann, [22])
    tab = scene.open(scene.sue)
    expect tab.is_visible("No more days are planned")
    tab.click("Go to the days")
    legend = css(".legend :is(.pattern-tag, .day-count, .badge)")
    expect tab.texts(legend)
      == ["Old", "1 day", "Too few to qualify", "New", "0 days", "Too few to qualify"]
    scene.sue.send(Server.days.plan(scene.id, :old, february(23), february(23)))
    wait(5s)
    expect tab.texts(legend) == ["Old", "2 days", "New", "0 days", "Too few to qualify"]
  })
}

test "with nobody on the crew, the overview leads there" with test_tabs {
  play(() => {
    scene = running_trial()
    for member in [scene.ann, scene.bo, scene.cy] {
      scene.sue.send(Server.crew.remove(scene.id, member.id))
    }

    tab = scene.open(scene.sue)
    expect tab.texts(css(".next-step :is(h2, a)"))
      == ["Nobody is on the crew yet", "Go to the crew"]
    tab.click("Go to the crew")
    expect tab.is_visible("Add handlers")
  })
}
