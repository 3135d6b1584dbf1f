import test_tabs { css }
import tzdata
import zone
import server/scenarios { becomes_true, wait }
import ../share/terms { Terms }
import ./account { joined, signed_in }
import ./crew
import ./days
import ./main { play }
import ./scenes {
  answer, february, handler, march, race, running_trial, usual_terms, voting_trial, worked_trial,
}
import ./trials

with scenarios

test "a ballot needs a supervisor, a voter, and a last day within the month" {
  play(() => {
    scene = running_trial()
    expect answer(scene.sue, scene.opening(march(3))) == "Nobody has qualified yet."
    scene.work(scene.ann, [22, 23, 26, 27])
    expect answer(scene.ann.client, scene.opening(march(3))) == "Only a supervisor can do that."
    expect answer(scene.ann.client, Server.ballot.vote(scene.id, :new))
      == "The ballot hasn't opened."
    for day in [february(28), march(1), Date { year: 2027, month: 4, day: 1 }] {
      expect answer(scene.sue, scene.opening(day)) == "Choose a day from tomorrow to 30 days ahead."
    }

    expect answer(scene.sue, scene.opening(march(31))) == "accepted"
  })
}

test "once the ballot is open, no supervisor or admin can change the record or the deadline" {
  play(() => {
    (scene, di) = (voting_trial(), handler("di"))
    attempts = [
      scene.tick(scene.cy, february(27)),
      scene.tick(scene.ann, february(27), has_worked: false),
      Server.days.plan(scene.id, :old, march(1), march(1)),
      Server.crew.add(scene.id, [di.id]),
      Server.crew.remove(scene.id, scene.ann.id),
      Server.trials.call_off(scene.id),
      scene.opening(march(9)),
    ]
    for boss in [scene.sue, signed_in("admin")] {
      for attempt in attempts {
        expect answer(boss, attempt) == "The ballot has opened, so this trial's record is locked."
      }
    }
  })
}

test "if a deciding tick races the opening, only one of them is saved" {
  play(() => {
    scene = worked_trial()
    racing = [scene.opening(march(3)), scene.tick(scene.cy, february(27))]
    answers = race(racing.map(call => (scene.sue, call)))
    expect answers.count(it => it == "accepted") == 1
    summary = scene.sue.send(Server.trials.one(scene.id))
    expect summary.qualified_count == if summary.stage is :running { 3 } else { 2 }
  })
}

test "only those who qualified can vote, and a second vote replaces the first" {
  play(() => {
    scene = voting_trial()
    for_new = Server.ballot.vote(scene.id, :new)
    expect answer(scene.cy.client, for_new)
      == "You haven't worked enough days under each pattern to vote."
    for outsider in [scene.sue, joined("mal")] {
      expect outsider.send(for_new) fails e and e.kind is :not_found
    }

    scene.vote(scene.ann, :new)
    scene.vote(scene.ann, :old)
    (hers, sues) = (
      scene.ann.client.send(Server.ballot.paper(scene.id)),
      scene.sue.send(Server.ballot.paper(scene.id)),
    )
    expect hers.my_vote == :old and sues.my_vote is none and sues.turnout == 1
  })
}

test "a vote is saved once, even if the server crashes or its disk fails" {
  play(() => {
    scene = voting_trial()
    same_call = scene.ann.client.with_header("idempotency-key", "anns-vote")
    _ = simulate(() => same_call.post_call(Server.ballot.vote(scene.id, :new)))
    same_call.send(Server.ballot.vote(scene.id, :new))
    hers = scene.ann.client.send(Server.ballot.paper(scene.id))
    expect hers.turnout == 1 and hers.my_vote == :new
  })
}

// ## The deadline

fn trial_in(name: Str) -> Trial { Trial { terms: Terms { ..usual_terms, zone: name } } }

// The time in UTC at which a ballot in this zone closes, if it opens a week before its last day.
fn closing_time(name: Str, last_day: Str) -> Text {
  date = Date.parse(last_day) else panic("no such date")
  zone.format("%F %H:%M", deadline(trial_in(name), date.start_of_day() - 168h, date).closes_at)
}

// These are past dates, since a country can still change its plans for a later one.
test closing_time {
  // The days before and of a change forward, and then of a change back.
  "America/New_York", "2024-03-09"   => "2024-03-10 05:00"
  "America/New_York", "2024-03-10"   => "2024-03-11 04:00"
  "Europe/London", "2024-10-26"      => "2024-10-26 23:00"
  "Europe/London", "2024-10-27"      => "2024-10-28 00:00"

  // Midnight is skipped, midnight comes twice, and the day's last hour comes twice.
  "America/Havana", "2024-03-09"     => "2024-03-10 05:00"
  "America/Havana", "2024-11-02"     => "2024-11-03 04:00"
  "America/Santiago", "2024-04-06"   => "2024-04-07 04:00"

  // The far west and the far east, at the end of a year and on a leap day.
  "Pacific/Pago_Pago", "2024-12-31"  => "2025-01-01 11:00"
  "Pacific/Kiritimati", "2024-02-29" => "2024-02-29 10:00"
}

test "at every airport, a ballot closes just as its last day ends, whenever the clocks change" {
  for name in tzdata.names() {
    trial = trial_in(name)
    first_change = trial.zone().next_change(march(1).start_of_day()) else march(1).start_of_day()
    for change in [first_change, trial.zone().next_change(first_change) else first_change] {
      for days_after in -1..=1 {
        last_day = trial.today(change + 24h * days_after)
        closes_at = deadline(trial, change - 168h, last_day).closes_at
        expect (name, trial.today(closes_at - 1ms)) == (name, last_day)
        expect (name, some(trial.today(closes_at))) == (name, last_day.plus_days(1))
      }
    }
  }
}

test "the choice of last days goes by the airport's date" {
  play(() => {
    // It's still February 28 there.
    scene = worked_trial(Terms { ..usual_terms, zone: "Pacific/Honolulu" })
    for day in [february(28), march(31)] {
      expect answer(scene.sue, scene.opening(day)) == "Choose a day from tomorrow to 30 days ahead."
    }

    expect answer(scene.sue, scene.opening(march(each(1, 30)))) == "accepted"
  })
}

// ## Through the page

test "a supervisor opens the ballot, the crew splits, and the old pattern stays" with test_tabs {
  play(() => {
    scene = worked_trial()
    office = scene.open(scene.sue, "/ballot")
    expect office.texts(css(".names")) == ["ann, bo", "cy"]
    expect office.texts(css(".alert")) == [
      "The trial still has 1 day to come.",
      "Nobody in Main is recorded on Mar 1.",
      "Can still qualify: cy",
    ]
    office.click("Open the ballot")
    office.click("Lock and open")
    expect office.has_text(css("main"), "Voting closes at the end of Monday, Mar 8.")

    anns = scene.open(scene.ann.client, "/ballot")
    anns.set_network(:lost_reply(1))
    anns.click("Vote for the new pattern")
    expect becomes_true(45s, () => anns.is_visible("You voted for the new pattern."))
    expect anns.texts(css(".option b")) == ["Five on, two off", "Four on, four off"]
    expect anns.texts(css(".option:has(svg) b")) == ["Four on, four off"]
    expect becomes_true(15s, () => office.is_visible("1 of 2 voted so far"))
    expect not office.is_visible("Close the ballot now")

    cys = scene.open(scene.cy.client, "/ballot")
    expect cys.is_visible("You were 1 new day short when it opened.")
      and cys.count(css(".option")) == 0

    scene.open(scene.bo.client, "/ballot").click("Vote for the old pattern")
    expect becomes_true(15s, () => office.is_visible("Close the ballot now"))
    office.click("Close the ballot now")
    office.click("Close it")
    for tab in [office, anns, cys] {
      expect becomes_true(15s, () => tab.is_visible("A tie, so the old pattern stays"))
    }
  })
}

test "the result shows each pattern's votes, and how many qualified and voted" with test_tabs {
  play(() => {
    var scene = voting_trial()
    choice = each(some(Pattern.new), some(Pattern.old), none)
    if choice is some(pattern) { scene.vote(scene.ann, pattern) }
    wait(72h)
    scene.sign_in_again()
    tab = scene.open(scene.cy.client)
    expect tab.texts(css(".board h2, .votes, .board dd")) == match choice {
      some(:new) => ["The new pattern wins", "0 votes", "1 vote", "2 of 3", "1", "1"]
      some(:old) => ["The old pattern stays", "1 vote", "0 votes", "2 of 3", "1", "1"]
      none => ["A tie, so the old pattern stays", "0 votes", "0 votes", "2 of 3", "0", "2"]
    }

    for pattern in Pattern.all {
      bar = tab.attribute(css(".line.pattern-{pattern.name} .track > span"), "style") else ""
      expect bar.contains("100%") == (choice == pattern)
    }

    headline = tab.texts(css(".board h2"))
    tab.visit("/")
    expect tab.texts(css(".card b")) == headline
  })
}

test "a tick that arrives after the ballot has opened is taken back, with the reason"
    with test_tabs {
  play(() => {
    scene = worked_trial()
    tab = scene.open(scene.sue, "/days/2027-02-27")
    tab.set_network(:late_request(5s))
    tab.click("cy worked")
    scene.sue.send(scene.opening(march(3)))
    expect becomes_true(15s, () => tab.has_text(css("body"), "this trial's record is locked"))
    wait(10s)
    expect tab.texts(css(".roll .name")) == ["ann", "bo"]
  })
}

const early_close = "A supervisor can close it as soon as everyone has voted."

test "a voter is told that they can change their vote, and that the ballot may close early"
    with test_tabs {
  play(() => {
    scene = voting_trial()
    tab = scene.open(scene.ann.client, "/ballot")
    tab.click("Vote for the new pattern")
    expect tab.has_text(css("main"), "You can change that until the ballot closes. {early_close}")
  })
}

test "no screen speaks to a voter of a change without warning of an early close" with test_tabs {
  has_voted = each(false, true)
  play(() => {
    scene = voting_trial()
    if has_voted { scene.vote(scene.ann, :new) }
    tab = scene.ann.client.open_tab("/")
    screens = ["", "/days", "/days/2027-02-22", "/crew", "/teams", "/notes", "/ballot"]
    for address in screens.map(screen => "/trials/{scene.id}{screen}") + ["/"] {
      tab.visit(address)
      shown = tab.screen()
      expect (address, shown.lower_ascii().contains("change"))
        == (address, shown.contains(early_close))
    }
  })
}
