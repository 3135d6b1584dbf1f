import time
import server/scenarios { kill, start, wait }
import ../share/pattern { Counts, Pattern }
import ../share/terms { Terms }
import ./ballot
import ./main { play }
import ./scenes { Scene, answer, february, race, usual_terms, voting_trial, worked_trial }
import ./trial { Stage }
import ./trials

fn stage_of(scene: Scene) -> Stage { scene.cy.client.send(Server.trials.one(scene.id)).stage }

test "a ballot only closes early once everyone has voted, and then stays as it is" with scenarios {
  play(() => {
    scene = voting_trial()
    closing = Server.closing.close_early(scene.id)
    scene.vote(scene.ann, :new)
    expect answer(scene.sue, closing)
      == "The ballot stays open until its deadline, unless everyone has voted."
    scene.vote(scene.bo, :new)
    expect answer(scene.ann.client, closing) == "Only a supervisor can do that."
    scene.sue.send(closing)

    expect answer(scene.bo.client, Server.ballot.vote(scene.id, :old)) == "The ballot has closed."
    expect answer(scene.sue, closing) == "The ballot has closed."
    expect answer(scene.sue, scene.tick(scene.cy, february(27))).ends_with("record is locked.")
    expect stage_of(scene) == :decided(Counts { old: 0, new: 2 })
  })
}

test "a ballot closes by itself at midnight at the airport" with scenarios {
  play(() => {
    // March 3 ends in Tokyo at 15:00 UTC, which is 54 hours after the scene starts.
    var scene = voting_trial(Terms { ..usual_terms, zone: "Asia/Tokyo" })
    wait(53h + 55m)
    scene.sign_in_again()
    scene.vote(scene.ann, :old)
    wait(6m)
    expect stage_of(scene) == :decided(Counts { old: 1, new: 0 })
  })
}

test "a ballot still closes at midnight if the clocks change while it's open" with scenarios {
  (zone, last_day, midnight) = each(
    ("America/Los_Angeles", "2027-03-14", "2027-03-15T00:00:00-07:00"),  // forward, from -08:00
    ("Australia/Sydney", "2027-04-04", "2027-04-05T00:00:00+10:00"),     // back, from +11:00
  )
  play(() => {
    closes_at = time.parse(midnight) else panic("no such time")
    wait(closes_at - 72h - Clock.now())
    var scene = worked_trial(Terms { ..usual_terms, zone })
    scene.sue.send(scene.opening(time.Date.parse(last_day) else panic("no such date")))

    wait(closes_at - 1m - Clock.now())
    scene.sign_in_again()
    wait(closes_at - 5s - Clock.now())
    scene.vote(scene.ann, :new)
    wait(6s)
    expect answer(scene.bo.client, Server.ballot.vote(scene.id, :old)) == "The ballot has closed."
    expect stage_of(scene) == :decided(Counts { old: 0, new: 1 })
  })
}

test "a deadline that passes while the server is down still closes the ballot" with scenarios {
  play(() => {
    var scene = voting_trial()
    scene.vote(scene.ann, :new)
    kill()
    wait(72h)
    start([])
    scene.sign_in_again()
    expect answer(scene.bo.client, Server.ballot.vote(scene.id, :old)) == "The ballot has closed."
    wait(1m)
    expect stage_of(scene) == :decided(Counts { old: 0, new: 1 })
  })
}

test "a change of vote that races the close is either counted or refused" with scenarios {
  play(() => {
    scene = voting_trial()
    for member in [scene.ann, scene.bo] { scene.vote(member, :new) }
    racing = [
      (scene.bo.client, Server.ballot.vote(scene.id, :old)),
      (scene.sue, Server.closing.close_early(scene.id)),
    ]
    answers = race(racing)
    changed = if answers[0] == "accepted" { 1 } else { 0 }
    expect stage_of(scene) == :decided(Counts { old: changed, new: 2 - changed })
  })
}
