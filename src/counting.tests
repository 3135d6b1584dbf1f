import test_tabs { css }
import server/scenarios { kill, start, wait }
import ./main { play }
import ./scenes { march, worked_trial }
import ./state { State }

test "a count has just its own trial's votes" {
  var db = State {}
  for (trial_id, voter, choice) in [
    ("t", "a", Pattern.new),
    ("t", "b", :old),
    ("t", "c", :new),
    ("t2", "a", :old),
  ] {
    db.votes.put((trial_id, voter), Private(voter, choice))
  }

  expect count_votes(db.votes, "t") == Counts { old: 1, new: 2 }
}

test "a count of a thousand votes leaves none out" {
  var db = State {}
  for n in 0..1000 {
    db.votes.put(("t", "{n}"), Private("{n}", if n < 499 { Pattern.old } else { Pattern.new }))
  }

  expect count_votes(db.votes, "t") == Counts { old: 499, new: 501 }
}

test "in a ballot of twelve, each voter's last choice is counted, and one vote decides it"
    with scenarios, test_tabs {
  play(() => {
    var scene = worked_trial()
    others = List.filled_by(10, n => scene.add_qualified("handler{n}"))
    scene.sue.send(scene.opening(march(3)))

    // It's 7 to 4 for the old pattern, until three go one way and Ann the other. Bo doesn't vote.
    for n, member in others {
      scene.vote(member, if n < 7 { :old } else { :new })
    }

    scene.vote(scene.ann, :new)
    kill()
    start([])
    for member in others[..3] { scene.vote(member, :new) }
    scene.vote(scene.ann, :old)

    wait(72h)
    scene.sign_in_again()
    expect scene.open(scene.cy.client).texts(css(".board h2, .votes, .board dd"))
      == ["The new pattern wins", "5 votes", "6 votes", "12 of 13", "11", "1"]
  })
}
