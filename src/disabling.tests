// Disabling an account that has earned a ballot.
import calls { ExportCall }
import test_tabs { css }
import server/scenarios { TestClient, anonymous, becomes_true, checkpoint, kill, start }
import ../share/pattern { Counts }
import ./account { mailed_code, signed_in }
import ./ballot
import ./closing
import ./main { play }
import ./people
import ./reset
import ./roles { Role }
import ./scenes { Member, Scene, answer, march, race, voting_trial, worked_trial }
import ./trials

with scenarios

const must_wait =
  "They qualified for a ballot that's open, so disabling them must wait until it closes."

fn disabling(member: Member) -> ExportCall<()> { Server.people.set_disabled(member.id, true) }

test "nobody who qualified is disabled until the ballot closes, whether or not they've voted"
    with test_tabs {
  play(() => {
    (scene, admin) = (voting_trial(), signed_in("admin"))
    scene.vote(scene.ann, :new)
    for voter in [scene.bo, scene.ann] {
      expect answer(admin, disabling(voter)) == must_wait
      expect voter.client.send(Server.trials.one(scene.id)).i_qualify
    }

    expect answer(admin, disabling(scene.cy)) == "accepted"
    scene.vote(scene.bo, :old)
    scene.sue.send(Server.closing.close_early(scene.id))
    expect scene.sue.send(Server.trials.one(scene.id)).stage == :decided(Counts { old: 1, new: 1 })
    expect answer(admin, disabling(scene.bo)) == "accepted"
    expect notices(scene, scene.ann.client) == ["", "", ""]
  })
}

test "a voter's role can change, and they still can't be disabled" with test_tabs {
  play(() => {
    (scene, role) = (voting_trial(), each(Role.supervisor, Role.admin))
    office = signed_in("admin").open_tab("/people")
    office.click("Change bo@example.com")
    office.click("Make {role.name}")
    office.click("Change bo@example.com")
    office.click("Disable")
    expect office.has_text(css("body"), must_wait)
    scene.vote(scene.bo, :old)
  })
}

test "someone who qualified in two trials can't be disabled until both ballots have closed" {
  play(() => {
    (first, admin) = (voting_trial(), signed_in("admin"))
    second = first.another_trial()
    second.start()
    second.work(first.bo, [22, 23, 26, 27])
    second.sue.send(second.opening(march(3)))
    for scene in each([first, second], [second, first]) {
      expect answer(admin, disabling(scene.bo)) == must_wait
      scene.vote(scene.bo, :old)
      if scene.id == first.id { scene.vote(scene.ann, :old) }
      scene.sue.send(Server.closing.close_early(scene.id))
    }

    expect answer(admin, disabling(first.bo)) == "accepted"
  })
}

test "the owner of a stolen account resets its password, and votes again" {
  play(() => {
    (scene, since) = (voting_trial(), checkpoint())
    thief = signed_in("bo")
    thief.send(Server.ballot.vote(scene.id, :new))

    anonymous().send(Server.reset.send_link("bo@example.com"))
    anonymous().send(Server.reset.set_password(mailed_code("bo", since), "a-password"))
    signed_in("bo").send(Server.ballot.vote(scene.id, :old))
    expect thief.send(Server.ballot.vote(scene.id, :new)) fails e and e.kind is :signed_out
    scene.vote(scene.ann, :old)
    scene.sue.send(Server.closing.close_early(scene.id))
    expect scene.sue.send(Server.trials.one(scene.id)).stage == :decided(Counts { old: 2, new: 0 })
  })
}

// ## Disabled beforehand

// What this reader is told of disabled voters, wherever a ballot or its result is shown.
fn notices(scene: Scene, reader: TestClient) -> List<Text> {
  tab = scene.open(reader)
  var shown = List<Text>()
  for address in ["/trials/{scene.id}", "/trials/{scene.id}/ballot", "/"] {
    tab.visit(address)
    shown.push(tab.texts(css(".disabled-voters")).join("; "))
  }

  tab.close()
  shown
}

test "everyone is shown who was disabled when the ballot opened, even after they're enabled"
    with test_tabs {
  play(() => {
    (scene, admin) = (worked_trial(), signed_in("admin"))
    for member in [scene.bo, scene.cy] { admin.send(disabling(member)) }
    office = scene.open(scene.sue, "/ballot")
    office.click("Open the ballot")
    expect office.is_visible("Open the ballot for 2 handlers?")
    office.click("Lock and open")
    notice: Text = "Disabled when the ballot opened: bo"
    for reader in [scene.ann.client, scene.sue] {
      expect notices(scene, reader) == [notice, notice, notice]
    }

    admin.send(Server.people.set_disabled(scene.bo.id, false))
    expect answer(admin, disabling(scene.bo)) == must_wait
    signed_in("bo").send(Server.ballot.vote(scene.id, :old))
    scene.vote(scene.ann, :old)
    expect notices(scene, scene.ann.client) == [notice, notice, notice]
    scene.sue.send(Server.closing.close_early(scene.id))
    expect notices(scene, scene.sue) == [notice, notice, notice]

    kill()
    start([])
    expect scene.open(scene.ann.client).texts(css(".board h2, .votes, .board dd"))
      == ["The old pattern stays", "2 votes", "0 votes", "2 of 3", "2", "0"]
    expect notices(scene, scene.ann.client) == [notice, notice, notice]
  })
}

test "a voter who is disabled as the ballot opens is either spared or listed" {
  play(() => {
    scene = worked_trial()
    racing = [(scene.sue, scene.opening(march(3))), (signed_in("admin"), disabling(scene.bo))]
    answers = race(racing)
    expect answers[0] == "accepted"
    is_disabled = scene.sue.send(Server.people.list()).any(person => person.is_disabled)
    listed = scene.ann.client.send(Server.trials.one(scene.id)).disabled_voters
    expect listed.map(voter => voter.name).join(", ") == if is_disabled { "bo" } else { "" }
  })
}

test "a disabled voter's ballot waits for them, since they may yet be enabled" {
  play(() => {
    (scene, admin) = (worked_trial(), signed_in("admin"))
    admin.send(disabling(scene.bo))
    scene.sue.send(scene.opening(march(3)))
    scene.vote(scene.ann, :new)
    expect answer(scene.sue, Server.closing.close_early(scene.id))
      == "The ballot stays open until its deadline, unless everyone has voted."
  })
}

// ## The supervisor's check

test "the check names a qualified handler who is disabled, and not one who is left out"
    with test_tabs {
  play(() => {
    (scene, admin) = (worked_trial(), signed_in("admin"))
    office = scene.open(scene.sue, "/ballot")
    expect office.count(css(".locked-out")) == 0
    for member in [scene.bo, scene.cy] { admin.send(disabling(member)) }
    expect becomes_true(15s, () => office.count(css(".locked-out")) > 0)
    expect office.texts(css(".locked-out")) == ["Qualified, but disabled: bo"]
    expect office.texts(css(".names")) == ["ann, bo", "cy"]
  })
}

test "the check names a qualified handler who hasn't accepted, and the ballot still opens"
    with test_tabs {
  play(() => {
    scene = worked_trial()
    _ = scene.add_qualified("di", has_accepted: false)
    scene.work(scene.enlist("ed", has_accepted: false), [22])
    office = scene.open(scene.sue, "/ballot")
    expect office.is_visible("Will get a ballot: 3")
    expect office.texts(css(".locked-out"))
      == ["Qualified, but hasn't accepted their invitation: di"]
    office.click("Open the ballot")
    office.click("Lock and open")
    expect office.is_visible("0 of 3 voted so far")
    expect notices(scene, scene.ann.client) == ["", "", ""]
  })
}

test "the check gives both reasons for someone who is disabled and hasn't accepted" with test_tabs {
  play(() => {
    scene = worked_trial()
    for name in ["ed", "di"] {
      signed_in("admin").send(disabling(scene.add_qualified(name, has_accepted: false)))
    }

    expect scene.open(scene.sue, "/ballot").texts(css(".locked-out")) == [
      "Qualified, but disabled: di, ed",
      "Qualified, but haven't accepted their invitations: di, ed",
    ]
  })
}
