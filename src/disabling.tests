// Disabling an account that has earned a ballot.
import calls { ExportCall }
import server/scenarios
import ../share/pattern { Counts }
import ./account { signed_in }
import ./closing
import ./main { play }
import ./people
import ./scenes { Member, answer, voting_trial }
import ./trials

with scenarios

const must_wait =
  "They qualified for a ballot that's open, so disabling them must wait until it closes."

fn disabling(member: Member) -> ExportCall<()> { Server.people.set_disabled(member.id, true) }

test "nobody who qualified is disabled until the ballot closes, whether or not they've voted" {
  play(() => {
    (scene, admin) = (voting_trial(), signed_in("admin"))
    scene.vote(scene.ann, :new)
    for voter in [scene.bo, scene.ann] {
      expect answer(admin, disabling(voter)) == must_wait
      expect voter.client.send(Server.trials.one(scene.id)).i_qualify
    }

    expect answer(admin, disabling(scene.cy)) == "accepted"
    scene.vote(scene.bo, :old)
    scene.sue.send(Server.closing.close_early(scene.id))
    expect scene.sue.send(Server.trials.one(scene.id)).stage == :decided(Counts { old: 1, new: 1 })
    expect answer(admin, disabling(scene.bo)) == "accepted"
  })
}
