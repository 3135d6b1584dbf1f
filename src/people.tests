import test_tabs { open_tab }
import server/scenarios { Checkpoint, TestClient, anonymous, checkpoint }
import ../share/team { main_team }
import ./account { mailed_code, signed_in }
import ./main { play }
import ./people
import ./reset
import ./roles { Role }
import ./scenes { Scene, february, march, worked_trial }

// Returns someone whom the admin has invited, and their account's id.
pub fn invited(name: Str, role: Role = :handler) -> (TestClient, Text) {
  (admin, since) = (signed_in("admin"), checkpoint())
  admin.send(Server.people.invite(name, "{name}@example.com", role))
  (accept_invitation(name, since), id_of(admin, name))
}

// Chooses a password by the link that was mailed to them, and signs in.
pub fn accept_invitation(mailbox: Str, since: Checkpoint) -> TestClient {
  anonymous().send(Server.reset.set_password(mailed_code(mailbox, since), "a-password"))
  signed_in(mailbox)
}

pub fn id_of(staff: TestClient, name: Str) -> Text {
  everyone = staff.send(Server.people.list())
  copy (everyone.first_where(it => it.email == "{name}@example.com") else panic("not listed")).id
}

test "an admin invites someone as a supervisor, demotes them, and disables them"
    with scenarios, test_tabs {
  play(() => {
    (office, since) = (signed_in("admin").open_tab("/account"), checkpoint())
    office.click("People")
    office.click("Invite someone")
    office.type("Their name", "ann")
    office.type("Their email", "ann@example.com")
    office.type("Their role", "supervisor")
    office.click("Invite")

    ann = accept_invitation("ann", since)
    expect ann.send(Server.people.list()).size == 2
    office.click("Change ann@example.com")
    office.click("Make handler")
    expect ann.send(Server.people.list()) fails e and e.kind is :forbidden
    office.click("Change ann@example.com")
    office.click("Disable")
    expect ann.send(Server.people.list()) fails e and e.kind is :signed_out
  })
}

test "a supervisor can't give a role, or disable anyone" with scenarios {
  play(() => {
    ((ann, _), _, _) = (invited("ann", :supervisor), invited("bo", :supervisor), invited("di"))
    inviting = Server.people.invite("cy", "cy@example.com", :supervisor)
    expect ann.send(inviting) fails e and e.kind is :forbidden
    for person in ann.send(Server.people.list()) {
      expect ann.send(Server.people.set_disabled(person.id, true)) fails e and e.kind is :forbidden
    }
  })
}

test "an admin can disable another, even the first, but not themselves" with scenarios {
  play(() => {
    ((ann, ann_id), first) = (invited("ann", :admin), signed_in("admin"))
    ann.send(Server.people.set_disabled(id_of(ann, "admin"), true))
    expect first.send(Server.people.list()) fails e and e.kind is :signed_out
    expect ann.send(Server.people.set_disabled(ann_id, true)) fails e and e.kind is :forbidden
  })
}

// Di and Ed are on the crew, but haven't accepted their invitations. Di has worked on February 22.
fn trial_with_invitees() -> Scene {
  scene = worked_trial()
  scene.work(scene.enlist("di", has_accepted: false), [22])
  _ = scene.enlist("ed", has_accepted: false)
  scene
}

test "once the ballot is open, inviting someone again sends a link and leaves the roll as it was"
    with scenarios {
  play(() => {
    scene = trial_with_invitees()
    scene.sue.send(scene.opening(march(3)))
    (boss, since) = (signed_in(each("sue", "admin")), checkpoint())
    boss.send(Server.people.invite("di", "ed@example.com", :handler))
    boss.send(Server.people.invite("ed", "di@example.com", :handler))
    expect scene.roll(main_team, february(22)) == "ann ✓, bo, cy ✓, di ✓, ed"

    expect accept_invitation("di", since).send(Server.account.my_name()) == "di"
  })
}

test "before the ballot, an invitee's name is corrected by a supervisor who isn't on their crew"
    with scenarios {
  play(() => {
    scene = trial_with_invitees()
    signed_in("admin").send(Server.people.set_role(scene.ann.id, :supervisor))
    scene.ann.client.send(Server.people.invite("ed", "di@example.com", :handler))
    expect scene.roll(main_team, february(22)) == "ann ✓, bo, cy ✓, di ✓, ed"
    scene.sue.send(Server.people.invite("diana", "di@example.com", :handler))
    expect scene.roll(main_team, february(22)) == "ann ✓, bo, cy ✓, diana ✓, ed"
  })
}
