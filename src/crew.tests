import test_tabs { css, role }
import server/scenarios { becomes_true }
import ./account { signed_in }
import ./main { play }
import ./people { id_of, invited }
import ./scenes { answer, february, planned_trial, running_trial }
import ./trials

with scenarios

test "a handler sees a trial once a supervisor adds them, and not after they're removed"
    with test_tabs {
  play(() => {
    (scene, (di, _)) = (running_trial(), invited("di"))
    (office, phone) = (scene.open(scene.sue, "/crew"), di.open_tab("/"))
    office.click("Add handlers")
    office.type("Handlers", "example")
    expect office.texts(css("[role=option]")) == ["di (di@example.com)"]
    office.click(role(:option, "di (di@example.com)"))
    office.click("Add")
    expect office.texts(css("tbody .name")) == ["ann", "bo", "cy", "di"]
    expect becomes_true(15s, () => phone.is_visible("Terminal 2 ramp"))

    office.click("Remove di")
    expect di.send(Server.crew.list(scene.id)) fails e and e.kind is :not_found
  })
}

test "someone with a day on record stays on the crew" {
  play(() => {
    scene = running_trial()
    scene.work(scene.ann, [22])
    removal = Server.crew.remove(scene.id, scene.ann.id)
    expect answer(scene.sue, removal) == "They have days on record, so they stay on the crew."
    scene.sue.send(scene.tick(scene.ann, february(22), has_worked: false))
    expect answer(scene.sue, removal) == "accepted"
  })
}

test "only handlers go on a crew, once each, and only a supervisor puts them there" {
  play(() => {
    scene = planned_trial()
    for other_id in [id_of(scene.sue, "sue"), "nobody"] {
      expect answer(scene.sue, Server.crew.add(scene.id, [other_id]))
        == "Only handlers can be put on a crew."
    }

    scene.sue.send(Server.crew.add(scene.id, [scene.ann.id, scene.ann.id]))
    expect scene.sue.send(Server.crew.list(scene.id)).size == 3
    expect answer(scene.ann.client, Server.crew.remove(scene.id, scene.bo.id))
      == "Only a supervisor can do that."
  })
}

test "a handler who is promoted can't run their own crew's trial" {
  play(() => {
    scene = running_trial()
    signed_in("admin").send(Server.people.set_role(scene.ann.id, :supervisor))
    ann = signed_in("ann")
    expect ann.send(Server.trials.one(scene.id)).part is :handler
    expect answer(ann, Server.crew.remove(scene.id, scene.bo.id))
      == "You're on this trial's crew, so another supervisor has to run it."
  })
}

test "an invitation isn't withdrawn from someone who is on a crew" {
  play(() => {
    (scene, admin) = (planned_trial(), signed_in("admin"))
    admin.send(Server.people.invite("di", "di@example.com", :handler))
    di_id = id_of(admin, "di")
    admin.send(Server.crew.add(scene.id, [di_id]))
    expect answer(admin, Server.people.withdraw(di_id)).starts_with("They're on a trial's crew.")
    admin.send(Server.crew.remove(scene.id, di_id))
    expect answer(admin, Server.people.withdraw(di_id)) == "accepted"
  })
}
