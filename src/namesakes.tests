// Handlers who have the same name.
import test_tabs { css }
import server/scenarios { anonymous, checkpoint }
import ./account { mailed_code, signed_in }
import ./attendance
import ./crew
import ./main { play }
import ./people { id_of }
import ./reset
import ./scenes { Member, Scene, march, running_trial }

with scenarios, test_tabs

// Puts a new handler on the crew, whose address is LOGIN@example.com.
fn add_named(scene: Scene, name: Text, login: Str) -> Member {
  since = checkpoint()
  scene.sue.send(Server.people.invite(name, "{login}@example.com", :handler))
  anonymous().send(Server.reset.set_password(mailed_code(login, since), "a-password"))
  id = id_of(scene.sue, login)
  scene.sue.send(Server.crew.add(scene.id, [id]))
  Member { id, client: signed_in(login) }
}

test "a supervisor can tick the right one of two handlers who have the same name" {
  play(() => {
    scene = running_trial()
    (_, second) = (add_named(scene, "Sam Lee", "sam1"), add_named(scene, "Sam Lee", "sam2"))
    tab = scene.open(scene.sue, "/days/2027-03-01")
    before = tab.texts(css(".roll .name"))
    expect before == ["ann", "bo", "cy", "Sam Lee (sam1@example.com)", "Sam Lee (sam2@example.com)"]

    // Taking someone off the crew doesn't make the two change places.
    tab.click("Sam Lee (sam2@example.com) worked")
    scene.sue.send(Server.crew.remove(scene.id, scene.cy.id))
    tab.reload()
    expect tab.texts(css(".roll .name")) == before.filter(name => name != "cy")
    lines = scene.sue.send(Server.attendance.roll(scene.id, march(1))).lines
    expect lines.filter(line => line.has_worked).map(line => line.id) == [second.id]
  })
}
