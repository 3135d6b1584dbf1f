// The Teams screen shows everyone's whole name, on a phone and on a desktop.
import test_tabs { css }
import server/scenarios
import ../share/team { TeamId, main_team }
import ./account { UserName }
import ./crew
import ./devices { Device, shown }
import ./main { play }
import ./people { id_of }
import ./scenes { Scene, red, running_trial, swapped_trial }

with scenarios, test_tabs

// Invites a handler, whose address is `mailbox`@example.com, and puts them in a team.
fn enlist(scene: Scene, name: Str, mailbox: Str, team: TeamId) {
  valid_name = UserName.of(name) else panic("it isn't a name")
  scene.sue.send(Server.people.invite(valid_name, "{mailbox}@example.com", :handler))
  scene.sue.send(Server.crew.add(scene.id, [id_of(scene.sue, mailbox)], team))
}

test "a team of 12 is shown whole, to a supervisor and to a handler" {
  set_time_limit(10m)
  device = each(Device.all)
  play(() => {
    scene = running_trial()
    names: List<Text> = [
      "Amelia Okafor", "ann", "Benjamin Walsh", "bo", "Chloe Nguyen", "cy", "Daniel Kowalski",
      "Esther Campbell", "Farid Hussain", "Grace Murphy", "Hamza Ali", "Isabel Costa",
    ]

    for i, name in reverse names {
      if name.has(' ') { enlist(scene, name, "h{i}", main_team) }
    }

    sue = device.open(scene, "sue", "/teams")
    expect shown(sue, ".team > *") == ["Main", names.join(", ")]
    expect shown(device.open(scene, "ann", "/teams"), ".team > *") == ["Main", names.join(", ")]
    sue.click("Rename Main")
    expect sue.value("Name") == "Main"
  })
}

test "a team of 40 is shown whole, with a name of 100 letters and two that are the same" {
  set_time_limit(10m)
  device = each(Device.all)
  play(() => {
    (scene, _) = swapped_trial()
    (numbered, longest) = (List.filled_by(35, i => "Handler {10 + i}"), "W".repeat(100))
    enlist(scene, longest, "longest", red)
    for mailbox in ["sam1", "sam2"] { enlist(scene, "Sam Lee", mailbox, red) }
    for i, name in numbered { enlist(scene, name, "h{i}", red) }

    (sue, ann) = (device.open(scene, "sue", "/teams"), device.open(scene, "ann", "/teams"))
    first = "ann, bo, {numbered.join(", ")}"
    sams = "Sam Lee (sam1@example.com), Sam Lee (sam2@example.com)"
    expect shown(sue, ".team > *") == ["Red", "{first}, {sams}, {longest}", "Blue", "cy, di"]
    expect shown(ann, ".team > *")
      == ["Red", "{first}, Sam Lee, Sam Lee, {longest}", "Blue", "cy, di"]

    for button in ["Rename Red", "Remove Red", "Rename Blue", "Remove Blue"] {
      sue.click(button)
      expect sue.is_visible(css("dialog"))
      sue.click("Cancel")
    }
  })
}
