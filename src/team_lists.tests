// The Teams screen shows everyone's whole name, on a phone and on a desktop.
import test_tabs { css }
import server/scenarios
import ../share/terms { Terms }
import ./devices { Device, Typing, longest_word, shown }
import ./main { play }
import ./scenes { red, running_trial, swapped_trial, usual_terms }
import ./teams

with scenarios, test_tabs

test "a team of 12 is shown whole, to a supervisor and to a handler" {
  set_time_limit(10m)
  device = each(Device.all)
  play(() => {
    scene = running_trial()
    names: List<Text> = [
      "Amelia Okafor", "ann", "Benjamin Walsh", "bo", "Chloe Nguyen", "cy", "Daniel Kowalski",
      "Esther Campbell", "Farid Hussain", "Grace Murphy", "Hamza Ali", "Isabel Costa",
    ]

    for i, name in reverse names {
      if name.has(' ') { _ = scene.enlist(name, "h{i}", has_accepted: false) }
    }

    sue = device.open(scene, "sue", "/teams")
    expect shown(sue, ".team > *") == ["Main", names.join(", ")]
    expect shown(device.open(scene, "ann", "/teams"), ".team > *") == ["Main", names.join(", ")]
    sue.click("Rename Main")
    expect sue.value("Name") == "Main"
  })
}

test "a team of 40 is shown whole, with a name of 100 letters and two that are the same" {
  set_time_limit(10m)
  device = each(Device.all)
  play(() => {
    (scene, _) = swapped_trial()
    (numbered, longest) = (List.filled_by(35, i => "Handler {10 + i}"), "W".repeat(100))
    _ = scene.enlist(longest, "longest", red, has_accepted: false)
    for mailbox in ["sam1", "sam2"] {
      _ = scene.enlist("Sam Lee", mailbox, red, has_accepted: false)
    }

    for i, name in numbered { _ = scene.enlist(name, "h{i}", red, has_accepted: false) }

    (sue, ann) = (device.open(scene, "sue", "/teams"), device.open(scene, "ann", "/teams"))
    first = "ann, bo, {numbered.join(", ")}"
    sams = "Sam Lee (sam1@example.com), Sam Lee (sam2@example.com)"
    expect shown(sue, ".team > *") == ["Red", "{first}, {sams}, {longest}", "Blue", "cy, di"]
    expect shown(ann, ".team > *")
      == ["Red", "{first}, Sam Lee, Sam Lee, {longest}", "Blue", "cy, di"]

    for button in ["Rename Red", "Remove Red", "Rename Blue", "Remove Blue"] {
      sue.click(button)
      expect sue.is_visible(css("dialog"))
      sue.click("Cancel")
    }
  })
}

// ## Whatever the names are

data Names { title: Typing, ed: Typing, teams: DrawnTeams }
data DrawnTeam { name: Typing, handlers: Handlers }
type Handlers = List<Typing> where it.size <= 20
type DrawnTeams = List<DrawnTeam> where 1 <= it.size <= 3

// Ed has a drawn name, which is also in his top bar.
type Reader = sue | ed

test "the Teams screen shows every name whole, and never scrolls sideways" (
  device: Device,
  reader: Reader,
  drawn: Names,
) {
  set_time_limit(10m)
  expect_whole_lists(device, reader, drawn)
}

test "the Teams screen has room for the longest title, team's name and reader's name" {
  set_time_limit(10m)
  team = DrawnTeam { name: longest_word, handlers: [longest_word, longest_word] }
  names = Names { title: longest_word, ed: longest_word, teams: [team] }
  expect_whole_lists(each(Device.all), each(Reader.all), names)
}

// Drawn names begin with numbers, which set their order and keep them apart.
fn expect_whole_lists(device: Device, reader: Reader, drawn: Names) {
  play(() => {
    scene = running_trial(Terms { ..usual_terms, title: drawn.title.name("T") })
    eds_name = drawn.ed.text("Z", 100)
    _ = scene.enlist(eds_name, "ed")

    var expected: List<Text> = ["Main", "ann, bo, cy, {eds_name}"]
    for i, team in drawn.teams {
      team_name = team.name.name("{i}")
      id = scene.sue.send(Server.teams.add(scene.id, team_name))
      names = List.filled_by(team.handlers.size, n => team.handlers[n].text("{i}{10 + n}", 100))
      for n, name in reverse names { _ = scene.enlist(name, "h{i}-{n}", id, has_accepted: false) }
      expected.extend([team_name, if names.is_empty() { "Nobody" } else { names.join(", ") }])
    }

    expect shown(device.open(scene, reader.name, "/teams"), ".team > *") == expected
  })
}
