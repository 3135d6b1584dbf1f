// When a save is refused because of a change made elsewhere, its user can read why, and can see and
// press each choice, on a phone and on a desktop.
import calls { Edit }
import test_tabs { BrowserTab, css, role }
import time { Date }
import server/scenarios { wait }
import ../share/note { Note }
import ../share/terms { Name }
import ./devices { Device, shown }
import ./main { play }
import ./notes
import ./people { invited }
import ./scenes { Scene, february, march, red, running_trial, swapped_trial }
import ./teams
import ./trials

with scenarios, test_tabs

table Choice | label: Str {
  mine       | "Keep mine"
  theirs     | "Use theirs"
}

// Where a note's dialog is opened from.
table Way  | screen: Str | button: Str                      | date: Date {
  my_notes | "/notes"    | "Add a note for Tuesday, Feb 23" | february(23)
  overview | ""          | "Add a note"                     | march(1)
}

const remark_field = "Anything to remember?"
const changed = "This changed while you were editing."
const choices = "Keep mine Use theirs"

// The messages about a note's scale, and about its remark or a team's name.
const under_scale = ".scale .field-error"
const under_text = "form > div > .field-error"

// Each of these has to be whole, and to have its dialog's width to run in.
fn dialog_messages(tab: BrowserTab, selector: Str) -> List<Text> {
  room = tab.bounding_box(css("dialog form")).width
  expect tab.bounding_boxes(css(selector)).all(box => box.width > room - 1.0)
  shown(tab, selector)
}

fn choose(device: Device, tab: BrowserTab, message: Str, choice: Choice) {
  device.press(tab, css("{message} button", text: choice.label))
}

fn saved_note(scene: Scene, date: Date) -> Note? {
  scene.ann.client.send(Server.notes.diary(scene.id)).first_where(it => it.date == date)?.note
}

// Ann hasn't worked yet, so the overview offers a note for today.
test "a note that clashes shows both messages whole, and is saved as its author chooses" {
  set_time_limit(10m)
  (device, way, choice) = (each(Device.all), each(Way.all), each(Choice.all))
  play(() => {
    scene = running_trial()
    tab = device.open(scene, "ann", way.screen)
    device.press(tab, way.button)
    device.press(tab, role(:radio, "Spent"))
    tab.type(remark_field, "My back hurts")
    theirs = Note { tiredness: :fine, remark: "From my phone" }
    scene.note(scene.ann, way.date, theirs)
    wait(5s)
    device.press(tab, "Save")
    expect saved_note(scene, way.date) == theirs
    expect dialog_messages(tab, under_scale) == ["{changed} {choices}"]
    expect dialog_messages(tab, under_text)
      == ["This changed to “From my phone” while you were editing. {choices}"]

    // A line is about 20 pixels high.
    expect tab.bounding_box(css("{under_scale} > *", text: changed)).height < 50.0

    for message in [under_scale, under_text] { choose(device, tab, message, choice) }
    device.press(tab, "Save")
    mine = Note { tiredness: :spent, remark: "My back hurts" }
    expect saved_note(scene, way.date) == if choice is :mine { mine } else { theirs }
    expect not tab.is_visible(css("dialog"))
  })
}

test "a team's name that clashes shows its message whole, and is saved as its supervisor chooses" {
  set_time_limit(10m)
  (device, choice) = (each(Device.all), each(Choice.all))
  play(() => {
    ((scene, _), (tom, _)) = (swapped_trial(), invited("tom", :supervisor))
    tab = device.open(scene, "sue", "/teams")
    device.press(tab, "Rename Red")
    tab.type("Name", "Crimson")
    _ = tom.send(Server.teams.rename(scene.id, red, Edit.of<Name>("Red", "Pink")))
    wait(5s)
    device.press(tab, "Save")
    expect dialog_messages(tab, under_text)
      == ["This changed to “Pink” while you were editing. {choices}"]

    choose(device, tab, under_text, choice)
    device.press(tab, "Save")
    expect tom.send(Server.trials.one(scene.id)).teams.map(team => team.name)
      == [if choice is :mine { "Crimson" } else { "Pink" }, "Blue"]
    expect not tab.is_visible(css("dialog"))
  })
}

test "an untouched remark shows a newer save, and its author is told before saving over it" {
  set_time_limit(10m)
  device = each(Device.all)
  play(() => {
    (scene, date) = (running_trial(), february(22))
    first = Note { tiredness: :fine, remark: "A twinge" }
    scene.note(scene.ann, date, first)
    tab = device.open(scene, "ann", "/notes")
    device.press(tab, "Edit Monday, Feb 22")
    device.press(tab, role(:radio, "Spent"))
    theirs = Note { ..first, remark: "From my phone" }
    _ = scene.ann.client.send(Server.notes.save(scene.id, date, Edit.of(some(first), some(theirs))))
    wait(5s)
    expect tab.is_checked(role(:radio, "Spent")) and tab.value(remark_field) == "From my phone"

    device.press(tab, "Save")
    expect saved_note(scene, date) == theirs
    expect dialog_messages(tab, under_text) == [changed]
    device.press(tab, "Save")
    expect saved_note(scene, date) == Note { tiredness: :spent, remark: "From my phone" }
  })
}
