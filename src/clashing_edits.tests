// When a save is refused because of a change made elsewhere, its user can read why, and can see and
// press each choice, on a phone and on a desktop.
import calls { Edit, Seen }
import test_tabs { BrowserTab, css, role }
import time { Date }
import server/scenarios { wait }
import ../share/note { Note, Remark }
import ../share/terms { DaysNeeded, Hours, Name, Roster, Terms }
import ./account { signed_in }
import ./devices { Device, Typing, longest_word, shown }
import ./main { play }
import ./notes
import ./people { invited }
import ./scenes {
  february, march, planned_trial, red, running_trial, saved_notes, swapped_trial, usual_terms,
}
import ./teams
import ./trials

with scenarios, test_tabs

table Choice | label: Str {
  mine       | "Keep mine"
  theirs     | "Use theirs"
}

// Where a note's dialog is opened from.
table Way  | screen: Str | button: Str                      | date: Date {
  my_notes | "/notes"    | "Add a note for Tuesday, Feb 23" | february(23)
  overview | ""          | "Add a note"                     | march(1)
}

const remark_field = "Anything to remember?"
const changed = "This changed while you were editing."
const choices = "Keep mine Use theirs"

// The messages about a note's scale, and about its remark or a team's name.
const under_scale = ".scale .field-error"
const under_text = "form > div > .field-error"

// Each of these has to be whole, and to have its dialog's width to run in.
fn dialog_messages(tab: BrowserTab, selector: Str) -> List<Text> {
  room = tab.bounding_box(css("dialog form")).width
  expect tab.bounding_boxes(css(selector)).all(box => box.width > room - 1.0)
  shown(tab, selector)
}

fn choose(device: Device, tab: BrowserTab, message: Str, choice: Choice) {
  device.press(tab, css("{message} button", text: choice.label))
}

// Ann hasn't worked yet, so the overview offers a note for today.
test "a note that clashes shows both messages whole, and is saved as its author chooses" {
  set_time_limit(10m)
  (device, way, choice) = (each(Device.all), each(Way.all), each(Choice.all))
  play(() => {
    scene = running_trial()
    tab = device.open(scene, "ann", way.screen)
    device.press(tab, way.button)
    device.press(tab, role(:radio, "Spent"))
    tab.type(remark_field, "My back hurts")
    theirs = Note { tiredness: :fine, remark: "From my phone" }
    scene.note(scene.ann, way.date, theirs)
    wait(5s)
    device.press(tab, "Save")
    expect saved_notes(scene.ann.client, scene.id).get(way.date) == theirs
    expect dialog_messages(tab, under_scale) == ["{changed} {choices}"]
    expect dialog_messages(tab, under_text)
      == ["This changed to “From my phone” while you were editing. {choices}"]

    // A line is about 20 pixels high.
    expect tab.bounding_box(css("{under_scale} > *", text: changed)).height < 50.0

    for message in [under_scale, under_text] { choose(device, tab, message, choice) }
    device.press(tab, "Save")
    mine = Note { tiredness: :spent, remark: "My back hurts" }
    expect saved_notes(scene.ann.client, scene.id).get(way.date)
      == if choice is :mine { mine } else { theirs }
    expect not tab.is_visible(css("dialog"))
  })
}

test "a team's name that clashes shows its message whole, and is saved as its supervisor chooses" {
  set_time_limit(10m)
  (device, choice) = (each(Device.all), each(Choice.all))
  play(() => {
    ((scene, _), (tom, _)) = (swapped_trial(), invited("tom", :supervisor))
    tab = device.open(scene, "sue", "/teams")
    device.press(tab, "Rename Red")
    tab.type("Name", "Crimson")
    _ = tom.send(Server.teams.rename(scene.id, red, Edit.of<Name>("Red", "Pink")))
    wait(5s)
    device.press(tab, "Save")
    expect dialog_messages(tab, under_text)
      == ["This changed to “Pink” while you were editing. {choices}"]

    choose(device, tab, under_text, choice)
    device.press(tab, "Save")
    expect tom.send(Server.trials.one(scene.id)).teams.map(team => team.name)
      == [if choice is :mine { "Crimson" } else { "Pink" }, "Blue"]
    expect not tab.is_visible(css("dialog"))
  })
}

test "an untouched remark shows a newer save, and its author is told before saving over it" {
  set_time_limit(10m)
  device = each(Device.all)
  play(() => {
    (scene, date) = (running_trial(), february(22))
    first = Note { tiredness: :fine, remark: "A twinge" }
    scene.note(scene.ann, date, first)
    tab = device.open(scene, "ann", "/notes")
    device.press(tab, "Edit Monday, Feb 22")
    device.press(tab, role(:radio, "Spent"))
    theirs = Note { ..first, remark: "From my phone" }
    _ = scene.ann.client.send(Server.notes.save(scene.id, date, Edit.of(some(first), some(theirs))))
    wait(5s)
    expect tab.is_checked(role(:radio, "Spent")) and tab.value(remark_field) == "From my phone"

    device.press(tab, "Save")
    expect saved_notes(scene.ann.client, scene.id).get(date) == theirs
    expect dialog_messages(tab, under_text) == [changed]
    device.press(tab, "Save")
    expect saved_notes(scene.ann.client, scene.id).get(date)
      == Note { tiredness: :spent, remark: "From my phone" }
  })
}

test "a name that's changed elsewhere before any typing shows at once, and is edited from there" {
  play(() => {
    scene = running_trial()
    tab = scene.open(scene.sue, "/teams")
    tab.click("Rename Main")
    _ = signed_in("admin").send(Server.teams.rename(scene.id, red, Edit.of<Name>("Main", "Pink")))
    wait(5s)
    expect tab.value("Name") == "Pink"
    tab.type("Name", "Pink 2")
    tab.click("Save")
    expect tab.texts(css(".team b, dialog")) == ["Pink 2"]
  })
}

// ## Every form that edits something saved

// Here, a clash is in all of a form's fields at once, and the other save's text is any of these.
const typings: List<Typing> = [
  Typing { percent: 5, word_size: none },
  Typing { percent: 100, word_size: 7 },
  longest_word,
]

// Presses Save, and answers each of `questions`, which have to be all that are asked.
fn settle(device: Device, tab: BrowserTab, questions: [Text], choice: Choice) {
  wait(5s)
  device.press(tab, "Save")
  messages = "form :is(.field-error, .form-error)"
  is_dialog = tab.is_visible(css("dialog"))
  texts = if is_dialog { dialog_messages(tab, messages) } else { shown(tab, messages) }
  expect texts.count(text => text.ends_with("while you were editing. {choices}")) == questions.size
  for question in questions { choose(device, tab, question, choice) }
  expect not tab.screen().contains("Keep mine")
  device.press(tab, "Save")
}

const my_note = Note { tiredness: :tired, strains: [:sleep], remark: "Mine" }

fn write_my_note(device: Device, tab: BrowserTab) {
  device.press(tab, role(:radio, "Tired"))
  device.press(tab, "Slept badly")
  tab.type(remark_field, my_note.remark)
}

test "any clash over a note can be read and settled, wherever its dialog is opened" {
  set_time_limit(10m)
  (device, way) = (each(Device.all), each(Way.all))
  (typing, choice) = (each(typings), each(Choice.all))
  play(() => {
    scene = running_trial()
    tab = device.open(scene, "ann", way.screen)
    device.press(tab, way.button)
    write_my_note(device, tab)
    remark = Remark.of(typing.text("R", 500)) else panic("it's too long")
    theirs = Note { tiredness: :fresh, strains: [:home], remark }
    scene.note(scene.ann, way.date, theirs)
    settle(device, tab, [under_scale, ".row .field-error", under_text], choice)
    expect saved_notes(scene.ann.client, scene.id).get(way.date)
      == if choice is :mine { my_note } else { theirs }
  })
}

test "a clash with a note's deletion can be read and settled" {
  set_time_limit(10m)
  (device, choice) = (each(Device.all), each(Choice.all))
  play(() => {
    (scene, first) = (running_trial(), Note { tiredness: :fine })
    scene.note(scene.ann, february(22), first)
    tab = device.open(scene, "ann", "/notes")
    device.press(tab, "Edit Monday, Feb 22")
    write_my_note(device, tab)
    scene.ann.client.send(Server.notes.delete(scene.id, february(22), Seen.of(first)))
    settle(device, tab, [".form-error"], choice)
    expect saved_notes(scene.ann.client, scene.id).get(february(22))
      == if choice is :mine { my_note } else { none }
  })
}

test "any clash over a team's name can be read and settled" {
  set_time_limit(10m)
  (device, typing, choice) = (each(Device.all), each(typings), each(Choice.all))
  play(() => {
    (scene, theirs) = (running_trial(), typing.name("T"))
    tab = device.open(scene, "sue", "/teams")
    device.press(tab, "Rename Main")
    tab.type("Name", "Mine")
    _ = signed_in("admin").send(Server.teams.rename(scene.id, red, Edit.of<Name>("Main", theirs)))
    settle(device, tab, [under_text], choice)
    expect scene.sue.send(Server.trials.one(scene.id)).teams[0].name
      == if choice is :mine { "Mine" } else { theirs }
  })
}

test "any clash over the terms can be read and settled" {
  set_time_limit(10m)
  (device, typing, choice) = (each(Device.all), each(typings), each(Choice.all))
  play(() => {
    scene = planned_trial()
    tab = device.open(scene, "sue", "/terms")
    tab.type("Crew or area", "Mine")
    var questions: List<Text> = ["form > div:first-child > .field-error"]
    for pattern in ["old", "new"] {
      for field in ["Name", "Hours"] { tab.type("{field} of the {pattern} pattern", "Mine") }
      for n in 1..=2 {
        questions.push(".pattern-{pattern} > div:nth-of-type({n}) > .field-error")
      }
    }

    tab.type("Days needed under each pattern", "5")
    tab.type("The airport's time zone", "Europe/Paris")
    questions.extend([".columns > div > .field-error", ".columns > .field-error"])
    mine = terms_of(Roster { name: "Mine", hours: "Mine" }, 5, "Europe/Paris")
    hours = Hours.of(typing.text("H", 300)) else panic("it's too long")
    theirs = terms_of(Roster { name: typing.name("N"), hours }, 3, "America/Argentina/Buenos_Aires")
    _ = signed_in("admin").send(Server.trials.amend(scene.id, Edit.of(usual_terms, theirs)))
    settle(device, tab, questions, choice)
    expect scene.sue.send(Server.trials.one(scene.id)).terms
      == if choice is :mine { mine } else { theirs }
  })
}

fn terms_of(roster: Roster, days_needed: DaysNeeded, zone: Text) -> Terms {
  Terms { title: roster.name, old_roster: roster, new_roster: roster, days_needed, zone }
}
