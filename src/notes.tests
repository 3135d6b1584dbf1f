import test_tabs { css, role }
import server/scenarios { kill, start }
import ./account { signed_in }
import ./days
import ./main { play }
import ./scenes { february, march, running_trial }

with scenarios

test "a handler writes a note, changes it after a restart, and deletes it" with test_tabs {
  play(() => {
    scene = running_trial()
    tab = scene.open(scene.ann.client)
    tab.click("My notes")
    expect tab.count(css(".day b")) == 8 and tab.texts(css(".day b"))[0] == "Monday, Mar 1"
    tab.click("Add a note for Monday, Mar 1")
    tab.click("Save")
    expect tab.is_visible("Choose how you felt.")
    tab.click(role(:radio, "Drained"))
    tab.click("Slept badly")
    tab.type("Anything to remember?", "Two late arrivals")
    tab.click("Save")
    expect tab.texts(css(".note b, .note .badge, .note .typed"))
      == ["4 · Drained", "Slept badly", "Two late arrivals"]

    kill()
    start([])
    tab.reload()
    tab.click("Edit Monday, Mar 1")
    tab.click(role(:radio, "Fine"))
    tab.click("Save")
    expect tab.texts(css(".note b, .note .badge")) == ["2 · Fine", "Slept badly"]

    tab.click("Delete Monday, Mar 1")
    tab.click("Delete")
    expect tab.count(css(".note b")) == 0
  })
}

test "no supervisor, admin or workmate gets a handler's note" {
  play(() => {
    scene = running_trial()
    scene.note(scene.ann, february(22), Note { tiredness: :spent })
    for boss in [scene.sue, signed_in("admin")] {
      expect boss.send(Server.notes.diary(scene.id)) fails e and e.kind is :not_found
      boss.send(Server.notes.delete(scene.id, february(22), Seen.of(Note { tiredness: :spent })))
    }

    expect scene.bo.client.send(Server.notes.diary(scene.id)).all(entry => entry.note is none)
    expect scene.ann.client.send(Server.notes.diary(scene.id)).any(entry => entry.note is not none)
  })
}

test "a note isn't saved for a day to come, for another date, or over one from another device" {
  play(() => {
    (scene, note) = (running_trial(), Note { tiredness: :fine })
    expect scene.note(scene.ann, march(2), note) fails e
      and e.message == "That day hasn't begun yet."
    expect scene.note(scene.ann, february(1), note) fails e
      and e.message == "That isn't a trial day."
    scene.note(scene.ann, march(1), Note { tiredness: :spent })
    expect scene.note(scene.ann, march(1), note) fails e and e.code == "changed_elsewhere"
  })
}

test "a note outlasts its day being taken out of the trial" {
  play(() => {
    (scene, note) = (running_trial(), Note { tiredness: :fine })
    scene.note(scene.ann, march(1), note)
    scene.sue.send(Server.days.plan(scene.id, none, march(1), march(1)))
    expect scene.ann.client.send(Server.notes.diary(scene.id))[0]
      == Entry { date: march(1), pattern: none, note }
  })
}

test "a handler's comparison has their own notes, each under its day's pattern" with test_tabs {
  play(() => {
    scene = running_trial()
    tab = scene.open(scene.ann.client, "/notes")
    expect tab.is_visible("Note a day under each pattern to compare them")

    scene.note(scene.ann, february(24), Note { tiredness: :spent, strains: [:sleep, :aches] })
    scene.note(scene.ann, february(22), Note { tiredness: :tired, strains: [:sleep, :sleep] })
    scene.note(scene.ann, february(23), Note { tiredness: :tired })
    tab.reload()
    expect tab.texts(css(".note-count")) == ["3 notes", "0 notes"]

    scene.note(scene.ann, february(26), Note { tiredness: :fresh, strains: [:home] })
    scene.note(scene.ann, february(27), Note { tiredness: :drained })
    scene.note(scene.bo, february(28), Note { tiredness: :spent })
    scene.note(scene.ann, march(1), Note { tiredness: :spent })
    scene.sue.send(Server.days.plan(scene.id, none, march(1), march(1)))
    tab.reload()
    expect tab.is_visible("You found the new pattern less tiring")
    expect tab.texts(css(".average")) == ["3.7", "2.5"]
    expect tab.texts(css(".pattern-old .number"))
      == ["2 of 3", "1 of 3", "0 of 3", "0 of 3", "0 of 3"]
    expect tab.texts(css(".pattern-new .number"))
      == ["0 of 2", "0 of 2", "0 of 2", "0 of 2", "1 of 2"]
    expect tab.texts(css(".pattern-old .bar")) == ["3", "3", "5"]
    expect tab.texts(css(".pattern-new .bar")) == ["1", "4"]
    expect tab.attribute(css(".bar", text: "4"), "style")?.contains("96px") == true
    expect tab.count(css(`.pattern-new .track > [style*="50%"]`)) == 1
  })
}
