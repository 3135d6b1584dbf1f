import test_tabs { BrowserTab, css, role }
import server/scenarios { TestClient, kill, start }
import ../share/note { Strain, Strains, Tiredness }
import ./account { signed_in }
import ./closing
import ./crew
import ./days
import ./main { play }
import ./scenes {
  answer, blue, february, march, red, running_trial, saved_notes, swapped_trial, usual_terms,
  voting_trial,
}
import ./trials

with scenarios

test "a handler writes a note, changes it after a restart, and deletes it" with test_tabs {
  play(() => {
    scene = running_trial()
    tab = scene.open(scene.ann.client)
    tab.click("My notes")
    expect tab.count(css(".day b")) == 8 and tab.texts(css(".day b"))[0] == "Monday, Mar 1"
    tab.click("Add a note for Monday, Mar 1")
    tab.click("Save")
    expect tab.is_visible("Choose how you felt.")
    tab.click(role(:radio, "Drained"))
    tab.click("Slept badly")
    tab.type("Anything to remember?", "Two late arrivals")
    tab.click("Save")
    expect tab.texts(css(".note b, .note .badge, .note .typed"))
      == ["4 · Drained", "Slept badly", "Two late arrivals"]

    kill()
    start([])
    tab.reload()
    tab.click("Edit Monday, Mar 1")
    tab.click(role(:radio, "Fine"))
    tab.click("Save")
    expect tab.texts(css(".note b, .note .badge")) == ["2 · Fine", "Slept badly"]

    tab.click("Delete Monday, Mar 1")
    tab.click("Delete")
    expect tab.count(css(".note b")) == 0
  })
}

test "no supervisor, admin or workmate gets a handler's note" {
  play(() => {
    scene = running_trial()
    scene.note(scene.ann, february(22), Note { tiredness: :spent })
    for boss in [scene.sue, signed_in("admin")] {
      expect boss.send(Server.notes.diary(scene.id)) fails e and e.kind is :not_found
      boss.send(Server.notes.delete(scene.id, february(22), Seen.of(Note { tiredness: :spent })))
    }

    expect scene.bo.client.send(Server.notes.diary(scene.id)).all(entry => entry.note is none)
    expect scene.ann.client.send(Server.notes.diary(scene.id)).any(entry => entry.note is not none)
  })
}

test "a note isn't saved for a day to come, for another date, or over one from another device" {
  play(() => {
    (scene, note) = (running_trial(), Note { tiredness: :fine })
    expect scene.note(scene.ann, march(2), note) fails e
      and e.message == "That day hasn't begun yet."
    expect scene.note(scene.ann, february(1), note) fails e
      and e.message == "That isn't a trial day."
    scene.note(scene.ann, march(1), Note { tiredness: :spent })
    expect scene.note(scene.ann, march(1), note) fails e and e.code == "changed_elsewhere"
  })
}

test "a note outlasts its day being taken out of the trial" {
  play(() => {
    (scene, note) = (running_trial(), Note { tiredness: :fine })
    scene.note(scene.ann, march(1), note)
    scene.sue.send(Server.days.plan(scene.id, none, march(1), march(1)))
    expect scene.ann.client.send(Server.notes.diary(scene.id))[0]
      == Entry { date: march(1), pattern: none, note }
  })
}

test "a handler's comparison has their own notes, each under its day's pattern" with test_tabs {
  play(() => {
    scene = running_trial()
    tab = scene.open(scene.ann.client, "/notes")
    expect tab.is_visible("Note a day under each pattern to compare them")

    scene.note(scene.ann, february(24), Note { tiredness: :spent, strains: [:sleep, :aches] })
    scene.note(scene.ann, february(22), Note { tiredness: :tired, strains: [:sleep, :sleep] })
    scene.note(scene.ann, february(23), Note { tiredness: :tired })
    tab.reload()
    expect tab.texts(css(".note-count")) == ["3 notes", "0 notes"]

    scene.note(scene.ann, february(26), Note { tiredness: :fresh, strains: [:home] })
    scene.note(scene.ann, february(27), Note { tiredness: :drained })
    scene.note(scene.bo, february(28), Note { tiredness: :spent })
    scene.note(scene.ann, march(1), Note { tiredness: :spent })
    scene.sue.send(Server.days.plan(scene.id, none, march(1), march(1)))
    tab.reload()
    expect tab.is_visible("You found the new pattern less tiring")
    expect tab.texts(css(".average")) == ["3.7", "2.5"]
    expect tab.texts(css(".pattern-old .number"))
      == ["2 of 3", "1 of 3", "0 of 3", "0 of 3", "0 of 3"]
    expect tab.texts(css(".pattern-new .number"))
      == ["0 of 2", "0 of 2", "0 of 2", "0 of 2", "1 of 2"]
    expect tab.texts(css(".pattern-old .bar")) == ["3", "3", "5"]
    expect tab.texts(css(".pattern-new .bar")) == ["1", "4"]
    expect tab.attribute(css(".bar", text: "4"), "style")?.contains("96px") == true
    expect tab.count(css(`.pattern-new .track > [style*="50%"]`)) == 1
  })
}

test "notes are compared by their author's own days, whatever happens to those" with test_tabs {
  play(() => {
    (scene, _) = swapped_trial()
    for (member, easier) in [(scene.ann, "new"), (scene.cy, "old")] {
      scene.note(member, february(22), Note { tiredness: :spent })
      scene.note(member, february(26), Note { tiredness: :fine })
      expect scene.open(member.client, "/notes")
        .is_visible("You found the {easier} pattern less tiring")
    }

    scene.note(scene.bo, february(22), Note { tiredness: :drained })
    scene.note(scene.bo, february(26), Note { tiredness: :fine })
    scene.note(scene.bo, march(1), Note { tiredness: :fresh })
    phone = scene.open(scene.bo.client, "/notes")
    expect phone.texts(css(".average")) == ["4.0", "1.5"]
    scene.sue.send(scene.moving([scene.bo], blue, march(1)))
    phone.reload()
    expect phone.texts(css(".average")) == ["2.5", "2.0"]
    scene.sue.send(Server.days.plan(scene.id, none, march(1), march(1), blue))
    phone.reload()
    expect phone.texts(css(".average")) == ["4.0", "2.0"]
    expect phone.texts(css(".note b"))[0] == "1 · Fresh"
    expect phone.is_visible("This is no longer one of your trial days, so it isn't compared.")
  })
}

test "a note is compared under the covered team's pattern, until the cover ends" with test_tabs {
  play(() => {
    (scene, di) = swapped_trial()
    scene.note(di, february(22), Note { tiredness: :drained })
    scene.note(di, february(24), Note { tiredness: :fine })
    scene.note(di, february(26), Note { tiredness: :fresh })
    phone = scene.open(di.client, "/notes")
    expect phone.texts(css(".average")) == ["1.0", "3.0"]
    scene.sue.send(scene.covering(di, red, february(24)))
    phone.reload()
    expect phone.texts(css(".average")) == ["1.5", "4.0"]
    scene.sue.send(scene.tick(di, february(24), has_worked: false))
    phone.reload()
    expect phone.texts(css(".average")) == ["1.0", "3.0"]
  })
}

test "notes can be changed and deleted after the ballot, and the result stays" with test_tabs {
  play(() => {
    scene = voting_trial()
    scene.note(scene.ann, february(22), Note { tiredness: :fine })
    scene.note(scene.ann, february(26), Note { tiredness: :drained })
    scene.vote(scene.ann, :old)
    scene.vote(scene.bo, :new)
    scene.sue.send(Server.closing.close_early(scene.id))
    tab = scene.open(scene.ann.client, "/notes")
    expect tab.is_visible("You found the old pattern less tiring")
    tab.click("Edit Monday, Feb 22")
    tab.click(role(:radio, "Spent"))
    tab.click("Save")
    expect tab.is_visible("You found the new pattern less tiring")
    tab.click("Delete Friday, Feb 26")
    tab.click("Delete")
    expect tab.is_visible("Note a day under each pattern to compare them")
    tab.click("Ballot")
    expect tab.texts(css(".votes")) == ["1 vote", "1 vote"]
  })
}

test "a handler who is taken off the crew has their notes again when they're put back" {
  play(() => {
    (scene, note) = (running_trial(), Note { tiredness: :tired, remark: "A long one" })
    scene.note(scene.cy, february(22), note)
    scene.sue.send(Server.crew.remove(scene.id, scene.cy.id))
    asking = Server.notes.diary(scene.id)
    expect answer(scene.cy.client, asking) == "There's no such trial, or you aren't on its crew."
    scene.sue.send(Server.crew.add(scene.id, [scene.cy.id]))
    expect scene.cy.client.send(asking).filter(entry => entry.note is not none)
      == [Entry { date: february(22), pattern: :old, note }]
  })
}

// ## Against a paper diary

type DayOfFebruary = Int where 23 <= it <= 28
type Score = Int where 1 <= it <= 5
data Jotting { day: DayOfFebruary, score: Score, strains: Strains }

// What may happen to Ann's diary, or around it.
type Event =
  | write(Jotting)
  | delete(DayOfFebruary)
  | replan(DayOfFebruary, Pattern?)
  | bo_writes(Jotting)
  | write_in_other_trial(Jotting)

type Jottings = List<Jotting> where 4 <= it.size <= 10
type Events = List<Event> where it.size <= 6

fn jot(author: TestClient, id: Text, jotting: Jotting) {
  note = Note { tiredness: Tiredness.all[jotting.score - 1], strains: jotting.strains }
  change = Edit.of(saved_notes(author, id).get(february(jotting.day)), some(note))
  _ = author.send(Server.notes.save(id, february(jotting.day), change))
}

test "the comparison on the page agrees with a paper diary" (jottings: Jottings, events: Events)
    with test_tabs {
  set_time_limit(10m)
  play(() => {
    scene = running_trial()
    (ann, other_trial) = (scene.ann.client, scene.sue.send(Server.trials.create(usual_terms)))
    scene.sue.send(Server.crew.add(other_trial, [scene.ann.id]))
    scene.sue.send(Server.days.plan(other_trial, :new, february(23), february(28)))

    var paper = Map<Int, Jotting>(), calendar = Map<Int, Pattern?>(), bos_days = Set<Int>()
    for day in 23..=28 {
      calendar[day] = if day < 26 { :old } else { :new }
    }

    writes = jottings.map(jotting => Event.write(jotting))
    for event in writes[..3] + events + writes[3..] {
      match event {
        :write(jotting) if calendar[jotting.day] is none and not paper.has(jotting.day) => {
          expect jot(ann, scene.id, jotting) fails e and e.message == "That isn't a trial day."
        }
        :write(jotting) => {
          jot(ann, scene.id, jotting)
          paper[jotting.day] = jotting
        }
        :delete(day) => {
          if saved_notes(ann, scene.id).get(february(day)) is some(note) {
            ann.send(Server.notes.delete(scene.id, february(day), Seen.of(note)))
          }

          paper.swap_remove(day)
        }
        :replan(day, pattern) => {
          scene.sue.send(Server.days.plan(scene.id, pattern, february(day), february(day)))
          calendar[day] = pattern
        }
        :bo_writes(jotting) if calendar[jotting.day] is none and not bos_days.has(jotting.day) => {
          expect jot(scene.bo.client, scene.id, jotting) fails e and e.kind is :not_found
        }
        :bo_writes(jotting) => {
          jot(scene.bo.client, scene.id, jotting)
          bos_days.add(jotting.day)
        }
        :write_in_other_trial(jotting) => jot(ann, other_trial, jotting)
      }
    }

    in_order = paper.values().sorted_by(it => it.day)
    expect_comparison(
      scene.open(ann, "/notes"),
      old_side: in_order.filter(it => calendar[it.day] == :old),
      new_side: in_order.filter(it => calendar[it.day] == :new),
    )
  })
}

fn expect_comparison(tab: BrowserTab, old_side: [Jotting], new_side: [Jotting]) {
  old_average = expect_side(tab, ".pattern-old", old_side)
  new_average = expect_side(tab, ".pattern-new", new_side)
  expect tab.is_visible(match (old_average, new_average) {
    (some(a), some(b)) if a < b => "You found the old pattern less tiring"
    (some(a), some(b)) if a > b => "You found the new pattern less tiring"
    (some(_), some(_)) => "You found both patterns equally tiring"
    else => "Note a day under each pattern to compare them"
  })
}

// Reads back one pattern's figures, and returns its average.
fn expect_side(tab: BrowserTab, side: Str, jottings: [Jotting]) -> F64? {
  expect tab.texts(css("{side} .bar")) == jottings.map(it => "{it.score}")
  if jottings.is_empty() {
    expect tab.count(css("{side} .average")) == 0
    return none
  }

  average = (F64(10 * jottings.sum(it => it.score)) / F64(jottings.size)).round() / 10.0
  expect tab.texts(css("{side} .average")) == [average.to_fixed(1)]
  expect tab.texts(css("{side} .number"))
    == Strain.all.map(strain => "{jottings.count(it => it.strains.has(strain))} of {jottings.size}")
  average
}
