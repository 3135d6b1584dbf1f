import calls { Edit }
import test_tabs { css }
import server/scenarios { wait }
import ../share/terms { Name, Terms }
import ./closing
import ./crew
import ./days
import ./main { play }
import ./scenes {
  Member, Scene, answer, blue, february, march, one_team, planned_trial, red, running_trial,
  swapped_trial, usual_terms, worked,
}
import ./teams
import ./trials

type FewDays = Int where 1 <= it <= 3
type DayOfMonth = Int where 1 <= it <= 12
data Entry { is_this_trial: Bool, day: DayOfMonth, pattern: Pattern, ann_worked: Bool }

test "qualifying agrees with a paper calendar" (entries: List<Entry>, needed: FewDays) {
  var db = State {}, paper = List.filled(13, '-')
  for entry in entries {
    trial_id = if entry.is_this_trial { "t" } else { "t2" }
    workers: List<Text> = if entry.ann_worked { ["ann", "bo"] } else { ["bo"] }
    db.days.put((trial_id, february(entry.day)), worked(entry.pattern, workers))

    if entry.is_this_trial {
      paper[entry.day] = if not entry.ann_worked {
        '-'
      } else if entry.pattern is :old {
        'o'
      } else {
        'n'
      }
    }
  }

  terms = Terms { ..usual_terms, days_needed: needed }
  record = Record(db, "t", Trial { terms, crew: one_team(["ann"]) })
  (old_days, new_days) = (paper.count(mark => mark == 'o'), paper.count(mark => mark == 'n'))
  expect record.days_worked("ann") == Counts { old: old_days, new: new_days }
  expect record.qualifies("ann") == (old_days >= needed and new_days >= needed)
  expect not record.qualifies("bo")
}

test "a day that's ticked twice counts once, and spare old days don't make up for new ones"
    with scenarios, test_tabs {
  play(() => {
    scene = running_trial()
    scene.work(scene.ann, [22, 23, 26, 27])
    scene.work(scene.bo, [22, 23, 24, 25, 26, 26])
    scene.work(scene.cy, [22])

    tab = scene.open(scene.bo.client, "/crew")
    expect tab.is_visible("Tried both: 1 of 3")
    expect tab.texts(css(".meter.pattern-old")) == ["2 days", "4 days", "1 day"]
    expect tab.texts(css(".meter.pattern-new")) == ["2 days", "1 day", "0 days"]
    expect tab.texts(css(".standing"))
      == ["Qualified", "1 new day short", "1 old and 2 new days short"]

    tab.click("Overview")
    expect tab.is_visible("1 new day to go")
    expect tab.count(css(".pip")) == 4 and tab.count(css(".pattern-new .pip.filled")) == 1
    expect tab.texts(css(".figure b")) == ["1 of 3", "8 of 9"]
    expect scene.open(scene.ann.client).is_visible("You've tried both")
    tab.visit("/")
    expect tab.is_visible("Tried both: 1 of 3")
  })
}

// ## Who can still qualify

test "two teams swap, the check names who could still qualify, and one ballot decides for both"
    with scenarios, test_tabs {
  play(() => {
    (scene, di) = swapped_trial()
    tab = scene.open(scene.sue, "/crew")
    expect tab.texts(css(".meter.pattern-old")) == ["2 days", "1 day", "2 days", "1 day"]
    expect tab.texts(css(".meter.pattern-new")) == ["2 days", "2 days", "2 days", "2 days"]
    expect tab.texts(css("tbody .badge"))
      == ["Qualified", "Needs more days planned", "Qualified", "Can still qualify"]

    tab.click("Ballot")
    expect tab.texts(css(".alert"))[1..] == [
      "Nobody in Red is recorded on Feb 24, Feb 25, Feb 28, Mar 1.",
      "Nobody in Blue is recorded on Feb 24, Feb 25, Feb 28, Mar 1.",
      "Can still qualify: di",
    ]
    tab.click("Open the ballot")
    expect tab.is_visible("Open the ballot for 2 handlers?")
    tab.click("Lock and open")
    tab.click("Crew")
    expect tab.count(css(".outlook")) == 0 and not tab.is_visible("Move handlers")
    locked = "The ballot has opened, so this trial's record is locked."
    expect answer(scene.sue, Server.teams.add(scene.id, "Green")) == locked
    expect answer(scene.sue, Server.teams.rename(scene.id, red, Edit.of<Name>("Red", "Pink")))
      == locked
    expect answer(scene.sue, scene.moving([scene.bo], blue, march(2))) == locked

    scene.vote(scene.ann, :new)
    scene.vote(scene.cy, :old)
    scene.sue.send(Server.closing.close_early(scene.id))
    expect scene.open(di.client).texts(css(".board h2, .votes, .board dd"))
      == ["A tie, so the old pattern stays", "1 vote", "1 vote", "2 of 4", "2", "0"]
  })
}

fn outlook_of(scene: Scene, member: Member) -> Outlook? {
  scene.sue.send(Server.crew.list(scene.id)).first_where(it => it.id == member.id)?.outlook
}

test "a move or more days can bring a ballot back within reach" with scenarios {
  play(() => {
    (scene, _) = swapped_trial()
    expect outlook_of(scene, scene.bo) == :needs_more_days
    scene.sue.send(
      each(
        scene.moving([scene.bo], blue, march(1)),
        Server.days.plan(scene.id, :old, march(3), march(4)),
      )
    )
    expect outlook_of(scene, scene.bo) == :can_still_qualify
  })
}

test "a day is within reach until it ends at the airport, and nobody is marked once it's called off"
    with scenarios {
  play(() => {
    // It's just after 23:00 on February 28 there.
    var scene = planned_trial(Terms { ..usual_terms, zone: "Pacific/Honolulu" })
    scene.sue.send(Server.days.plan(scene.id, :old, february(28), march(1)))
    scene.sue.send(Server.days.plan(scene.id, :new, march(3), march(3)))
    expect outlook_of(scene, scene.bo) == :can_still_qualify
    wait(61m)
    scene.sign_in_again()
    expect outlook_of(scene, scene.bo) == :needs_more_days
    scene.sue.send(Server.trials.call_off(scene.id))
    expect outlook_of(scene, scene.bo) is none
  })
}
