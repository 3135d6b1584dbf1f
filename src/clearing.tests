// Clearing a roll.
import test_tabs { css }
import server/scenarios { wait }
import ../share/pattern { Counts }
import ./attendance
import ./days
import ./main { play }
import ./people { invited }
import ./scenes { answer, february, march, planned_trial, red, swapped_trial }
import ./teams

with scenarios

test "a roll is cleared only on one of its team's days that has begun" {
  play(() => {
    (scene, _) = swapped_trial()
    green = scene.sue.send(Server.teams.add(scene.id, "Green"))
    for (team, date, refusal) in [
      (red, march(2), "That day hasn't begun yet."),
      (red, february(1), "That isn't a trial day."),
      (green, february(22), "That isn't a trial day for this team."),
      (green, march(2), "That day hasn't begun yet."),
    ] {
      expect answer(scene.sue, Server.attendance.clear(scene.id, date, team)) == refusal
    }
  })
}

test "a roll isn't cleared before the trial starts, and its page says why" with test_tabs {
  play(() => {
    scene = planned_trial()
    expect answer(scene.sue, Server.attendance.clear(scene.id, february(22), red))
      == "The trial hasn't started yet."
    expect scene.open(scene.sue, "/days/2027-02-22").texts(css(".empty"))
      == ["Attendance can be recorded once the trial has started."]
  })
}

// ## While another supervisor works

test "a roll is cleared even if its pattern changed meanwhile, and it keeps the new one"
    with test_tabs {
  play(() => {
    ((scene, _), (tom, _), date) = (swapped_trial(), invited("tom", :supervisor), february(24))
    tab = scene.open(scene.sue, "/days/2027-02-24?team={red}")
    tab.click("Clear")
    tom.send(Server.days.plan(scene.id, :new, date, date, red))
    tom.send(Server.attendance.record(scene.id, date, :new, [scene.ann.id], true, red))
    expect scene.days_worked(scene.ann) == Counts { old: 2, new: 3 }
    wait(5s)
    tab.click("Clear it")
    expect tab.is_visible("0 of 2 worked")
    expect scene.days_worked(scene.ann) == Counts { old: 2, new: 2 }
    expect scene.calendar(red).starts_with("22 old, 23 old, 24 new, 25 old")
  })
}
