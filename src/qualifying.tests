import test_tabs { css }
import server/scenarios
import ../share/terms { Terms }
import ./main { play }
import ./scenes { february, one_team, running_trial, usual_terms, worked }

type FewDays = Int where 1 <= it <= 3
type DayOfMonth = Int where 1 <= it <= 12
data Entry { is_this_trial: Bool, day: DayOfMonth, pattern: Pattern, ann_worked: Bool }

test "qualifying agrees with a paper calendar" (entries: List<Entry>, needed: FewDays) {
  var db = State {}, paper = List.filled(13, '-')
  for entry in entries {
    trial_id = if entry.is_this_trial { "t" } else { "t2" }
    workers: List<Text> = if entry.ann_worked { ["ann", "bo"] } else { ["bo"] }
    db.days.put((trial_id, february(entry.day)), worked(entry.pattern, workers))

    if entry.is_this_trial {
      paper[entry.day] = if not entry.ann_worked {
        '-'
      } else if entry.pattern is :old {
        'o'
      } else {
        'n'
      }
    }
  }

  terms = Terms { ..usual_terms, days_needed: needed }
  record = Record(db, "t", Trial { terms, crew: one_team(["ann"]) })
  (old_days, new_days) = (paper.count(mark => mark == 'o'), paper.count(mark => mark == 'n'))
  expect record.days_worked("ann") == Counts { old: old_days, new: new_days }
  expect record.qualifies("ann") == (old_days >= needed and new_days >= needed)
  expect not record.qualifies("bo")
}

test "a day that's ticked twice counts once, and spare old days don't make up for new ones"
    with scenarios, test_tabs {
  play(() => {
    scene = running_trial()
    scene.work(scene.ann, [22, 23, 26, 27])
    scene.work(scene.bo, [22, 23, 24, 25, 26, 26])
    scene.work(scene.cy, [22])

    tab = scene.open(scene.bo.client, "/crew")
    expect tab.is_visible("Tried both: 1 of 3")
    expect tab.texts(css(".meter.pattern-old")) == ["2 days", "4 days", "1 day"]
    expect tab.texts(css(".meter.pattern-new")) == ["2 days", "1 day", "0 days"]
    expect tab.texts(css(".standing"))
      == ["Qualified", "1 new day short", "1 old and 2 new days short"]

    tab.click("Overview")
    expect tab.is_visible("1 new day to go")
    expect tab.count(css(".pip")) == 4 and tab.count(css(".pattern-new .pip.filled")) == 1
    expect tab.texts(css(".figure b")) == ["1 of 3", "8 of 9"]
    expect scene.open(scene.ann.client).is_visible("You've tried both")
    tab.visit("/")
    expect tab.is_visible("Tried both: 1 of 3")
  })
}
