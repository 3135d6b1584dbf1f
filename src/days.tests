import test_tabs { css }
import server/scenarios
import ../share/note { Note }
import ./main { play }
import ./reports
import ./scenes { answer, february, march, planned_trial, running_trial }

with scenarios

test "planning over days replaces their pattern, and clearing removes them" {
  play(() => {
    scene = planned_trial()
    scene.sue.send(Server.days.plan(scene.id, :new, february(24), february(24)))
    scene.sue.send(Server.days.plan(scene.id, none, february(26), march(1)))
    listed = scene.ann.client.send(Server.days.list(scene.id))
    expect listed.map(day => "{day.date.day} {day.pattern.name}")
      == ["22 old", "23 old", "24 new", "25 old", "2 new"]
  })
}

test "a day that someone worked keeps its pattern and its workers through any change of plan" {
  play(() => {
    scene = running_trial()
    scene.work(scene.ann, [23])
    before = scene.sue.send(Server.days.list(scene.id))
    refusal = "People are recorded as working on 2027-02-23. To change that day, untick them first."
    expect answer(scene.sue, Server.days.plan(scene.id, :new, february(22), february(24)))
      == refusal
    expect answer(scene.sue, Server.days.plan(scene.id, none, february(22), february(24)))
      == refusal
    scene.sue.send(Server.days.plan(scene.id, :old, february(22), february(24)))
    expect scene.sue.send(Server.days.list(scene.id)) == before
  })
}

test "a stretch runs forward, for up to 92 days" {
  expect stretch(march(1), Date { year: 2027, month: 5, day: 31 }).size == 92
  expect stretch(march(1), Date { year: each(2027, 9999), month: 6, day: 1 }) fails _
  expect stretch(march(2), march(1)) fails _
}

test "the calendar shows each day under its weekday, with what matters to its reader"
    with test_tabs {
  play(() => {
    scene = running_trial()
    scene.work(scene.ann, [24, 26])
    scene.work(scene.bo, [24, 25])
    tab = scene.open(scene.sue, "/days")
    tab.click("Plan days")
    expect tab.value("First day") == "2027-03-03"
    tab.type("First day", "2027-02-22")
    tab.type("Last day", "2027-02-23")
    tab.type("Pattern", "")
    tab.click("Save")
    expect tab.texts(css(".day-count")) == ["2 days", "5 days"]
    expect tab.texts(css(".weekday"))[0] == "Mon"
    expect tab.texts(css("span.tile"))[..3] == ["Feb 22", "Feb 23", "Mar 3"]
    expect tab.texts(css("a.tile.pattern-old b")) == ["Feb 24", "Feb 25"]
    expect tab.texts(css(".tile[aria-current] b")) == ["Mar 1"]
    expect tab.texts(css(".mark"))
      == ["2 worked", "1 worked", "1 worked", "To record", "To record", "To record"]

    phone = scene.open(scene.ann.client, "/days")
    expect phone.texts(css(".tile:has(.mark) b")) == ["Feb 24", "Feb 26"]
    expect not phone.is_visible("Plan days")
  })
}

test "a day that's planned in the wrong year doesn't pass for one of this year's" with test_tabs {
  play(() => {
    scene = running_trial()
    tab = scene.open(scene.sue, "/days")
    tab.click("Plan days")
    tab.type("First day", "2026-02-26")
    tab.type("Last day", "2026-02-26")
    tab.type("Pattern", "new")
    tab.click("Save")
    expect tab.texts(css("a.tile.pattern-new b"))[..2] == ["Feb 26, 2026", "Feb 26"]
    tab.visit("/trials/{scene.id}/days/2026-02-26")
    expect tab.texts(css(".headline")) == ["Thursday, Feb 26, 2026"]
  })
}

test "wherever a trial day is named, one from another year says which" with test_tabs {
  set_time_limit(10m)

  // The date field asks for four digits, and a day to come can't be noted or reported. 2021 has the
  // same weekdays as the scene's year.
  year = each(1000, 1927, 2017, 2021, 2025, 2026)
  play(() => {
    (scene, stray) = (running_trial(), Date { year, month: 2, day: 26 })
    scene.sue.send(Server.days.plan(scene.id, none, february(22), march(2)))
    scene.sue.send(Server.days.plan(scene.id, :new, stray, stray))
    scene.ann.client.send(Server.reports.send(scene.id, stray))
    scene.note(scene.ann, stray, Note { tiredness: :tired })
    for reader in [scene.sue, scene.ann.client] {
      for screen in ["", "/days", "/days/{stray}", "/notes", "/ballot"] {
        shown = scene.open(reader, screen).screen()
        expect (screen, shown.replace("Feb 26, {year}", "").contains("Feb 26")) == (screen, false)
      }
    }

    expect scene.open(scene.ann.client, "/notes").texts(css(".chart small")) == ["Feb 26, {year}"]
  })
}
