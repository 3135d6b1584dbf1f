import calls { Seen }
import test_tabs { css }
import server/scenarios { wait }
import ../share/note { Note }
import ../share/terms { Name }
import ./main { play }
import ./reports
import ./scenes { answer, blue, february, march, planned_trial, red, running_trial, swapped_trial }
import ./teams
import ./attendance

with scenarios

test "planning over days replaces their pattern, and clearing removes them" {
  play(() => {
    scene = planned_trial()
    scene.sue.send(Server.days.plan(scene.id, :new, february(24), february(24)))
    scene.sue.send(Server.days.plan(scene.id, none, february(26), march(1)))
    listed = scene.ann.client.send(Server.days.list(scene.id))
    expect listed.map(day => "{day.date.day} {day.pattern.name}")
      == ["22 old", "23 old", "24 new", "25 old", "2 new"]
  })
}

test "a day that someone worked keeps its pattern and its workers through any change of plan" {
  play(() => {
    scene = running_trial()
    scene.work(scene.ann, [23])
    before = scene.sue.send(Server.days.list(scene.id))
    refusal = "People are recorded as working on 2027-02-23. To change that day, untick them first."
    expect answer(scene.sue, Server.days.plan(scene.id, :new, february(22), february(24)))
      == refusal
    expect answer(scene.sue, Server.days.plan(scene.id, none, february(22), february(24)))
      == refusal
    scene.sue.send(Server.days.plan(scene.id, :old, february(22), february(24)))
    expect scene.sue.send(Server.days.list(scene.id)) == before
  })
}

test "a stretch runs forward, for up to 92 days" {
  expect stretch(march(1), Date { year: 2027, month: 5, day: 31 }).size == 92
  expect stretch(march(1), Date { year: each(2027, 9999), month: 6, day: 1 }) fails _
  expect stretch(march(2), march(1)) fails _
}

test "the calendar shows each day under its weekday, with what matters to its reader"
    with test_tabs {
  play(() => {
    scene = running_trial()
    scene.work(scene.ann, [24, 26])
    scene.work(scene.bo, [24, 25])
    tab = scene.open(scene.sue, "/days")
    tab.click("Plan days")
    expect tab.value("First day") == "2027-03-03"
    tab.type("First day", "2027-02-22")
    tab.type("Last day", "2027-02-23")
    tab.type("Pattern", "")
    tab.click("Save")
    expect tab.texts(css(".day-count")) == ["2 days", "5 days"]
    expect tab.texts(css(".weekday"))[0] == "Mon"
    expect tab.texts(css("span.tile"))[..3] == ["Feb 22", "Feb 23", "Mar 3"]
    expect tab.texts(css("a.tile.pattern-old b")) == ["Feb 24", "Feb 25"]
    expect tab.texts(css(".tile[aria-current] b")) == ["Mar 1"]
    expect tab.texts(css(".mark"))
      == ["2 worked", "1 worked", "1 worked", "To record", "To record", "To record"]

    phone = scene.open(scene.ann.client, "/days")
    expect phone.texts(css(".tile:has(.mark) b")) == ["Feb 24", "Feb 26"]
    expect not phone.is_visible("Plan days")
  })
}

test "a day that's planned in the wrong year doesn't pass for one of this year's" with test_tabs {
  play(() => {
    scene = running_trial()
    tab = scene.open(scene.sue, "/days")
    tab.click("Plan days")
    tab.type("First day", "2026-02-26")
    tab.type("Last day", "2026-02-26")
    tab.type("Pattern", "new")
    tab.click("Save")
    expect tab.texts(css("a.tile.pattern-new b"))[..2] == ["Feb 26, 2026", "Feb 26"]
    tab.visit("/trials/{scene.id}/days/2026-02-26")
    expect tab.texts(css(".headline")) == ["Thursday, Feb 26, 2026"]
  })
}

test "wherever a trial day is named, one from another year says which" with test_tabs {
  set_time_limit(10m)

  // The date field asks for four digits, and a day to come can't be noted or reported. 2021 has the
  // same weekdays as the scene's year.
  year = each(1000, 1927, 2017, 2021, 2025, 2026)
  play(() => {
    (scene, stray) = (running_trial(), Date { year, month: 2, day: 26 })
    scene.sue.send(Server.days.plan(scene.id, none, february(22), march(2)))
    scene.sue.send(Server.days.plan(scene.id, :new, stray, stray))
    scene.ann.client.send(Server.reports.send(scene.id, stray))
    scene.note(scene.ann, stray, Note { tiredness: :tired })
    for reader in [scene.sue, scene.ann.client] {
      for screen in ["", "/days", "/days/{stray}", "/notes", "/ballot"] {
        shown = scene.open(reader, screen).screen()
        expect (screen, shown.replace("Feb 26, {year}", "").contains("Feb 26")) == (screen, false)
      }
    }

    expect scene.open(scene.ann.client, "/notes").texts(css(".chart small")) == ["Feb 26, {year}"]
  })
}

// ## Teams

test "a day is taken out for all teams or for none, and one team can lose it alone" {
  play(() => {
    ((scene, _), date) = (swapped_trial(), february(25))
    scene.work(scene.ann, [25])
    expect answer(scene.sue, Server.days.plan(scene.id, none, date, date))
      .starts_with("People are recorded as working on 2027-02-25.")
    expect scene.calendar(blue).starts_with("22 new, 23 new, 24 new, 25 new, 26 old")
    scene.sue.send(Server.days.plan(scene.id, none, date, date, blue))
    expect scene.calendar(blue).starts_with("22 new, 23 new, 24 new, 26 old")

    (refusal, note) = ("That isn't a trial day for this team.", Note { tiredness: :fine })
    expect answer(scene.cy.client, Server.reports.send(scene.id, date)) == refusal
    expect scene.note(scene.cy, date, note) fails e and e.message == refusal
    scene.bo.client.send(Server.reports.send(scene.id, date))
    scene.note(scene.bo, date, note)

    scene.sue.send(Server.days.plan(scene.id, :old, march(3), march(4)))
    expect scene.calendar(red).ends_with("2 new, 3 old, 4 old")
    expect scene.calendar(blue).ends_with("2 old, 3 old, 4 old")
  })
}

test "a team that's removed takes its calendar, and leaves the others'" {
  play(() => {
    (scene, _) = swapped_trial()
    before = scene.sue.send(Server.days.list(scene.id))
    green = scene.sue.send(Server.teams.add(scene.id, "Green"))
    planning = Server.days.plan(scene.id, :old, february(20), february(24), green)
    scene.sue.send(planning)
    scene.sue.send(Server.teams.remove(scene.id, green, Seen.of<Name>("Green")))
    expect answer(scene.sue, planning).starts_with("There's no such team.")
    expect scene.sue.send(Server.days.list(scene.id)) == before
    expect scene.sue.send(Server.attendance.roll(scene.id, february(20))) fails e
      and e.message == "That isn't a trial day."
  })
}

test "a handler's calendar opens on their own days, and anyone can choose a team's" with test_tabs {
  play(() => {
    (scene, di) = swapped_trial()
    office = scene.open(scene.sue, "/days")
    expect office.texts(css(".day-count")) == ["4 days", "5 days"]
    office.type("Calendar", "{blue}")
    office.click("Plan days")
    expect office.value("Team") == "{blue}"
    office.click("Save")
    office.click("Plan days")
    office.type("Team", "")
    office.type("Last day", "2027-03-10")
    office.type("Pattern", "new")
    office.click("Save")
    expect office.texts(css(".day-count")) == ["12 days", "5 days"]
    expect scene.calendar(red).ends_with("1 new, 2 new, 10 new")
    expect office.texts(css(".mark"))[..6]
      == ["2 worked", "2 worked", "To record", "To record", "2 worked", "1 worked"]
    office.click(css(".tile[aria-current]"))
    office.click("Previous day")
    expect office.texts(css(".headline, .roll .name")) == ["Sunday, Feb 28", "cy", "di"]
    office.click("All days")
    expect office.value("Calendar") == "{blue}"
    expect scene.open(scene.sue).texts(css(".figure b")) == ["2 of 4", "8 of 17"]
    expect scene.open(scene.bo.client).texts(css(".figure b")) == ["2 of 4", "8 of 10"]

    phone = scene.open(di.client, "/days")
    expect phone.texts(css(".tile.pattern-new:has(.mine) b")) == ["Feb 22", "Feb 23"]
    expect phone.texts(css(".tile[aria-current] .team")) == ["Blue"]
    phone.type("Calendar", "{red}")
    expect phone.texts(css("a.tile.pattern-old b")) == ["Feb 22", "Feb 23", "Feb 24", "Feb 25"]
    expect phone.count(css(".mine")) == 0
  })
}

test "with one team, nobody is asked to choose, and a page that's behind plans just that one"
    with test_tabs {
  play(() => {
    scene = running_trial()
    tab = scene.open(scene.sue, "/crew")
    tab.click("Add handlers")
    expect tab.count(css("dialog select")) == 0
    tab.visit("/trials/{scene.id}/days")
    tab.click("Plan days")
    expect tab.count(css("select")) == 1
    tab.set_network(:late_request(5s))
    tab.click("Save")
    added = scene.sue.send(Server.teams.add(scene.id, "Blue"))
    wait(20s)
    expect scene.calendar(red).ends_with("9 old") and scene.calendar(added) == ""
  })
}
