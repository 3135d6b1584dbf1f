// Handlers who have the same name.
import test_tabs { css }
import server/scenarios
import ./account { signed_in }
import ./attendance
import ./crew
import ./main { play }
import ./people
import ./reports
import ./scenes { handler, march, pick_handler, running_trial }
import ./teams

with scenarios, test_tabs

test "a supervisor can tick the right one of two handlers who have the same name" {
  play(() => {
    scene = running_trial()
    (_, second) = (scene.enlist("Sam Lee", "sam1"), scene.enlist("Sam Lee", "sam2"))
    tab = scene.open(scene.sue, "/days/2027-03-01")
    before = tab.texts(css(".roll .name"))
    expect before == ["ann", "bo", "cy", "Sam Lee (sam1@example.com)", "Sam Lee (sam2@example.com)"]

    // Taking someone off the crew doesn't make the two change places.
    tab.click("Sam Lee (sam2@example.com) worked")
    scene.sue.send(Server.crew.remove(scene.id, scene.cy.id))
    tab.reload()
    expect tab.texts(css(".roll .name")) == before.filter(name => name != "cy")
    lines = scene.sue.send(Server.attendance.roll(scene.id, march(1))).lines
    expect lines.filter(line => line.has_worked).map(line => line.id) == [second.id]
  })
}

test "a locked roll still tells namesakes apart, but only for whoever runs the trial" {
  play(() => {
    scene = running_trial()
    (_, second) = (scene.enlist("Sam Lee", "sam1"), scene.enlist("Sam Lee", "sam2"))
    scene.work(second, [22, 23, 26, 27])
    scene.sue.send(scene.opening(march(3)))
    signed_in("admin").send(Server.people.set_role(scene.ann.id, :supervisor))
    expect scene.open(scene.sue, "/days/2027-02-22").texts(css(".roll .name"))
      == ["Sam Lee (sam2@example.com)"]

    asking = Server.namesakes.addresses(scene.id)
    expect scene.ann.client.send(asking).is_empty() and second.client.send(asking).is_empty()
    expect handler("mal").client.send(asking) fails e and e.kind is :not_found
  })
}

test "a supervisor is told which namesake was disabled, and the crew is told just the name" {
  play(() => {
    scene = running_trial()
    (first, second) = (scene.enlist("Sam Lee", "sam1"), scene.enlist("Sam Lee", "sam2"))
    for member in [first, second, scene.ann] { scene.work(member, [22, 23, 26, 27]) }
    for member in [second, scene.ann] {
      signed_in("admin").send(Server.people.set_disabled(member.id, true))
    }

    expect scene.open(scene.sue, "/ballot").texts(css(".locked-out"))
      == ["Qualified, but disabled: ann, Sam Lee (sam2@example.com)"]
    scene.sue.send(scene.opening(march(3)))
    expect scene.open(scene.sue).texts(css(".disabled-voters"))
      == ["Disabled when the ballot opened: ann, Sam Lee (sam2@example.com)"]
    expect scene.open(scene.cy.client).texts(css(".disabled-voters"))
      == ["Disabled when the ballot opened: ann, Sam Lee"]
  })
}

test "a supervisor can move the right namesake, and a refusal says which one it's about" {
  play(() => {
    scene = running_trial()
    (_, second) = (scene.enlist("Sam Lee", "sam1"), scene.enlist("Sam Lee", "sam2"))
    scene.work(second, [22])
    blue = scene.sue.send(Server.teams.add(scene.id, "Blue"))
    tab = scene.open(scene.sue, "/crew")
    pick_handler(tab, :move, "Sam Lee (sam2@example.com)")
    tab.type("Team", "{blue}")
    tab.click("From the start")
    tab.click("Move")
    expect tab.has_text(
      css("dialog"),
      "Sam Lee (sam2@example.com) is recorded as working on 2027-02-22",
    )
  })
}

test "the check before the ballot says which namesake can still qualify" {
  play(() => {
    scene = running_trial()
    (_, second) = (scene.enlist("Sam Lee", "sam1"), scene.enlist("Sam Lee", "sam2"))
    scene.work(second, [22, 23])
    expect scene.open(scene.sue, "/ballot").texts(css(".in-reach"))
      == ["Can still qualify: Sam Lee (sam2@example.com)"]
  })
}

// Names that a reader would take for each other have the same number.
table Spelling  | text: Str              | reads_as: Int {
  plain         | "Sam Lee"              | 1
  shouted       | "SAM LEE"              | 1
  padded        | " Sam  Lee "           | 1
  pasted        | "Sam\u{a0}Lee\u{200b}" | 1
  longer        | "Sam Leeson"           | 2
  accented      | "Zo\u{eb} Ng"          | 3
  combined      | "Zoe\u{308} Ng"        | 3
  chinese       | "李明"                 | 4
  other_chinese | "李娜"                 | 5
}

test "wherever a supervisor picks out a handler, namesakes come with their addresses" {
  set_time_limit(10m)
  spellings = [
    each(Spelling.plain, Spelling.accented, Spelling.chinese),
    each(Spelling.all),
    Spelling.plain,
  ]
  play(() => {
    scene = running_trial()
    var namesakes = List<Text>()
    for i, spelling in spellings {
      scene.enlist(spelling.text, "h{i}").client.send(Server.reports.send(scene.id, march(1)))
      if spellings.count(it => it.reads_as == spelling.reads_as) > 1 { namesakes.push("h{i}") }
    }

    places = [
      ("/days/2027-03-01", ".roll"),
      ("/crew", "tbody"),
      ("/teams", ".team"),
      ("/ballot", ".names"),
      ("/ballot", ".report"),
      ("", ".report"),
    ]
    (office, phone) = (scene.open(scene.sue), scene.open(scene.ann.client))
    logins = List.filled_by(spellings.size, i => "h{i}") + ["ann", "bo", "cy"]
    for (screen, place) in places {
      office.visit("/trials/{scene.id}{screen}")
      shown = office.texts(css(place)).join(" ")
      expect (place, logins.filter(it => shown.contains("({it}@example.com)")))
        == (place, namesakes)

      // The crew isn't told each other's addresses.
      phone.visit("/trials/{scene.id}{screen}")
      expect not phone.received_text().contains("@example.com")
    }
  })
}
