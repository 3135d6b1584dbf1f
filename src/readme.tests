// README.md's small trial, step by step.
import test_tabs { css, open_tab, role }
import server/scenarios { checkpoint, wait }
import ./account { mailed_code, sign_in_by_form }
import ./main { play }
import ./scenes { pick_handler }

test "README.md's small trial runs from an empty server to a result" with scenarios, test_tabs {
  play(() => {
    (office, since) = (open_tab("/"), checkpoint())
    sign_in_by_form(office, "admin", "a-password")
    office.click("People")
    for name in ["Ann", "Bo"] {
      office.click("Invite someone")
      office.type("Their name", name)
      office.type("Their email", "{name.lower_ascii()}@example.com")
      office.click("Invite")
    }

    for button in ["Trials", "Set up a trial"] { office.click(button) }
    office.type("Crew or area", "Ramp")
    office.type("Name of the old pattern", "Earlies")
    office.type("Name of the new pattern", "Long days")
    office.type("Days needed under each pattern", "1")
    for button in ["Create the trial", "Start the trial", "Start", "Crew"] { office.click(button) }
    pick_handler(office, :crew, "Ann (ann@example.com)")
    office.type("Handlers", "bo")
    office.click(role(:option, "Bo (bo@example.com)"))
    for button in ["Add", "Days"] { office.click(button) }
    for (date, pattern) in [("2027-01-04", "old"), ("2027-01-05", "new")] {
      office.click("Plan days")
      for field in ["First day", "Last day"] { office.type(field, date) }
      office.type("Pattern", pattern)
      office.click("Save")
    }

    office.click(css("a.tile b", text: "Jan 4"))
    for button in ["Tick everyone", "Next day", "Ann worked", "Ballot"] { office.click(button) }
    expect office.texts(css(".names")) == ["Ann", "Bo"]
    for button in ["Open the ballot", "Lock and open"] { office.click(button) }

    anns = open_tab("/reset#{mailed_code("ann", since)}", browser: "private")
    anns.type("Password", "a-password")
    for button in ["Set password", "Sign in with it"] { anns.click(button) }
    sign_in_by_form(anns, "ann", "a-password")
    for button in ["Ramp", "Ballot", "Vote for the new pattern"] { anns.click(button) }
    wait(5s)
    for button in ["Close the ballot now", "Close it"] { office.click(button) }
    wait(5s)
    for tab in [office, anns] {
      expect tab.texts(css(".board h2, .votes, .board dd"))
        == ["The new pattern wins", "0 votes", "1 vote", "1 of 2", "1", "0"]
    }
  })
}
