// What the scenes share. Each begins on Monday, March 1, 2027, just after 09:00 UTC.
import calls { ExportCall, Seen }
import test_tabs { BrowserTab }
import server/scenarios { TestClient }
import ../share/terms { Roster, Terms }
import ./people { invited }
import ./trials
import ./crew

pub const usual_terms = Terms {
  title: "Terminal 2 ramp",
  old_roster: Roster { name: "Five on, two off", hours: "Eight-hour shifts." },
  new_roster: Roster { name: "Four on, four off", hours: "Eleven-hour shifts." },
  days_needed: 2,
  zone: "Europe/London",
}

pub data Member { id: Text, client: TestClient }

pub fn handler(name: Str) -> Member {
  (client, id) = invited(name)
  Member { id, client }
}

// A trial that Sue runs, with Ann, Bo and Cy as its crew.
pub data Scene { id: Text, sue: TestClient, ann: Member, bo: Member, cy: Member }

pub fn planned_trial(terms: Terms = usual_terms) -> Scene {
  (sue, _) = invited("sue", :supervisor)
  (ann, bo, cy) = (handler("ann"), handler("bo"), handler("cy"))
  id = sue.send(Server.trials.create(terms))
  sue.send(Server.crew.add(id, [cy.id, ann.id, bo.id]))
  Scene { id, sue, ann, bo, cy }
}

pub fn running_trial(terms: Terms = usual_terms) -> Scene {
  scene = planned_trial(terms)
  scene.start()
  scene
}

// Opens one of the trial's screens, such as "/crew".
pub fn Scene.open(self, client: TestClient, screen: Str = "") -> BrowserTab {
  client.open_tab("/trials/{@id}{screen}")
}

pub fn Scene.start(self) {
  @sue.send(Server.trials.start(@id, Seen.of(@sue.send(Server.trials.one(@id)).terms)))
}

// Returns what the caller is told, or "accepted" if the call isn't refused.
pub fn answer(caller: TestClient, call: ExportCall<()>) -> Text {
  caller.send(call) catch refusal { return refusal.message }
  "accepted"
}
