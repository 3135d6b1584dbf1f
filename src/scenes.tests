// What the scenes share. Each begins on Monday, March 1, 2027, just after 09:00 UTC.
import calls { ExportCall, Seen }
import server/scenarios { TestClient }
import ../share/terms { Roster, Terms }
import ./people { invited }
import ./trials

pub const usual_terms = Terms {
  title: "Terminal 2 ramp",
  old_roster: Roster { name: "Five on, two off", hours: "Eight-hour shifts." },
  new_roster: Roster { name: "Four on, four off", hours: "Eleven-hour shifts." },
  days_needed: 2,
  zone: "Europe/London",
}

// A trial, and the supervisor who runs it.
pub data Scene { id: Text, sue: TestClient }

pub fn planned_trial(terms: Terms = usual_terms) -> Scene {
  (sue, _) = invited("sue", :supervisor)
  Scene { id: sue.send(Server.trials.create(terms)), sue }
}

pub fn Scene.start(self) {
  @sue.send(Server.trials.start(@id, Seen.of(@sue.send(Server.trials.one(@id)).terms)))
}

// Returns what the caller is told, or "accepted" if the call isn't refused.
pub fn answer(caller: TestClient, call: ExportCall<()>) -> Text {
  caller.send(call) catch refusal { return refusal.message }
  "accepted"
}
