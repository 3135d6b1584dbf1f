// The sign at the top of the overview, which tells each person what's theirs to do now.
import calls
import widgets/dialog
import ../../src/trials { Summary }
import ./result_view { BallotResult }

pub view NextStep(trial: Summary) {
  match (trial.stage, trial.part) {
    (:planning, :supervisor) => <GetReady trial={trial}/>
    (:planning, :handler) => <Sign
      title="The trial hasn't started"
      detail="Check that the terms below are the ones you agreed. They're fixed once it starts."
    />
    (:running, _) => <Sign title="The trial is under way" detail="Its terms are now fixed."/>
    (:voting(_), _) => <Sign title="The ballot is open" detail="The attendance record is locked."/>
    (:decided(votes), _) => <BallotResult trial={trial} votes={votes}/>
    (:called_off, _) => <Sign
      title="This trial was called off"
      detail="There will be no ballot, so the old pattern stays."
    />
  }
}

view Sign(title: Str, detail: Str, children: view()) {
  <section class="next-step light">
    <div><h2>{title}</h2><p>{detail}</p></div>
    <div class="row">children()</div>
  </section>
}

view GetReady(trial: Summary) {
  live decision = calls.deciding_on(trial.terms)

  fn ask_to_start() {
    days = trial.terms.days_needed.with_noun("day", "days")
    detail = "A ballot will take {days} under each pattern. That can't be changed afterward."
    if await dialog.confirm("Start on these terms?", detail: detail, accept: "Start") {
      await Server.trials.start(trial.id, @decision.seen)
    }
  }

  <Sign
    title="Get the trial ready"
    detail="Add the crew and plan the days. Start when everyone has agreed to the terms."
  >
    <a class="button" href="/trials/{trial.id}/terms">"Change the terms"</a>
    <button class="primary" on.click={await ask_to_start()}>"Start the trial"</button>
  </Sign>
}
