// The sign at the top of the overview, which tells each person what's theirs to do now.
import calls
import time { Date }
import widgets/dialog
import ../../share/team { Team }
import ../../src/ballot { Paper }
import ../../src/days { TrialDay }
import ../../src/notes
import ../../src/trial { Deadline }
import ../../src/trials { Summary }
import ./calendars { untaken_rolls }
import ./comparison_view { verdict_text }
import ./dates { day_name }
import ./links { roll_link }
import ./note_dialog { NoteDialog }
import ./result_view { BallotResult }

pub view NextStep(trial: Summary, planned: [TrialDay], paper: Paper) {
  match (trial.stage, trial.part) {
    (:planning, :supervisor) => <GetReady trial={trial}/>
    (:planning, :handler) => <Sign
      title="The trial hasn't started"
      detail="Check that the terms below are the ones you agreed. They're fixed once it starts."
    />
    (:running, :supervisor) => <KeepRecord trial={trial} planned={planned}/>
    (:running, :handler) => <KeepNotes id={trial.id} today={trial.today}/>
    (:voting(deadline), _) => <GoVote trial={trial} deadline={deadline} paper={paper}/>
    (:decided(votes), _) => <BallotResult trial={trial} votes={votes}/>
    (:called_off, _) => <Sign
      title="This trial was called off"
      detail="There will be no ballot, so the old pattern stays."
    />
  }
}

view Sign(title: Str, detail: Str, children: view()) {
  <div class="next-step light">
    <div><h2>{title}</h2><p>{detail}</p></div>
    <div class="row">children()</div>
  </div>
}

view GetReady(trial: Summary) {
  live decision = calls.deciding_on(trial.terms)

  fn ask_to_start() {
    days = trial.terms.days_needed.with_noun("day", "days")
    detail = "A ballot will take {days} under each pattern. That can't be changed afterward."
    if await dialog.confirm("Start on these terms?", detail: detail, accept: "Start") {
      await Server.trials.start(trial.id, @decision.seen)
    }
  }

  <Sign
    title="Get the trial ready"
    detail="Add the crew and plan the days. Start when everyone has agreed to the terms."
  >
    <a class="button" href="/trials/{trial.id}/terms">"Change the terms"</a>
    <button class="primary" on.click={await ask_to_start()}>"Start the trial"</button>
  </Sign>
}

view KeepRecord(trial: Summary, planned: [TrialDay]) {
  live untaken = untaken_rolls(planned, trial.today)

  if trial.crew_size == 0 {
    <Sign title="Nobody is on the crew yet" detail="Handlers see the trial once you add them.">
      <a class="button primary" href="/trials/{trial.id}/crew">"Go to the crew"</a>
    </Sign>
  } else if @untaken.last()?.date is some(date) {
    <TakeRolls
      trial={trial}
      date={date}
      teams={@untaken.filter(it => it.date == date).map(it => it.team)}
    />
  } else if planned.first_where(it => it.date > trial.today) is some(day) {
    <Sign title="The record is up to date" detail="The next trial day is {day_name(day.date)}."/>
  } else {
    <Sign
      title="No more days are planned"
      detail="Plan some if anyone still needs them, or else open the ballot."
    >
      <a class="button" href="/trials/{trial.id}/days">"Go to the days"</a>
      <a class="button primary" href="/trials/{trial.id}/ballot">"Go to the ballot"</a>
    </Sign>
  }
}

view TakeRolls(trial: Summary, date: Date, teams: [Team]) {
  <Sign
    title="Who worked on {day_name(date)}?"
    detail="Nobody in {teams.map(team => team.name).join(" or ")} is recorded for that day yet."
  >
    for team in teams {
      <a class="button primary names-team" href={roll_link(trial.id, date, :team(team.id))}>
        if trial.teams.size > 1 { "Take the roll for {team.name}" } else { "Take the roll" }
      </a>
    }
  </Sign>
}

// Today's note is offered before the roll is taken, since that may be after the shift ends.
view KeepNotes(id: Str, today: Date) {
  live diary = Server.notes.diary(id)
  var writing: Date? = none

  entries = @diary else return

  if entries.first_where(it => it.note is none and (it.i_worked or it.date == today))
      is some(entry) {
    <Sign
      title={
        if entry.i_worked {
          "How tiring was {day_name(entry.date)}?"
        } else {
          "Did you work today?"
        }
      }
      detail="Note how it felt while you remember. Only you will see it."
    >
      <button class="primary" on.click={@writing = entry.date}>"Add a note"</button>
    </Sign>
  } else {
    <Sign
      title={verdict_text(entries)}
      detail="Your notes are there to help you vote. Only you can see them."
    >
      <a class="button primary" href="/trials/{id}/notes">"Go to your notes"</a>
    </Sign>
  }
  if entries.first_where(it => it.date == @writing) is some(entry) {
    <NoteDialog id={id} entry={entry} on.close={@writing = none}/>
  }
}

view GoVote(trial: Summary, deadline: Deadline, paper: Paper) {
  live title = if paper.my_vote is not none {
    "Your vote is in"
  } else if trial.i_qualify {
    "You've earned a ballot"
  } else {
    "The ballot is open"
  }

  <Sign
    title={@title}
    detail="{paper.turnout} of {trial.qualified_count} voted so far. The last day is {day_name(deadline.last_day)}."
  >
    <a class="button primary" href="/trials/{trial.id}/ballot">"Go to the ballot"</a>
  </Sign>
}
