// The ballot: opening it, voting in it, and its result.
import icons { Icon }
import widgets/dialog
import ../../share/pattern { Pattern }
import ../../src/ballot { Paper }
import ../../src/closing
import ../../src/notes
import ../../src/reports
import ../../src/trial { Deadline }
import ../../src/trials { Summary }
import ./ballot_opener { BallotOpener }
import ./comparison_view { verdict_text }
import ./dates { day_name }
import ./disabled_voters { DisabledVoters }
import ./parts { Bar, PatternTag, shortfall }
import ./report_views { ReportInbox }
import ./result_view { BallotResult }
import ./trial_layout { TrialLayout }

view BallotScreen(id: Text) at "/trials/{id}/ballot" in TrialLayout {
  live trial = await Server.trials.one(id)
  live reported = await Server.reports.list(id)
  live paper = await Server.ballot.paper(id)

  if @trial.may_edit { <ReportInbox id={id} reported={@reported}/> }
  match @trial.stage {
    :running if @trial.may_edit => <BallotOpener trial={@trial}/>
    :planning | :running => <Notice
      title="The ballot hasn't opened"
      detail="A supervisor opens it once the crew has tried both patterns."
    />
    :voting(deadline) => <OpenBallot trial={@trial} deadline={deadline} paper={@paper}/>
    :decided(votes) => <BallotResult trial={@trial} votes={votes}/>
    :called_off => <Notice title="There will be no ballot" detail="This trial was called off."/>
  }
  <DisabledVoters trial={@trial}/>
}

view Notice(title: Str, detail: Str) {
  <div class="empty"><Icon name={icons.vote}/><h2>{title}</h2><p>{detail}</p></div>
}

view OpenBallot(trial: Summary, deadline: Deadline, paper: Paper) {
  if trial.i_qualify {
    <BallotPaper trial={trial} my_vote={paper.my_vote}/>
  } else if trial.part is :handler {
    <Notice
      title="You don't have a ballot"
      detail="You were {shortfall(trial.my_days, trial.terms.days_needed)} short when it opened."
    />
  }
  <div class="card stack">
    <h2 role="status">"{paper.turnout} of {trial.qualified_count} voted so far"</h2>
    <Bar part={paper.turnout} whole={trial.qualified_count}/>
    <p class="muted">
      "Voting closes at the end of {day_name(deadline.last_day)}. Nobody sees the totals before it closes."
    </p>
    if trial.part is :supervisor and paper.turnout == trial.qualified_count {
      <CloseEarly id={trial.id}/>
    }
  </div>
}

view BallotPaper(trial: Summary, my_vote: Pattern?) {
  live entries = Server.notes.diary(trial.id)

  <section class="stack">
    <h2 class="headline">"Which pattern should the crew work?"</h2>
    if @entries is some(entries) and entries.any(entry => entry.note is not none) {
      <p>"{verdict_text(entries)}. " <a href="/trials/{trial.id}/notes">"See your notes"</a></p>
    }
    <div class="pair">
      for pattern in Pattern.all {
        <button
          class="plain option pattern-{pattern.name}"
          aria-label="Vote for the {pattern.name} pattern"
          aria-pressed={my_vote == pattern}
          on.click={await Server.ballot.vote(trial.id, pattern)}
        >
          <span class="box">
            if my_vote == pattern { <Icon name={icons.x}/> }
          </span>
          <span class="stack">
            <span class="tagged">
              <PatternTag pattern={pattern}/><b>{trial.terms.roster(pattern).name}</b>
            </span>
            <span class="typed">{trial.terms.roster(pattern).hours}</span>
          </span>
        </button>
      }
    </div>
    <p role="status">
      if my_vote is some(choice) {
        <b>"You voted for the {choice.name} pattern."</b>
        " You can change that until the ballot closes."
        " A supervisor can close it as soon as everyone has voted."
      } else {
        "Choose one to cast your vote. Nobody else is shown your choice."
      }
    </p>
  </section>
}

view CloseEarly(id: Str) {
  fn ask() {
    detail = "Nobody will be able to change their vote, and everyone will see the result."
    if await dialog.confirm("Close the ballot now?", detail: detail, accept: "Close it") {
      await Server.closing.close_early(id)
    }
  }

  <p><button class="primary" on.click={await ask()}>"Close the ballot now"</button></p>
}
