// The first screen lists the trials that someone may see.
import icons { Icon }
import ../../share/pattern { Pattern }
import ../../src/account
import ../../src/trials { Summary }
import ./disabled_voters { DisabledVoters }
import ./layout { Shell }
import ./parts { Bar, PatternTag, StageBadge, outcome }

view HomeScreen() at "/" in Shell {
  live listed = await Server.trials.list()
  live is_supervisor = await Server.account.is_supervisor()

  <main class="flow">
    <header>
      <hgroup>
        <h1>"Trials"</h1>
        <p>"Work both shift patterns, and earn a vote on which one stays."</p>
      </hgroup>
      if @is_supervisor {
        <a class="button primary" href="/new-trial">"Set up a trial"</a>
      }
    </header>
    if @listed.is_empty() { <NoTrials is_supervisor={@is_supervisor}/> }
    <div class="trials">
      for trial in @listed { <TrialCard trial={trial}/> }
    </div>
  </main>
}

view NoTrials(is_supervisor: Bool) {
  <div class="empty">
    <Icon name={icons.luggage}/>
    if is_supervisor {
      <h2>"There are no trials yet"</h2>
      <p>"Set one up when a crew has agreed to try a new pattern."</p>
    } else {
      <h2>"You aren't on a crew yet"</h2>
      <p>"Ask your supervisor to add you. Your crew's trial will then appear here."</p>
    }
  </div>
}

view TrialCard(trial: Summary) {
  <a class="card stack" href="/trials/{trial.id}" aria-label={trial.terms.title}>
    <div class="row">
      <h2>{trial.terms.title}</h2>
      <span class="end"><StageBadge stage={trial.stage}/></span>
    </div>
    for pattern in Pattern.all {
      <p class="tagged"><PatternTag pattern={pattern}/>{trial.terms.roster(pattern).name}</p>
    }
    if trial.stage is :decided(votes) { <b>{outcome(votes)}</b> }
    <DisabledVoters trial={trial}/>
    <p class="muted">
      if trial.crew_size == 0 {
        "No crew yet"
      } else {
        "Tried both: {trial.qualified_count} of {trial.crew_size}"
      }
    </p>
    <Bar part={trial.qualified_count} whole={trial.crew_size}/>
  </a>
}
