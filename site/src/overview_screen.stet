// A trial's first screen: what to do next, and what was agreed.
import widgets/dialog
import ../../share/pattern { Pattern }
import ../../share/terms { Terms }
import ../../src/ballot
import ../../src/days
import ../../src/reports
import ../../src/trials
import ./ballot_tag { BallotTag }
import ./calendars { dates_of, days_in }
import ./disabled_voters { DisabledVoters }
import ./next_step { NextStep }
import ./parts { Bar, PatternTag }
import ./report_views { ReportInbox }
import ./trial_layout { TrialLayout }

view OverviewScreen(id: Text) at "/trials/{id}" in TrialLayout {
  live trial = await Server.trials.one(id)
  live reported = await Server.reports.list(id)
  live planned = await Server.days.list(id)
  live paper = await Server.ballot.paper(id)
  live dates =
    dates_of(if @trial.part is :handler { days_in(@planned, :own_days) } else { @planned })
  live days_so_far = @dates.count(date => date <= @trial.today)

  <NextStep trial={@trial} planned={@planned} paper={@paper}/>
  <DisabledVoters trial={@trial}/>
  if @trial.may_edit { <ReportInbox id={id} reported={@reported}/> }
  <div class="pair">
    if @trial.part is :handler { <BallotTag trial={@trial}/> }
    <div class="card figures">
      <Figure label="Have tried both" part={@trial.qualified_count} whole={@trial.crew_size}/>
      <Figure label="Trial days so far" part={@days_so_far} whole={@dates.size}/>
    </div>
  </div>
  <Agreement terms={@trial.terms}/>
  if @trial.may_edit { <CallOff id={id}/> }
}

view Figure(label: Str, part: Int, whole: Int) {
  <p class="figure">
    <span class="muted">{label}</span><b>"{part} of {whole}"</b><Bar part={part} whole={whole}/>
  </p>
}

view Agreement(terms: Terms) {
  <section class="stack">
    <h2>"What's being tried"</h2>
    <div class="pair">
      for pattern in Pattern.all {
        <article class="card stack edged pattern-{pattern.name}">
          <div class="tagged">
            <PatternTag pattern={pattern}/><h3>{terms.roster(pattern).name}</h3>
          </div>
          <p class="muted typed">{terms.roster(pattern).hours}</p>
        </article>
      }
    </div>
    <p>
      "A ballot takes "
      <b>"{terms.days_needed.with_noun("day", "days")} under each pattern"</b>
      ". The pattern with more votes wins, and a tie keeps the old one."
    </p>
  </section>
}

view CallOff(id: Str) {
  fn ask() {
    is_sure = await dialog.confirm(
      "Call off this trial?",
      detail: "There will be no ballot, and it can't be started again. Handlers keep their notes.",
      accept: "Call it off",
      is_destructive: true,
    )
    if is_sure { await Server.trials.call_off(id) }
  }

  <p><button class="link danger" on.click={await ask()}>"Call off the trial"</button></p>
}
