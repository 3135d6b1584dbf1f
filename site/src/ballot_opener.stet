// What a supervisor checks before opening the ballot, which locks the record for good.
import calls
import time { Date }
import widgets/dialog
import ../../src/ballot
import ../../src/crew { Handler }
import ../../src/days { TrialDay }
import ../../src/namesakes
import ../../src/people { Person }
import ../../src/trials { Summary }
import ./calendars { dates_of, days_in, untaken_rolls }
import ./dates { day_name, short_date }
import ./layout { Field }
import ./naming { handler_list }

pub view BallotOpener(trial: Summary) {
  live handlers = Server.crew.list(trial.id)
  live planned = Server.days.list(trial.id)
  live addresses = Server.namesakes.addresses(trial.id)
  live accounts = Server.people.list()

  if @handlers is some(handlers)
      and @planned is some(planned)
      and @addresses is some(addresses)
      and @accounts is some(accounts) {
    voters = handlers.filter(it => it.qualifies)
    <section class="stack">
      <h2 class="headline">"Check the record before you open the ballot"</h2>
      <LooseEnds trial={trial} planned={planned}/>
      <StillInReach handlers={handlers} addresses={addresses}/>
      <LockedOut voters={voters} accounts={accounts} addresses={addresses}/>
      <div class="pair">
        <Names title="Will get a ballot" handlers={voters} addresses={addresses}/>
        <Names
          title="Will be left out"
          handlers={handlers.filter(it => not it.qualifies)}
          addresses={addresses}
        />
      </div>
      <OpenForm trial={trial} voter_ids={voters.map(it => it.id)}/>
    </section>
  }
}

view LooseEnds(trial: Summary, planned: [TrialDay]) {
  to_come = dates_of(planned).count(date => date > trial.today)
  untaken = untaken_rolls(planned, trial.today)

  if to_come > 0 {
    <p class="alert warning">"The trial still has {to_come.with_noun("day", "days")} to come."</p>
  }
  for team in trial.teams {
    dates = days_in(untaken, :team(team.id)).map(day => short_date(day.date))
    if not dates.is_empty() {
      <p class="alert warning">"Nobody in {team.name} is recorded on {dates.join(", ")}."</p>
    }
  }
}

// These handlers would get a ballot if it waited for the days that are planned, and they worked
// them.
view StillInReach(handlers: [Handler], addresses: Map<Text, Text>) {
  in_reach = handlers.filter(it => it.outlook is some(:can_still_qualify))

  if not in_reach.is_empty() {
    <p class="alert warning in-reach">"Can still qualify: {handler_list(in_reach, addresses)}"</p>
  }
}

// These handlers get a ballot, but can't sign in to use it as things stand.
view LockedOut(voters: [Handler], accounts: [Person], addresses: Map<Text, Text>) {
  disabled = among(voters, accounts.filter(it => it.is_disabled))
  invited = among(voters, accounts.filter(it => it.is_invited))

  if not disabled.is_empty() {
    <p class="alert warning locked-out">
      "Qualified, but disabled: {handler_list(disabled, addresses)}"
    </p>
  }
  if not invited.is_empty() {
    <p class="alert warning locked-out">
      if invited.size == 1 {
        "Qualified, but hasn't accepted their invitation: "
      } else {
        "Qualified, but haven't accepted their invitations: "
      }
      {handler_list(invited, addresses)}
    </p>
  }
}

fn among(handlers: [Handler], accounts: [Person]) -> List<Handler> {
  ids = Set.of(accounts.map(it => it.id))
  handlers.filter(it => ids.has(it.id))
}

view Names(title: Str, handlers: [Handler], addresses: Map<Text, Text>) {
  <div class="card stack">
    <h3>"{title}: {handlers.size}"</h3>
    <p class="names muted">
      if handlers.is_empty() { "Nobody" } else { {handler_list(handlers, addresses)} }
    </p>
  </div>
}

view OpenForm(trial: Summary, voter_ids: List<Text>) {
  live decision = calls.deciding_on(voter_ids)

  fn ask(last_day: Date) {
    is_sure = await dialog.confirm(
      "Open the ballot for {voter_ids.size.with_noun("handler", "handlers")}?",
      detail: "Voting runs to the end of {day_name(last_day)}. The attendance and the crew can never be changed again.",
      accept: "Lock and open",
    )
    if is_sure { await Server.ballot.open(trial.id, @decision.seen, last_day) }
  }

  // allow(unchecked-edit): The date is only a suggestion.
  <form class="card" on.submit={await ask(form)}>
    <Field
      label="Last day for voting"
      name="last_day"
      type="date"
      value={trial.today.plus_days(7) else trial.today}
      required
    />
    <p class="muted">"Leave time for everyone to come back from their days off."</p>
    <button class="primary" disabled={voter_ids.is_empty()}>"Open the ballot"</button>
  </form>
}
