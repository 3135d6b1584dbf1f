// The trial's teams, and who is in each today.
import calls
import editing { Draft }
import icons { Icon }
import widgets/dialog
import ../../share/team { Team }
import ../../src/crew { Handler }
import ../../src/namesakes
import ../../src/teams
import ../../src/trials { Summary }
import ./layout { Field }
import ./naming { handler_list }
import ./trial_layout { TrialLayout }

view TeamsScreen(id: Text) at "/trials/{id}/teams" in TrialLayout {
  live trial = await Server.trials.one(id)
  live handlers = await Server.crew.list(id)
  live addresses = await Server.namesakes.addresses(id)
  var is_adding = false

  <section class="stack">
    <div class="row">
      <h2>"Who is in each team today"</h2>
      if @trial.may_edit {
        <button class="primary end" on.click={@is_adding = true}>"Add a team"</button>
      }
    </div>
    <p class="muted">"Each team has its own calendar. There's one ballot for the whole crew."</p>
    <ul class="list">
      for team in @trial.teams {
        members = @handlers.filter(handler => handler.team == team.name)
        <TeamRow trial={@trial} team={team} members={members} addresses={@addresses}/>
      }
    </ul>
  </section>
  if @is_adding { <AddDialog id={id} on.close={@is_adding = false}/> }
}

view TeamRow(trial: Summary, team: Team, members: [Handler], addresses: Map<Text, Text>) {
  live decision = calls.deciding_on(team.name)
  var is_renaming = false

  fn ask_to_remove() {
    is_sure = await dialog.confirm(
      "Remove {team.name}?",
      detail: "Its calendar will be removed too.",
      accept: "Remove it",
      is_destructive: true,
    )
    if is_sure { await Server.teams.remove(trial.id, team.id, @decision.seen) }
  }

  <li>
    <div class="team">
      <b>{team.name}</b>
      <small>
        if members.is_empty() { "Nobody" } else { {handler_list(members, addresses)} }
      </small>
    </div>
    if trial.may_edit {
      <button class="ghost icon" aria-label="Rename {team.name}" on.click={@is_renaming = true}>
        <Icon name={icons.pencil}/>
      </button>
      if trial.teams.size > 1 {
        <button class="ghost icon" aria-label="Remove {team.name}" on.click={await ask_to_remove()}>
          <Icon name={icons.trash_2}/>
        </button>
      }
    }
    if @is_renaming {
      <RenameDialog id={trial.id} team={team} on.close={@is_renaming = false}/>
    }
  </li>
}

view AddDialog(id: Str, on.close) {
  <dialog.Dialog aria-label="New team" on.close={on.close()}>
    <form
      on.submit={
        _ = await Server.teams.add(id, form)
        on.close()
      }
    >
      <h2>"New team"</h2>
      <Field label="Name" name="name" autofocus required/>
      <footer>
        <button type="button" on.click={on.close()}>"Cancel"</button>
        <button class="primary">"Add"</button>
      </footer>
    </form>
  </dialog.Dialog>
}

view RenameDialog(id: Str, team: Team, on.close) {
  var draft = Draft.of(team.name)

  <dialog.Dialog aria-label="Rename a team" on.close={on.close()}>
    <form
      edits={edit @draft}
      key={team.id}
      on.submit={
        await Server.teams.rename(id, team.id, form)
        on.close()
      }
    >
      <h2>"Rename a team"</h2>
      <div><label>"Name" <input value={edit @draft} autofocus required/></label></div>
      <footer>
        <button type="button" on.click={on.close()}>"Cancel"</button>
        <button class="primary">"Save"</button>
      </footer>
    </form>
  </dialog.Dialog>
}
