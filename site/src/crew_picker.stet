// The dialog in which a supervisor puts handlers on a crew.
import widgets/combobox { MultiSelect, Option }
import widgets/dialog
import ../../src/crew { Handler }
import ../../src/people { Person }
import ../../src/trials { Summary }
import ./naming { matching, with_address }
import ./team_field { TeamField }

pub view CrewPicker(trial: Summary, handlers: [Handler], on.close) {
  live everyone = Server.people.list()
  var search = ""
  var chosen: List<Option> = []
  live options = @everyone.map(accounts => matching(candidates(accounts, handlers), @search))

  <dialog.Dialog aria-label="Add to the crew" on.close={on.close()}>
    // allow(unchecked-edit): The team is only for handlers who are being added.
    <form
      on.submit={
        await Server.crew.add(trial.id, @chosen.map(option => option.value), form)
        on.close()
      }
    >
      <h2>"Add to the crew"</h2>
      <p class="muted">
        "If someone has no account yet, invite them under " <a href="/people">"People"</a> "."
      </p>
      <MultiSelect
        aria-label="Handlers"
        placeholder="Type a name"
        autofocus
        chosen={@chosen}
        options={@options}
        on.search={@search = value}
        on.change={@chosen = value}
      />
      <TeamField teams={trial.teams}/>
      <footer>
        <button type="button" on.click={on.close()}>"Cancel"</button>
        <button class="primary" disabled={@chosen.is_empty()}>"Add"</button>
      </footer>
    </form>
  </dialog.Dialog>
}

// Anyone can join under any name, so each is shown with the address that they've confirmed.
fn candidates(accounts: [Person], handlers: [Handler]) -> List<Option> {
  accounts
    .filter(person => person.role is :handler and not person.is_disabled)
    .filter(person => not handlers.any(handler => handler.id == person.id))
    .map(person => Option { value: person.id, label: with_address(person.name, person.email) })
}
