// The dialog in which a supervisor moves handlers to a team.
import time { Date }
import widgets/combobox { MultiSelect, Option }
import widgets/dialog
import ../../src/crew { Handler }
import ../../src/trials { Summary }
import ./layout { Field }
import ./naming { handler_options, matching }
import ./team_field { TeamField }

pub view MoveDialog(trial: Summary, handlers: [Handler], addresses: Map<Text, Text>, on.close) {
  var search = ""
  var chosen: List<Option> = []
  var is_from_start = false
  var first_day: Date? = trial.today
  live options = matching(handler_options(handlers, addresses), @search)

  <dialog.Dialog aria-label="Move to a team" on.close={on.close()}>
    // allow(unchecked-edit): The date is only a suggestion.
    <form
      on.submit={
        await Server.crew.move_to(trial.id, @chosen.map(option => option.value), form)
        on.close()
      }
    >
      <h2>"Move to a team"</h2>
      <MultiSelect
        aria-label="Handlers"
        placeholder="Type a name"
        autofocus
        chosen={@chosen}
        options={@options}
        on.search={@search = value}
        on.change={@chosen = value}
      />
      <TeamField teams={trial.teams}/>
      <label><input type="checkbox" checked={edit @is_from_start}/>"From the start"</label>
      if not @is_from_start {
        <Field
          label="First day in that team"
          name="from"
          type="date"
          value={edit @first_day}
          required
        />
      }
      <p class="muted">"This replaces any moves that they have from then on."</p>
      <footer>
        <button type="button" on.click={on.close()}>"Cancel"</button>
        <button class="primary" disabled={@chosen.is_empty()}>"Move"</button>
      </footer>
    </form>
  </dialog.Dialog>
}
