// Who is on the crew.
import icons { Icon }
import extra/data_table
import ../../src/crew { Handler }
import ../../src/trials
import ./crew_picker { CrewPicker }
import ./parts { PersonName }
import ./trial_layout { TrialLayout }

view CrewScreen(id: Text) at "/trials/{id}/crew" in TrialLayout {
  live trial = await Server.trials.one(id)
  live handlers = await Server.crew.list(id)
  live columns = crew_columns(@trial.may_edit)
  live table = data_table.table(@handlers, handler => handler.id, @columns, default_sort: "name")
  var is_adding = false

  <div class="row">
    <h2>{@handlers.size.with_noun("handler", "handlers")}</h2>
    if @trial.may_edit {
      <button class="primary end" on.click={@is_adding = true}>"Add handlers"</button>
    }
  </div>
  <div>
    <data_table.DataTable table={@table} label="Crew" empty="Nobody is on this crew yet.">
      view cell(handler, field) {
        match field {
          "name" => <PersonName name={handler.name}>
            if handler.is_me { <span class="badge">"You"</span> }
          </PersonName>
          else => <RemoveButton id={id} handler={handler}/>
        }
      }
    </data_table.DataTable>
  </div>
  if @is_adding {
    <CrewPicker id={id} handlers={@handlers} on.close={@is_adding = false}/>
  }
}

fn crew_columns(may_edit: Bool) -> List<data_table.Column> {
  var columns: List<data_table.Column> = [data_table.column("name", "Handler")]
  if may_edit { columns.push(data_table.actions_column("Remove")) }
  columns
}

view RemoveButton(id: Str, handler: Handler) {
  <button
    class="ghost icon"
    aria-label="Remove {handler.name}"
    on.click={await Server.crew.remove(id, handler.id)}
  >
    <Icon name={icons.x}/>
  </button>
}
