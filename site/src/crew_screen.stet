// Who is on the crew, and who has tried both patterns enough to vote.
import icons { Icon }
import extra/data_table { Column }
import ../../src/crew { Handler }
import ../../src/namesakes
import ../../src/trials { Summary }
import ./crew_picker { CrewPicker }
import ./parts { DayMeter, PersonName, shortfall, with_address }
import ./trial_layout { TrialLayout }

view CrewScreen(id: Text) at "/trials/{id}/crew" in TrialLayout {
  live trial = await Server.trials.one(id)
  live handlers = await Server.crew.list(id)
  live addresses = await Server.namesakes.addresses(id)
  live columns = crew_columns(@trial.may_edit)
  live table = data_table.table(@handlers, handler => handler.id, @columns, default_sort: "name")
  var is_adding = false

  <section class="stack">
    <div class="row">
      <h2>"Tried both: {@trial.qualified_count} of {@trial.crew_size}"</h2>
      if @trial.may_edit {
        <button class="primary end" on.click={@is_adding = true}>"Add handlers"</button>
      }
    </div>
    <div>
      <data_table.DataTable table={@table} label="Crew" empty="Nobody is on this crew yet.">
        view cell(handler, field) {
          <CrewCell
            trial={@trial}
            handler={handler}
            address={@addresses.get(handler.id)}
            field={field}
          />
        }
      </data_table.DataTable>
    </div>
  </section>
  if @is_adding {
    <CrewPicker trial={@trial} handlers={@handlers} on.close={@is_adding = false}/>
  }
}

fn crew_columns(may_edit: Bool) -> List<Column> {
  var columns: List<Column> = [
    data_table.column("name", "Handler"),
    data_table.column("team", "Team today", filter: true),
    data_table.column("days.old", "Old pattern"),
    data_table.column("days.new", "New pattern"),
    data_table.column("qualifies", "Qualified", filter: true),
  ]
  if may_edit { columns.push(data_table.actions_column("Remove")) }
  columns
}

view CrewCell(trial: Summary, handler: Handler, address: Text?, field: Str) {
  needed = trial.terms.days_needed

  match field {
    "name" => <PersonName name={handler.name} address={address}>
      if handler.is_me { <span class="badge">"You"</span> }
    </PersonName>
    "team" => <span class="team">{handler.team}</span>
    "days.old" => <DayMeter pattern={:old} worked={handler.days.old} needed={needed}/>
    "days.new" => <DayMeter pattern={:new} worked={handler.days.new} needed={needed}/>
    "qualifies" => if handler.qualifies {
      <span class="standing badge success"><Icon name={icons.check}/>"Qualified"</span>
    } else {
      <span class="standing muted">"{shortfall(handler.days, needed)} short"</span>
    }
    else => if handler.days.old + handler.days.new == 0 {
      <RemoveButton id={trial.id} handler={handler} address={address}/>
    }
  }
}

view RemoveButton(id: Str, handler: Handler, address: Text?) {
  <button
    class="ghost icon"
    aria-label="Remove {with_address(handler.name, address)}"
    on.click={await Server.crew.remove(id, handler.id)}
  >
    <Icon name={icons.user_minus}/>
  </button>
}
