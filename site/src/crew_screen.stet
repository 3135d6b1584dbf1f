// Who is on the crew, and who has tried both patterns enough to vote.
import icons { Icon }
import extra/data_table { Column }
import ../../src/crew { Handler }
import ../../src/namesakes
import ../../src/trials { Summary }
import ./crew_picker { CrewPicker }
import ./dates { short_date }
import ./move_dialog { MoveDialog }
import ./naming { with_address }
import ./parts { DayMeter, PersonName, shortfall }
import ./trial_layout { TrialLayout }

view CrewScreen(id: Text) at "/trials/{id}/crew" in TrialLayout {
  live trial = await Server.trials.one(id)
  live handlers = await Server.crew.list(id)
  live addresses = await Server.namesakes.addresses(id)
  live columns = crew_columns(@trial.may_edit)
  live table = data_table.table(@handlers, handler => handler.id, @columns, default_sort: "name")
  var is_adding = false
  var is_moving = false

  <section class="stack">
    <div class="row">
      <h2>"Tried both: {@trial.qualified_count} of {@trial.crew_size}"</h2>
      if @trial.may_edit {
        <div class="row end">
          if @trial.teams.size > 1 {
            <button on.click={@is_moving = true}>"Move handlers"</button>
          }
          <button class="primary" on.click={@is_adding = true}>"Add handlers"</button>
        </div>
      }
    </div>
    <div>
      <data_table.DataTable table={@table} label="Crew" empty="Nobody is on this crew yet.">
        view cell(handler, field) {
          <CrewCell
            trial={@trial}
            handler={handler}
            address={@addresses.get(handler.id)}
            field={field}
          />
        }
      </data_table.DataTable>
    </div>
  </section>
  if @is_adding {
    <CrewPicker trial={@trial} handlers={@handlers} on.close={@is_adding = false}/>
  }
  if @is_moving {
    // The dialog's date starts as this trial's today, so Stet needs to know which trial that is.
    <MoveDialog
      key={id}
      trial={@trial}
      handlers={@handlers}
      addresses={@addresses}
      on.close={@is_moving = false}
    />
  }
}

fn crew_columns(may_edit: Bool) -> List<Column> {
  var columns: List<Column> = [
    data_table.column("name", "Handler"),
    data_table.column("team", "Team today", filter: true),
    data_table.column("days.old", "Old pattern"),
    data_table.column("days.new", "New pattern"),
    data_table.column("qualifies", "Qualified", filter: true),
  ]
  if may_edit { columns.push(data_table.actions_column("Remove")) }
  columns
}

view CrewCell(trial: Summary, handler: Handler, address: Text?, field: Str) {
  needed = trial.terms.days_needed

  match field {
    "name" => <PersonName name={handler.name} address={address}>
      if handler.is_me { <span class="badge">"You"</span> }
    </PersonName>
    "team" => <div>
      <span class="team">{handler.team}</span>
      if not handler.moves.is_empty() { <small class="moves muted">{move_list(handler)}</small> }
    </div>
    "days.old" => <DayMeter pattern={:old} worked={handler.days.old} needed={needed}/>
    "days.new" => <DayMeter pattern={:new} worked={handler.days.new} needed={needed}/>
    "qualifies" => if handler.qualifies {
      <span class="standing badge success"><Icon name={icons.check}/>"Qualified"</span>
    } else {
      <div class="shortfall">
        <span class="standing muted">"{shortfall(handler.days, needed)} short"</span>
        match handler.outlook {
          some(:can_still_qualify) => <span class="outlook badge">"Can still qualify"</span>
          some(:needs_more_days) => <span class="outlook badge warning">
            "Needs more days planned"
          </span>
          none => {}
        }
      </div>
    }
    else => if handler.days.old + handler.days.new == 0 {
      <RemoveButton id={trial.id} handler={handler} address={address}/>
    }
  }
}

// As in "Red, then Blue from Mar 1".
fn move_list(handler: Handler) -> Text {
  later = handler.moves.map(move => ", then {move.team} from {short_date(move.from)}")
  "{handler.first_team}{later.join("")}"
}

view RemoveButton(id: Str, handler: Handler, address: Text?) {
  <button
    class="ghost icon"
    aria-label="Remove {with_address(handler.name, address)}"
    on.click={await Server.crew.remove(id, handler.id)}
  >
    <Icon name={icons.user_minus}/>
  </button>
}
