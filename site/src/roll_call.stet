// The names on a roll: to tick, for a supervisor who may, or else to read.
import text_search
import ../../src/attendance { Roll, RollLine }
import ./naming { with_address }
import ./parts { PersonName }

// The id keeps namesakes from changing places when the crew's order does.
fn by_name(roll: Roll) -> List<RollLine> {
  roll.lines.sorted_by(line => (text_search.fold(line.name), line.id))
}

pub view Workers(roll: Roll, addresses: Map<Text, Text>) {
  <div class="roll">
    for line in by_name(roll) if line.has_worked {
      <p>
        <PersonName name={line.name} address={addresses.get(line.id)}>
          <span class="marks">
            if line.is_me { <span class="badge">"You"</span> }
            if line.is_covering { <span class="badge">"Covering"</span> }
          </span>
        </PersonName>
      </p>
    }
  </div>
}

pub view RollCall(id: Str, roll: Roll, addresses: Map<Text, Text>, on.tick_everyone, on.clear) {
  <div class="roll pattern-{roll.pattern.name}">
    for line in by_name(roll) {
      <Tick id={id} roll={roll} line={line} address={addresses.get(line.id)}/>
    }
  </div>
  <div class="row">
    <button on.click={await on.tick_everyone()}>"Tick everyone"</button>
    <button class="ghost" on.click={await on.clear()}>"Clear"</button>
    <span class="muted end">"Each tick is saved as you make it."</span>
  </div>
}

// A tick shows at once, and goes back if it can't be saved.
view Tick(id: Str, roll: Roll, line: RollLine, address: Text?) {
  live saving = Server.attendance.record.pending.last_where(call => {
    call.args.id == id and call.args.date == roll.date and call.args.handler_ids.has(line.id)
  })

  <label>
    <input
      type="checkbox"
      aria-label="{with_address(line.name, address)} worked"
      checked={@saving?.args.has_worked else line.has_worked}
      on.change={Server.attendance.record(
        id,
        roll.date,
        roll.pattern,
        [line.id],
        checked,
        roll.team.id,
      )}
    />
    <PersonName name={line.name} address={address}>
      if line.is_covering { <span class="badge">"Covering"</span> }
    </PersonName>
  </label>
}
