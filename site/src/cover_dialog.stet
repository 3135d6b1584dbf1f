// The dialog in which a supervisor adds a handler from another team to a roll.
import widgets/combobox { Option, SearchableSelect }
import widgets/dialog
import ../../src/attendance { Roll }
import ../../src/crew { Handler }
import ./dates { day_name }
import ./naming { handler_options, matching }

pub view CoverDialog(id: Str, roll: Roll, addresses: Map<Text, Text>, on.close) {
  live handlers = Server.crew.list(id)
  var search = ""
  live options = @handlers.map(everyone => matching(candidates(everyone, roll, addresses), @search))

  <dialog.Dialog aria-label="Cover a shift" on.close={on.close()}>
    // allow(unchecked-edit): The field starts empty, and the server checks the roll's pattern.
    <form
      on.submit={
        await Server.attendance.add_cover(id, roll.date, roll.pattern, roll.team.id, form)
        on.close()
      }
    >
      <h2>"Cover a shift"</h2>
      <p class="muted typed">
        "They'll be recorded as working {day_name(roll.date)} in {roll.team.name}, on the {roll.pattern.name} pattern. Their other days stay as they are."
      </p>
      <div>
        <label>
          "Handler"
          <SearchableSelect
            name="handler_id"
            placeholder="Type a name"
            no_options="Nobody found in another team."
            style.width="100%"
            autofocus
            required
            options={@options}
            on.search={@search = value}
          />
        </label>
      </div>
      <footer>
        <button type="button" on.click={on.close()}>"Cancel"</button>
        <button class="primary">"Add"</button>
      </footer>
    </form>
  </dialog.Dialog>
}

fn candidates(handlers: [Handler], roll: Roll, addresses: Map<Text, Text>) -> List<Option> {
  on_roll = Set.of(roll.lines.map(line => line.id))
  handler_options(handlers.filter(it => not on_roll.has(it.id)), addresses)
}
