// The dialog in which a handler writes or changes a day's note.
import editing { Draft }
import widgets/dialog
import ../../share/note { Strain, Tiredness }
import ../../src/notes { Entry }
import ./dates { day_name }
import ./parts { PatternTag }
import ./sign_in_again { hold_while_signed_out }

pub view NoteDialog(id: Str, entry: Entry, on.close) {
  var draft = Draft.of(entry.note)
  live _hold = hold_while_signed_out()

  <dialog.Dialog aria-label="Your note" on.close={on.close()}>
    // Crews share computers with their supervisors, so what's typed isn't kept on the device.
    <form
      edits={edit @draft}
      key={entry.date}
      data-never-store=""
      on.submit={
        await Server.notes.save(id, entry.date, form)
        on.close()
      }
    >
      <div class="tagged">
        <h2>{day_name(entry.date)}</h2>
        if entry.pattern is some(pattern) { <PatternTag pattern={pattern}/> }
      </div>
      <fieldset>
        <legend>"How did you feel when the shift ended?"</legend>
        <div class="scale">
          for level in Tiredness.all {
            <label class="choice">
              <input
                type="radio"
                aria-label={level.label}
                value={level.name}
                checked={edit @draft.tiredness}
              />
              <b>"{level.score}"</b>
              <span>{level.label}</span>
            </label>
          }
        </div>
      </fieldset>
      <fieldset>
        <legend>"Did any of these happen?"</legend>
        <div class="row">
          for strain in Strain.all {
            <label class="choice">
              <input type="checkbox" value={strain.name} checked={edit @draft.strains}/>
              {strain.label}
            </label>
          }
        </div>
      </fieldset>
      <div>
        <label>"Anything to remember?" <textarea value={edit @draft.remark}></textarea></label>
      </div>
      <footer>
        <button type="button" on.click={on.close()}>"Cancel"</button>
        <button class="primary">"Save"</button>
      </footer>
    </form>
  </dialog.Dialog>
}
