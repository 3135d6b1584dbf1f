// A handler's own notes.
import calls
import icons { Icon }
import widgets/dialog
import ../../share/note { Note, Strain }
import ../../src/notes { Entry }
import ./comparison_view { Comparison, verdict_text }
import ./dates { day_name }
import ./note_dialog { NoteDialog }
import ./parts { PatternTag }
import ./trial_layout { TrialLayout }

view NotesScreen(id: Text) at "/trials/{id}/notes" in TrialLayout {
  live entries = await Server.notes.diary(id)

  <section class="stack">
    <div class="row">
      <h2 class="headline">{verdict_text(@entries)}</h2>
      <p class="tagged muted"><Icon name={icons.lock}/>"Only you can see your notes."</p>
    </div>
    <Comparison entries={@entries}/>
  </section>
  <section class="stack">
    <h2>"Day by day"</h2>
    if @entries.is_empty() {
      <p class="empty">"You can add a note once the first trial day begins."</p>
    }
    <ul class="list diary">
      for entry in @entries { <DiaryRow id={id} entry={entry}/> }
    </ul>
  </section>
}

view DiaryRow(id: Str, entry: Entry) {
  live name = day_name(entry.date)
  var is_writing = false

  <li>
    <p class="tagged day">
      if entry.pattern is some(pattern) { <PatternTag pattern={pattern}/> }
      <b>{@name}</b>
    </p>
    <div class="note">
      if entry.note is some(note) {
        <NoteText note={note}/>
      } else if entry.i_worked {
        "You worked this day. How was it?"
      } else {
        <span class="muted">"Not recorded as worked"</span>
      }
      if entry.pattern is none {
        <p class="muted">"This is no longer one of your trial days, so it isn't compared."</p>
      }
    </div>
    <p class="row end">
      if entry.note is some(note) {
        <button class="ghost icon" aria-label="Edit {@name}" on.click={@is_writing = true}>
          <Icon name={icons.pencil}/>
        </button>
        <DeleteButton id={id} entry={entry} note={note}/>
      } else {
        <button
          class.ghost={not entry.i_worked}
          aria-label="Add a note for {@name}"
          on.click={@is_writing = true}
        >
          "Add a note"
        </button>
      }
    </p>
    if @is_writing {
      <NoteDialog id={id} entry={entry} on.close={@is_writing = false}/>
    }
  </li>
}

view NoteText(note: Note) {
  <p class="row">
    <b>"{note.tiredness.score} · {note.tiredness.label}"</b>
    for strain in Strain.all if note.strains.has(strain) {
      <span class="badge">{strain.label}</span>
    }
  </p>
  if not note.remark.is_blank() { <p class="typed muted">{note.remark}</p> }
}

view DeleteButton(id: Str, entry: Entry, note: Note) {
  live decision = calls.deciding_on(note)

  <button
    class="ghost icon"
    aria-label="Delete {day_name(entry.date)}"
    on.click={
      if await dialog.confirm("Delete this note?", accept: "Delete", is_destructive: true) {
        await Server.notes.delete(id, entry.date, @decision.seen)
      }
    }
  >
    <Icon name={icons.trash_2}/>
  </button>
}
