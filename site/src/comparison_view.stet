// A handler's notes under the two patterns, side by side.
import ../../share/comparison
import ../../share/note { Note, Strain }
import ../../share/pattern { Pattern }
import ../../src/notes { Entry }
import ./dates { day_name, short_date }
import ./parts { Bar, PatternTag }

fn notes_under(entries: [Entry], pattern: Pattern) -> List<Note> {
  entries.filter(entry => entry.pattern == pattern).filter_map(entry => entry.note)
}

pub fn verdict_text(entries: [Entry]) -> Text {
  match comparison.verdict(notes_under(entries, :old), notes_under(entries, :new)) {
    :too_few_notes => "Note a day under each pattern to compare them"
    :level => "You found both patterns equally tiring"
    :easier(pattern) => "You found the {pattern.name} pattern less tiring"
  }
}

pub view Comparison(entries: [Entry]) {
  live counted = entries.filter(entry => entry.pattern is not none and entry.note is not none)

  if not @counted.is_empty() {
    <div class="pair">
      for pattern in Pattern.all {
        <Side pattern={pattern} noted={notes_under(entries, pattern)}/>
      }
    </div>
    <div class="card stack">
      <div class="row">
        <h3>"How tired you were"</h3><small class="muted end">"1 is fresh, and 5 is spent"</small>
      </div>
      <div class="chart" tabindex="0" role="group" aria-label="Tiredness by day">
        for entry in @counted.sorted_by(it => it.date) { <DayBar entry={entry}/> }
      </div>
    </div>
  }
}

view Side(pattern: Pattern, noted: [Note]) {
  <article class="card stack edged pattern-{pattern.name}">
    <p class="tagged">
      <PatternTag pattern={pattern}/>
      <span class="muted note-count">{noted.size.with_noun("note", "notes")}</span>
    </p>
    tenths = comparison.average(noted) else return
    <p>
      <b class="average">"{tenths / 10}.{tenths % 10}"</b>
      <span class="muted">" average tiredness, out of 5"</span>
    </p>
    for strain in Strain.all {
      count = noted.count(note => note.strains.has(strain))
      <p class="strain" class.muted={count == 0}>
        <span>{strain.label}</span>
        <Bar part={count} whole={noted.size}/>
        <span class="number">"{count} of {noted.size}"</span>
      </p>
    }
  </article>
}

view DayBar(entry: Entry) {
  pattern = entry.pattern else return
  level = entry.note?.tiredness else return

  <div
    class="day pattern-{pattern.name}"
    role="img"
    aria-label="{day_name(entry.date)}, {pattern.name} pattern: {level.label}"
  >
    <span class="bar" style.height="{level.score * 24}px">"{level.score}"</span>
    <small>{short_date(entry.date)}</small>
  </div>
}
