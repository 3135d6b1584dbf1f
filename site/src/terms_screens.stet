// Writing down a trial's terms, and changing them before it starts.
import editing { Draft }
import locale
import router
import ../../share/pattern { Pattern }
import ../../share/terms { Roster, Terms }
import ../../src/trials
import ./layout { Field, Shell }
import ./parts { PatternTag }

view NewTrialScreen() at "/new-trial" in Shell {
  live zones = await Server.trials.zones()
  var draft =
    Draft<Terms>.blank().preset((edit terms) => terms.zone.set(locale.zone_name() else "UTC"))

  <title>"Set up a trial"</title>
  <main class="flow narrow">
    <h1>"Set up a trial"</h1>
    <form
      edits={edit @draft}
      key="new"
      on.submit={
        id = await Server.trials.create(form)
        router.push("/trials/{id}")
      }
    >
      <TermsFields terms={edit @draft} zones={@zones}/>
      <footer>
        <button type="button" on.click={router.push("/")}>"Cancel"</button>
        <button class="primary">"Create the trial"</button>
      </footer>
    </form>
  </main>
}

view AmendScreen(id: Text) at "/trials/{id}/terms" in Shell {
  live zones = await Server.trials.zones()
  live trial = await Server.trials.one(id)
  var draft = Draft.of(@trial.terms)

  <title>"Change the terms"</title>
  <main class="flow narrow">
    <h1>"Change the terms"</h1>
    <form
      edits={edit @draft}
      key={id}
      on.submit={
        await Server.trials.amend(id, form)
        router.push("/trials/{id}")
      }
    >
      <TermsFields terms={edit @draft} zones={@zones}/>
      <footer>
        <button type="button" on.click={router.push("/trials/{id}")}>"Cancel"</button>
        <button class="primary">"Save"</button>
      </footer>
    </form>
  </main>
}

view TermsFields(edit terms: Draft<Terms>, zones: [Text]) {
  <Field label="Crew or area" placeholder="Terminal 2 ramp" value={edit @terms.title} required/>
  <RosterFields pattern={:old} roster={edit @terms.old_roster}/>
  <RosterFields pattern={:new} roster={edit @terms.new_roster}/>
  <div class="columns">
    <Field
      label="Days needed under each pattern"
      type="number"
      value={edit @terms.days_needed}
      required
    />
    <label>
      "The airport's time zone"
      <select value={edit @terms.zone}>
        for zone in zones { <option value={zone}>{zone}</option> }
      </select>
    </label>
  </div>
  <p class="muted">"Agree these with the crew. They can't be changed once the trial starts."</p>
}

view RosterFields(pattern: Pattern, edit roster: Draft<Roster>) {
  <div class="card stack edged pattern-{pattern.name}">
    <p><PatternTag pattern={pattern}/></p>
    <Field label="Name of the {pattern.name} pattern" value={edit @roster.name} required/>
    <div>
      <label>
        "Hours of the {pattern.name} pattern"
        <textarea rows="2" value={edit @roster.hours}></textarea>
      </label>
    </div>
  </div>
}
