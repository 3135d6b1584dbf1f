// The dialog in which a supervisor gives a stretch of days its pattern.
import time { Date }
import widgets/dialog
import ../../share/pattern { Pattern }
import ../../share/team { TeamId }
import ../../src/days
import ../../src/trials { Summary }
import ./layout { Field }
import ./team_field { TeamField }

pub view PlanDialog(trial: Summary, suggested: TeamId?, next_free: Date, on.close) {
  // A field follows its default until it's typed in, and someone else's plan moves `next_free`.
  var first = next_free

  <dialog.Dialog aria-label="Plan a stretch of days" on.close={on.close()}>
    // allow(unchecked-edit): The dates only suggest the next free week.
    <form
      on.submit={
        await Server.days.plan(trial.id, form)
        on.close()
      }
    >
      <h2>"Plan a stretch of days"</h2>
      <TeamField teams={trial.teams} suggested={suggested} blank_means="All teams"/>
      <Field label="First day" name="first" type="date" value={@first} required/>
      <Field
        label="Last day"
        name="last"
        type="date"
        value={@first.plus_days(6) else @first}
        required
      />
      <label>
        "Pattern"
        <select name="pattern">
          for pattern in Pattern.all {
            <option value={pattern.name}>
              "{pattern.label}: {trial.terms.roster(pattern).name}"
            </option>
          }
          <option value="">"Neither: take these days out"</option>
        </select>
      </label>
      <footer>
        <button type="button" on.click={on.close()}>"Cancel"</button>
        <button class="primary">"Save"</button>
      </footer>
    </form>
  </dialog.Dialog>
}
