// The voters who couldn't sign in when the ballot opened. Draw this beside any ballot or result.
import ../../src/namesakes
import ../../src/trials { Summary }
import ./naming { name_list, with_address }

pub view DisabledVoters(trial: Summary) {
  if not trial.disabled_voters.is_empty() { <Notice trial={trial}/> }
}

view Notice(trial: Summary) {
  live addresses = Server.namesakes.addresses(trial.id)
  live names = trial.disabled_voters.map(it => with_address(it.name, @addresses?.get(it.id)))

  <p class="alert warning disabled-voters">
    "Disabled when the ballot opened: {name_list(@names)}"
  </p>
}
