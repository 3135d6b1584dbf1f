// A form's field `team`. With one team, it holds that and nobody is asked. It can be left
// blank only if `blank_means` says what that does.
import ../../share/team { Team, TeamId }

pub view TeamField(teams: [Team], suggested: TeamId? = none, blank_means: Str? = none) {
  if teams is [only] {
    <input type="hidden" name="team" value={only.id}/>
  } else {
    <div>
      <label>
        "Team"
        <select name="team" value={suggested} required={blank_means is none}>
          <option value="">{blank_means else "Choose a team"}</option>
          for team in teams { <option value={team.id}>{team.name}</option> }
        </select>
      </label>
    </div>
  }
}
