// A form's field `team`. With one team, it holds that and nobody is asked.
import ../../share/team { Team }

pub view TeamField(label: Str, teams: [Team]) {
  if teams is [only] {
    <input type="hidden" name="team" value={only.id}/>
  } else {
    <div>
      <label>
        {label}
        <select name="team" required>
          <option value="">"Choose a team"</option>
          for team in teams { <option value={team.id}>{team.name}</option> }
        </select>
      </label>
    </div>
  }
}
