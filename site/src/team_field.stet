// A form's field `team`. With one team, it holds that and nobody is asked. It can be left
// blank only if `blank_means` says what that does.
import ../../share/team { Team, TeamId }

pub view TeamField(teams: [Team], suggested: TeamId? = none, blank_means: Str? = none) {
  var chosen: TeamId? = if teams is [only] { only.id } else { suggested }

  // A removed team stays on offer, so that the server refuses it and no other takes its place.
  var offered = Map.of(teams, team => (team.id, team.name))

  task offer_new_teams {
    restart on teams

    for team in teams { @offered[team.id] = team.name }
  }

  if @offered.size == 1 {
    <input type="hidden" name="team" value={@chosen}/>
  } else {
    <div>
      <label>
        "Team"
        <select name="team" value={edit @chosen} required={blank_means is none}>
          <option value="">{blank_means else "Choose a team"}</option>
          for id, name in @offered {
            <option value={id}>
              if teams.any(team => team.id == id) { {name} } else { "{name} (removed)" }
            </option>
          }
        </select>
      </label>
    </div>
  }
}
