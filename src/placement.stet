// Which team a handler is in on each date.
import time { Date }
import ../share/team { TeamId }

pub data Move { from: Date, team: TeamId }

// They're in `first` until their first move, so every date has exactly one team.
pub data Placement { first: TeamId, moves: List<Move> = [] }

pub fn Placement.team_on(self, date: Date) -> TeamId {
  claim @teams().has(result)

  @moves.last_where(move => move.from <= date)?.team else @first
}

// The teams that they're in on any date.
pub fn Placement.teams(self) -> List<TeamId> { [@first] + @moves.map(move => move.team) }
