// Which team a handler is in on each date.
import time { Date }
import ../share/team { TeamId }

pub data Move { from: Date, team: TeamId }

// They're in `first` until their first move, so every date has exactly one team.
pub data Placement { first: TeamId, moves: List<Move> = [] }

pub fn Placement.team_on(self, date: Date) -> TeamId {
  claim @teams().has(result)

  @moves.last_where(move => move.from <= date)?.team else @first
}

// The teams that they're in on any date.
pub fn Placement.teams(self) -> List<TeamId> { [@first] + @moves.map(move => move.team) }

// Replaces any moves from that date on. With no date, it's from the start.
pub fn Placement.moved(self, team: TeamId, from: Date?) -> Placement {
  claim every date: Date {
    result.team_on(date) == if from is some(first_day) and date < first_day { @team_on(date) } else { team }
  }

  first_day = from else return Placement { first: team }
  var kept = Placement { first: @first, moves: @moves.filter(move => move.from < first_day) }
  if kept.team_on(first_day) != team { kept.moves.push(Move { from: first_day, team }) }
  kept
}
