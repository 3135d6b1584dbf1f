// Which team a handler is in on each date.
import time { Date }
import ../share/team { TeamId }

pub data Move { from: Date, team: TeamId }

// They're in `first` until their first move, so every date has exactly one team.
pub data Placement { first: TeamId, moves: List<Move> = [] }

pub fn Placement.team_on(self, date: Date) -> TeamId {
  claim @is_ever_in(result)

  @moves.last_where(move => move.from <= date)?.team else @first
}

pub fn Placement.is_ever_in(self, team: TeamId) -> Bool {
  @first == team or @moves.any(move => move.team == team)
}

// Replaces any moves from that date on. With no date, it's from the start.
pub fn Placement.moved(self, team: TeamId, from: Date?) -> Placement {
  claim result.is_move_of(self, team, from)

  first_day = from else return Placement { first: team }
  var kept = Placement { first: @first, moves: @moves.filter(move => move.from < first_day) }
  if kept.team_on(first_day) != team { kept.moves.push(Move { from: first_day, team }) }
  kept
}

// They're in that team from then on, and where they were before that. No other team comes into it.
pub spec fn Placement.is_move_of(self, earlier: Placement, team: TeamId, from: Date?) -> Bool {
  every date: Date {
    @team_on(date) == if is_from(date, from) { team } else { earlier.team_on(date) }
  }
    and every other: TeamId {
      if @is_ever_in(other) { other == team or earlier.is_ever_in(other) }
    }
}

pub spec fn is_from(date: Date, from: Date?) -> Bool {
  if from is some(first_day) { first_day <= date }
}
