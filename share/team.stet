// The teams that a crew is split into, each with a calendar of its own.
import ./terms { Name }

// A trial numbers its teams as they're added, and never uses a number twice.
pub type TeamId = Int

// The team that every trial begins with.
pub const main_team: TeamId = 0

pub const most_teams = 20

pub data Team { key id: TeamId, name: Name }
