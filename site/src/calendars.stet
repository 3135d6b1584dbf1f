// Ways to read the list of every team's days.
import time { Date }
import ../../share/team { TeamId }
import ../../src/days { TrialDay }

// One team's days or, with no team, the reader's own.
pub fn calendar_of(planned: [TrialDay], team: TeamId?) -> List<TrialDay> {
  planned.filter(day => if team is none { day.is_mine } else { day.team.id == team })
}

// In order, and each once however many teams work it.
pub fn dates_of(planned: [TrialDay]) -> List<Date> { Set.of(planned.map(day => day.date)).keys() }

// The rolls that are due and have no ticks. A team that has nobody in it has no roll to take.
pub fn untaken_rolls(planned: [TrialDay], today: Date) -> List<TrialDay> {
  planned.filter(day => day.date <= today and day.has_members and day.worker_count == 0)
}
