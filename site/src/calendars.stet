// Ways to read the list of every team's days.
import time { Date }
import ../../share/team { TeamId }
import ../../src/days { TrialDay }
import ../../src/trials { Summary }

// A handler's own days are, on each date, those of the team that they're in or cover for then.
pub type Calendar = own_days | team(TeamId)

pub fn Calendar.team_id(self) -> TeamId? {
  if self is :team(team) { team } else { none }
}

pub fn days_in(planned: [TrialDay], calendar: Calendar) -> List<TrialDay> {
  match calendar {
    :own_days => planned.filter(day => day.is_mine)
    :team(team) => planned.filter(day => day.team.id == team)
  }
}

// In order, and each once however many teams work it.
pub fn dates_of(planned: [TrialDay]) -> List<Date> { Set.of(planned.map(day => day.date)).keys() }

// The rolls that are due and have no ticks. A team that has nobody in it has no roll to take.
pub fn untaken_rolls(planned: [TrialDay], today: Date) -> List<TrialDay> {
  planned.filter(day => day.date <= today and day.has_members and day.worker_count == 0)
}

pub fn may_record(trial: Summary, date: Date) -> Bool {
  trial.may_edit and trial.stage is :running and date <= trial.today
}
