// The trial's calendars, one at a time.
import icons { Icon }
import locale
import time { Date }
import ../../share/pattern { Pattern }
import ../../share/team { TeamId }
import ../../src/days { TrialDay }
import ../../src/trials { Summary }
import ./calendars { calendar_of }
import ./dates { short_date }
import ./parts { PatternTag }
import ./plan_dialog { PlanDialog }
import ./trial_layout { TrialLayout }

view DaysScreen(id: Text, edit team: TeamId? = none) at "/trials/{id}/days" in TrialLayout {
  live trial = await Server.trials.one(id)
  live all_days = await Server.days.list(id)
  live shown = shown_team(@trial, @team)
  live planned = calendar_of(@all_days, @shown)
  var is_planning = false

  if @trial.teams.size > 1 {
    <label class="chooser">
      "Calendar"
      <select value={@shown} on.change={@team = value}>
        if @trial.part is :handler { <option value="">"My days"</option> }
        for choice in @trial.teams { <option value={choice.id}>{choice.name}</option> }
      </select>
    </label>
  }
  <div class="row legend">
    for pattern in Pattern.all {
      count = @planned.count(day => day.pattern == pattern)
      <p class="tagged">
        <PatternTag pattern={pattern}/>
        <b>{@trial.terms.roster(pattern).name}</b>
        <span class="muted day-count">{count.with_noun("day", "days")}</span>
        if count < @trial.terms.days_needed {
          <span class="badge warning">"Too few to qualify"</span>
        }
      </p>
    }
    if @trial.may_edit {
      <button class="primary end" on.click={@is_planning = true}>"Plan days"</button>
    }
  </div>
  if @planned.is_empty() {
    <p class="empty">"No days have been planned yet."</p>
  } else {
    <Calendar trial={@trial} team={@shown} planned={@planned}/>
    if @trial.part is :handler and @trial.stage is :running {
      <p class="muted">"Is a day that you worked missing its tick? Open it to report that."</p>
    }
  }
  if @is_planning {
    next_free = @planned.last()?.date.plus_days(1) else @trial.today
    <PlanDialog trial={@trial} team={@shown} next_free={next_free} on.close={@is_planning = false}/>
  }
}

// A handler's calendar opens on their own days, which is none, and a supervisor's on the first
// team.
fn shown_team(trial: Summary, chosen: TeamId?) -> TeamId? {
  if trial.teams.any(team => team.id == chosen) { return chosen }
  if trial.part is :handler { none } else { trial.teams.first()?.id }
}

// Weeks that have no trial days are left out.
view Calendar(trial: Summary, team: TeamId?, planned: [TrialDay]) {
  live mondays = Set.of(planned.map(day => day.date.monday())).keys()
  live dates = @mondays.flat_map(monday => monday.through(monday.plus_days(6) else monday))

  <div class="calendar">
    for date in @dates[..min(7, @dates.size)] key date {
      <span class="weekday">{locale.date(date, :short_weekday)}</span>
    }
    for date in @dates key date {
      if planned.first_where(it => it.date == date) is some(day) {
        <DayTile trial={trial} team={team} day={day}/>
      } else {
        <span class="tile">{short_date(date)}</span>
      }
    }
  </div>
}

view DayTile(trial: Summary, team: TeamId?, day: TrialDay) {
  <DayLink
    id={trial.id}
    date={day.date}
    team={team}
    class="tile pattern-{day.pattern.name}"
    aria-current={if day.date == trial.today { "date" }}
  >
    <b>{short_date(day.date)}</b>
    <PatternTag pattern={day.pattern}/>
    if team is none and trial.teams.size > 1 { <small class="team">{day.team.name}</small> }
    if day.i_worked {
      <span class="mark mine">
        <Icon name={icons.circle_check}/><span class="word">"You worked"</span>
      </span>
    } else if trial.part is :supervisor and day.worker_count > 0 {
      <span class="mark">
        <Icon name={icons.users}/>
        <span>"{day.worker_count}"<span class="word">" worked"</span></span>
      </span>
    } else if day.has_members and may_record(trial, day.date) {
      <span class="mark due"><Icon name={icons.pencil}/><span class="word">"To record"</span></span>
    }
  </DayLink>
}

// A link to a team's roll or, with no team, to the reader's own.
pub view DayLink(id: Str, date: Date, team: TeamId?, children: view(), ...a) {
  <a
    href={
      if team is some(chosen) {
        "/trials/{id}/days/{date}?team={chosen}"
      } else {
        "/trials/{id}/days/{date}"
      }
    }
    ...
  >
    children()
  </a>
}

pub fn may_record(trial: Summary, date: Date) -> Bool {
  trial.may_edit and trial.stage is :running and date <= trial.today
}
