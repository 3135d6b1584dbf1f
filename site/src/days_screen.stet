// The trial's calendars, one at a time.
import icons { Icon }
import locale
import ../../share/pattern { Pattern }
import ../../share/team { TeamId }
import ../../src/days { TrialDay }
import ../../src/trials { Summary }
import ./calendars { Calendar, days_in, may_record }
import ./dates { short_date }
import ./links { roll_link }
import ./parts { PatternTag }
import ./plan_dialog { PlanDialog }
import ./trial_layout { TrialLayout }

view DaysScreen(id: Text, edit team: TeamId? = none) at "/trials/{id}/days" in TrialLayout {
  live trial = await Server.trials.one(id)
  live all_days = await Server.days.list(id)
  live calendar = calendar_to_show(@trial, @team)
  live planned = days_in(@all_days, @calendar)
  var is_planning = false

  if @trial.teams.size > 1 {
    <label class="chooser">
      "Calendar"
      <select value={@calendar.team_id()} on.change={@team = value}>
        if @trial.part is :handler { <option value="">"My days"</option> }
        for choice in @trial.teams { <option value={choice.id}>{choice.name}</option> }
      </select>
    </label>
  }
  <div class="row legend">
    for pattern in Pattern.all {
      count = @planned.count(day => day.pattern == pattern)
      <p class="tagged">
        <PatternTag pattern={pattern}/>
        <b>{@trial.terms.roster(pattern).name}</b>
        <span class="muted day-count">{count.with_noun("day", "days")}</span>
        if count < @trial.terms.days_needed {
          <span class="badge warning">"Too few to qualify"</span>
        }
      </p>
    }
    if @trial.may_edit {
      <button class="primary end" on.click={@is_planning = true}>"Plan days"</button>
    }
  </div>
  if @planned.is_empty() {
    <p class="empty">"No days have been planned yet."</p>
  } else {
    <Weeks trial={@trial} calendar={@calendar} planned={@planned}/>
    if @trial.part is :handler and @trial.stage is :running {
      <p class="muted">"Is a day that you worked missing its tick? Open it to report that."</p>
    }
  }
  if @is_planning {
    next_free = @planned.last()?.date.plus_days(1) else @trial.today
    <PlanDialog
      trial={@trial}
      suggested={@calendar.team_id()}
      next_free={next_free}
      on.close={@is_planning = false}
    />
  }
}

// Unless one of the trial's teams is chosen, a handler gets their own days, and a supervisor the
// first team's.
fn calendar_to_show(trial: Summary, chosen: TeamId?) -> Calendar {
  if trial.teams.first_where(it => it.id == chosen) is some(team) { return :team(team.id) }
  if trial.part is :handler { :own_days } else { :team(trial.teams[0].id) }
}

// Weeks that have no trial days are left out.
view Weeks(trial: Summary, calendar: Calendar, planned: [TrialDay]) {
  live mondays = Set.of(planned.map(day => day.date.monday())).keys()
  live dates = @mondays.flat_map(monday => monday.through(monday.plus_days(6) else monday))

  <div class="calendar">
    for date in @dates[..min(7, @dates.size)] key date {
      <span class="weekday">{locale.date(date, :short_weekday)}</span>
    }
    for date in @dates key date {
      if planned.first_where(it => it.date == date) is some(day) {
        <DayTile trial={trial} calendar={calendar} day={day}/>
      } else {
        <span class="tile">{short_date(date)}</span>
      }
    }
  </div>
}

view DayTile(trial: Summary, calendar: Calendar, day: TrialDay) {
  <a
    href={roll_link(trial.id, day.date, calendar)}
    class="tile pattern-{day.pattern.name}"
    aria-current={if day.date == trial.today { "date" }}
  >
    <b>{short_date(day.date)}</b>
    <PatternTag pattern={day.pattern}/>
    if calendar is :own_days and trial.teams.size > 1 {
      <small class="team">{day.team.name}</small>
    }
    if day.i_worked {
      <span class="mark mine">
        <Icon name={icons.circle_check}/><span class="word">"You worked"</span>
      </span>
    } else if trial.part is :supervisor and day.worker_count > 0 {
      <span class="mark">
        <Icon name={icons.users}/>
        <span>"{day.worker_count}"<span class="word">" worked"</span></span>
      </span>
    } else if day.has_members and may_record(trial, day.date) {
      <span class="mark due"><Icon name={icons.pencil}/><span class="word">"To record"</span></span>
    }
  </a>
}
