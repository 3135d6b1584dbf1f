// One team's day, and who worked it. A supervisor ticks the names, and the crew can check them.
import icons { Icon }
import time { Date }
import ../../share/team { TeamId }
import ../../src/attendance { Roll }
import ../../src/days { TrialDay }
import ../../src/namesakes
import ../../src/reports { MissingDay }
import ../../src/trials { Summary }
import ./calendars { Calendar, days_in, may_record }
import ./cover_dialog { CoverDialog }
import ./dates { day_name }
import ./links { calendar_link, roll_link }
import ./parts { PatternTag }
import ./report_views { ReportDay }
import ./roll_call { RollCall, Workers }
import ./trial_layout { TrialLayout }
import ./whole_roll { whole_roll }

view RollScreen(
  id: Text,
  date: Date,
  team: TeamId? = none,
) at "/trials/{id}/days/{date}" in TrialLayout {
  live trial = await Server.trials.one(id)
  live roll = await Server.attendance.roll(id, date, team)
  live all_days = await Server.days.list(id)
  live reported = await Server.reports.list(id)
  live addresses = await Server.namesakes.addresses(id)
  live is_own_day = team is none and @trial.part is :handler
  live calendar: Calendar = if @is_own_day { :own_days } else { :team(@roll.team.id) }

  <div class="row">
    <div class="stack heading">
      <h2 class="headline">{day_name(date)}</h2>
      <p class="tagged">
        <PatternTag pattern={@roll.pattern}/>{@trial.terms.roster(@roll.pattern).name}
      </p>
    </div>
    <OtherDays id={id} date={date} calendar={@calendar} all_days={@all_days}/>
  </div>
  if @trial.teams.size > 1 { <OtherTeams id={id} roll={@roll}/> }
  <Attendance trial={@trial} roll={@roll} reported={@reported} addresses={@addresses}/>
}

view OtherDays(id: Str, date: Date, calendar: Calendar, all_days: [TrialDay]) {
  live planned = days_in(all_days, calendar)

  <div class="row end">
    <a class="button" href={calendar_link(id, calendar)}>"All days"</a>
    if @planned.last_where(day => day.date < date) is some(day) {
      <a class="button icon" href={roll_link(id, day.date, calendar)} aria-label="Previous day">
        <Icon name={icons.chevron_left}/>
      </a>
    }
    if @planned.first_where(day => day.date > date) is some(day) {
      <a class="button icon" href={roll_link(id, day.date, calendar)} aria-label="Next day">
        <Icon name={icons.chevron_right}/>
      </a>
    }
  </div>
}

view OtherTeams(id: Str, roll: Roll) {
  <nav class="row teams" aria-label="This day's rolls">
    for team in roll.teams {
      <a
        class="button names-team"
        href={roll_link(id, roll.date, :team(team.id))}
        aria-current={if team.id == roll.team.id { "page" }}
      >
        {team.name}
      </a>
    }
  </nav>
}

// This stays when another team's roll comes, so it has to drop what was open for the last.
view Attendance(trial: Summary, roll: Roll, reported: [MissingDay], addresses: Map<Text, Text>) {
  live whole = whole_roll(trial.id, roll.team.id)
  live am_missing = roll.lines.any(line => line.is_me and not line.has_worked)
  live worker_count = roll.lines.count(line => line.has_worked)
  var is_adding_cover = false

  task drop_cover_dialog {
    restart on roll.team.id

    @is_adding_cover = false
  }

  if roll.date > trial.today {
    <p class="empty">"This day hasn't begun yet."</p>
  } else if trial.stage is :planning {
    <p class="empty">"Attendance can be recorded once the trial has started."</p>
  } else if roll.lines.is_empty() {
    <div class="empty">
      <p>"Nobody is in {roll.team.name} on this day."</p>
      <CoverButton trial={trial} date={roll.date} on.click={@is_adding_cover = true}/>
    </div>
  } else {
    if @am_missing and trial.stage is :running {
      <ReportDay trial={trial} date={roll.date} reported={reported}/>
    }
    <section class="stack">
      <div class="row">
        <h3 role="status">"{@worker_count} of {roll.lines.size} worked"</h3>
        <CoverButton trial={trial} date={roll.date} class="end" on.click={@is_adding_cover = true}/>
      </div>
      if may_record(trial, roll.date) {
        <RollCall
          key={roll.team.id}
          id={trial.id}
          roll={roll}
          addresses={addresses}
          on.tick_everyone={await @whole.tick_everyone(roll)}
          on.clear={await @whole.clear(roll)}
        />
      } else {
        <Workers roll={roll} addresses={addresses}/>
      }
    </section>
  }
  if @is_adding_cover {
    <CoverDialog
      id={trial.id}
      roll={roll}
      addresses={addresses}
      on.close={@is_adding_cover = false}
    />
  }
}

view CoverButton(trial: Summary, date: Date, ...button) {
  if may_record(trial, date) and trial.teams.size > 1 { <button ...>"Add cover"</button> }
}
