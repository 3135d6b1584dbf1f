// One team's day, and who worked it. A supervisor ticks the names, and the crew can check them.
import icons { Icon }
import text_search
import time { Date }
import widgets/dialog
import widgets/toasts
import ../../share/team { TeamId }
import ../../src/attendance { Roll, RollLine }
import ../../src/days
import ../../src/namesakes
import ../../src/reports
import ../../src/trials
import ./calendars { Calendar, days_in, may_record }
import ./cover_dialog { CoverDialog }
import ./dates { day_name }
import ./links { calendar_link, roll_link }
import ./parts { PatternTag, PersonName, with_address }
import ./report_views { ReportDay }
import ./trial_layout { TrialLayout }

view RollScreen(
  id: Text,
  date: Date,
  team: TeamId? = none,
) at "/trials/{id}/days/{date}" in TrialLayout {
  live trial = await Server.trials.one(id)
  live roll = await Server.attendance.roll(id, date, team)
  live all_days = await Server.days.list(id)
  live reported = await Server.reports.list(id)
  live addresses = await Server.namesakes.addresses(id)
  live calendar: Calendar = if team is none and @trial.part is :handler {
    :own_days
  } else {
    :team(@roll.team.id)
  }

  live planned = days_in(@all_days, @calendar)
  live am_missing = @roll.lines.any(line => line.is_me and not line.has_worked)
  live workers = by_name(@roll).filter(line => line.has_worked)
  live may_cover = may_record(@trial, date) and @trial.teams.size > 1
  var is_adding_cover = false

  // This screen stays when another team's roll comes, so it has to drop what was open for the last.
  task drop_cover_dialog {
    restart on @roll.team.id

    @is_adding_cover = false
  }

  // Asks about one team's roll. It's declined as soon as the screen shows another's.
  fn confirm_for(
    asked: TeamId,
    title: Str,
    accept: Str,
    detail: Str = "",
    is_destructive: Bool = false,
  ) -> Bool {
    await race(
      () => {
        await until @roll.team.id != asked
        toasts.show("This page changed before you could answer “{title}”", kind: :warning)
        false
      },
      () => await dialog.confirm(
        title,
        detail: detail,
        accept: accept,
        is_destructive: is_destructive,
      ),
    )
  }

  // This reads the roll afresh, since the one that's drawn may lack the latest ticks.
  fn tick_everyone(shown: Roll) {
    latest = await Server.attendance.roll(id, date, shown.team.id)
    absent = latest.lines.filter(line => not line.has_worked).map(line => line.id)
    if 0 < absent.size < latest.lines.size {
      is_sure = await confirm_for(
        shown.team.id,
        "Add {absent.size.with_noun("handler", "handlers")} to this day's roll?",
        accept: "Add them",
        detail: "It has already been taken. Everyone in {shown.team.name} will be recorded as working.",
      )
      if not is_sure { return }
    }

    await Server.attendance.record(id, date, shown.pattern, absent, true, shown.team.id)
  }

  fn ask_to_clear(asked: TeamId) {
    if await confirm_for(asked, "Clear this day's roll?", "Clear it", is_destructive: true) {
      await Server.attendance.clear(id, date, asked)
    }
  }

  <div class="row">
    <div class="stack heading">
      <h2 class="headline">{day_name(date)}</h2>
      <p class="tagged">
        <PatternTag pattern={@roll.pattern}/>{@trial.terms.roster(@roll.pattern).name}
      </p>
    </div>
    <div class="row end">
      <a class="button" href={calendar_link(id, @calendar)}>"All days"</a>
      if @planned.last_where(day => day.date < date) is some(day) {
        <a class="button icon" href={roll_link(id, day.date, @calendar)} aria-label="Previous day">
          <Icon name={icons.chevron_left}/>
        </a>
      }
      if @planned.first_where(day => day.date > date) is some(day) {
        <a class="button icon" href={roll_link(id, day.date, @calendar)} aria-label="Next day">
          <Icon name={icons.chevron_right}/>
        </a>
      }
    </div>
  </div>
  if @trial.teams.size > 1 {
    <nav class="row teams" aria-label="This day's rolls">
      for other in @roll.teams {
        <a
          class="button names-team"
          href={roll_link(id, date, :team(other.id))}
          aria-current={if other.id == @roll.team.id { "page" }}
        >
          {other.name}
        </a>
      }
    </nav>
  }
  if date > @trial.today {
    <p class="empty">"This day hasn't begun yet."</p>
  } else if @trial.stage is :planning {
    <p class="empty">"Attendance can be recorded once the trial has started."</p>
  } else if @roll.lines.is_empty() {
    <div class="empty">
      <p>"Nobody is in {@roll.team.name} on this day."</p>
      if @may_cover {
        <button on.click={@is_adding_cover = true}>"Add cover"</button>
      }
    </div>
  } else {
    if @am_missing and @trial.stage is :running {
      <ReportDay trial={@trial} date={date} reported={@reported}/>
    }
    <section class="stack">
      <div class="row">
        <h3 role="status">"{@workers.size} of {@roll.lines.size} worked"</h3>
        if @may_cover {
          <button class="end" on.click={@is_adding_cover = true}>"Add cover"</button>
        }
      </div>
      if may_record(@trial, date) {
        <RollCall
          key={@roll.team.id}
          id={id}
          roll={@roll}
          addresses={@addresses}
          on.tick_everyone={await tick_everyone(@roll)}
          on.clear={await ask_to_clear(@roll.team.id)}
        />
      } else {
        <Workers lines={@workers} addresses={@addresses}/>
      }
    </section>
  }
  if @is_adding_cover {
    <CoverDialog id={id} roll={@roll} addresses={@addresses} on.close={@is_adding_cover = false}/>
  }
}

// The id keeps namesakes from changing places when the crew's order does.
fn by_name(roll: Roll) -> List<RollLine> {
  roll.lines.sorted_by(line => (text_search.fold(line.name), line.id))
}

view Workers(lines: [RollLine], addresses: Map<Text, Text>) {
  <div class="roll">
    for line in lines {
      <p>
        <PersonName name={line.name} address={addresses.get(line.id)}>
          <span class="marks">
            if line.is_me { <span class="badge">"You"</span> }
            if line.is_covering { <span class="badge">"Covering"</span> }
          </span>
        </PersonName>
      </p>
    }
  </div>
}

view RollCall(id: Str, roll: Roll, addresses: Map<Text, Text>, on.tick_everyone, on.clear) {
  <div class="roll pattern-{roll.pattern.name}">
    for line in by_name(roll) {
      <Tick id={id} roll={roll} line={line} address={addresses.get(line.id)}/>
    }
  </div>
  <div class="row">
    <button on.click={await on.tick_everyone()}>"Tick everyone"</button>
    <button class="ghost" on.click={await on.clear()}>"Clear"</button>
    <span class="muted end">"Each tick is saved as you make it."</span>
  </div>
}

// A tick shows at once, and goes back if it can't be saved.
view Tick(id: Str, roll: Roll, line: RollLine, address: Text?) {
  live saving = Server.attendance.record.pending.last_where(call => {
    call.args.id == id and call.args.date == roll.date and call.args.handler_ids.has(line.id)
  })

  <label>
    <input
      type="checkbox"
      aria-label="{with_address(line.name, address)} worked"
      checked={@saving?.args.has_worked else line.has_worked}
      on.change={Server.attendance.record(
        id,
        roll.date,
        roll.pattern,
        [line.id],
        checked,
        roll.team.id,
      )}
    />
    <PersonName name={line.name} address={address}>
      if line.is_covering { <span class="badge">"Covering"</span> }
    </PersonName>
  </label>
}
