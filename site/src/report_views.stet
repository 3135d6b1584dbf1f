// Reporting a day that the record has missed, and answering such reports.
import time { Date }
import ../../src/attendance
import ../../src/namesakes
import ../../src/reports { MissingDay }
import ../../src/trials { Summary }
import ./dates { day_name }
import ./naming { with_address }

// For a handler who isn't recorded on `date`. `reported` are their own reports.
pub view ReportDay(trial: Summary, date: Date, reported: [MissingDay]) {
  <div class="card row">
    match reported.first_where(missing => missing.date == date)?.is_declined {
      some(true) => <p>
        "A supervisor declined your report. If that's wrong, speak to them before the ballot opens."
      </p>
      some(false) => <p>
        "You've reported this day. The ballot can't open until a supervisor answers."
      </p>
      none => {
        <p>"You aren't recorded as working this day."</p>
        <button class="end" on.click={await Server.reports.send(trial.id, date)}>
          "I worked this day"
        </button>
      }
    }
  </div>
}

pub view ReportInbox(id: Str, reported: [MissingDay]) {
  live waiting = reported.filter(missing => not missing.is_declined)
  live addresses = Server.namesakes.addresses(id)

  if not @waiting.is_empty() and @addresses is some(addresses) {
    <div class="card stack">
      <h2>"{@waiting.size.with_noun("report", "reports")} to answer before the ballot"</h2>
      <ul class="list">
        for missing in @waiting key (missing.date, missing.handler_id) {
          <ReportRow id={id} missing={missing} address={addresses.get(missing.handler_id)}/>
        }
      </ul>
    </div>
  }
}

view ReportRow(id: Str, missing: MissingDay, address: Text?) {
  live name = with_address(missing.name, address)
  live subject = "{day_name(missing.date)} for {@name}"

  <li>
    <span class="report">
      <b>{@name}</b>
      " says they worked {day_name(missing.date)} in {missing.team.name}, on the {missing.pattern.name} pattern."
    </span>
    <button
      aria-label="Add {@subject}"
      on.click={
        await Server.attendance.record(
          id,
          missing.date,
          missing.pattern,
          [missing.handler_id],
          true,
          missing.team.id,
        )
      }
    >
      "Add the day"
    </button>
    <button
      class="ghost"
      aria-label="Decline {@subject}"
      on.click={await Server.reports.decline(id, missing.date, missing.handler_id)}
    >
      "Decline"
    </button>
  </li>
}
