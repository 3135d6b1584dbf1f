// The server's routes.
import server/backend
import server/http
import server/jobs
import ./account
import ./account_mail
import ./attendance
import ./ballot
import ./closing
import ./crew
import ./days
import ./namesakes
import ./notes
import ./people
import ./reports
import ./reset
import ./state { database }
import ./teams
import ./trials

// To keep one user from filling the server, add `calls_per_tenant` (`stet doc OVERLOAD`).
pub fn config() -> http.Config {
  http.Config {
    logged_params: ["id"],  // The log shows each mutation's id, so it mustn't be a secret.
  }
}

// A file's add_routes serves its queries and mutations.
pub fn add(edit router: backend.Router) {
  account.add_routes(edit router)
  attendance.add_routes(edit router)
  ballot.add_routes(edit router)
  closing.add_routes(edit router)
  crew.add_routes(edit router)
  days.add_routes(edit router)
  namesakes.add_routes(edit router)
  notes.add_routes(edit router)
  people.add_routes(edit router)
  reports.add_routes(edit router)
  reset.add_routes(edit router)
  teams.add_routes(edit router)
  trials.add_routes(edit router)
  backend.add_sign_out(edit router, database)
  router.background(() => account_mail.send_codes(database))
  router.background(() => account_mail.send_links(database))
  router.background(() => {
    jobs.when_due(database, db => db.trials.times(it => it.closing), closing.close_at_deadline)
  })
}

// Says who sent each request.
pub fn identify(request: backend.Credentials) -> backend.Identity {
  backend.identify(request, database.members())
}
