// The server's routes.
import server/backend
import server/http
import server/jobs
import ../share/village_time
import ./account
import ./account_mail
import ./call_out_emails
import ./call_outs
import ./duty
import ./help
import ./help_emails
import ./homes
import ./outbox
import ./people
import ./reminders
import ./reports
import ./reset
import ./ring_round
import ./river
import ./state { database }
import ./viewings
import ./wardens
import ./watch

pub fn config() -> http.Config {
  http.Config {
    logged_params: ["id"],  // The log shows each mutation's id, so it mustn't be a secret.
  }
}

// A file's add_routes serves its queries and mutations.
pub fn add(edit router: backend.Router) {
  account.add_routes(edit router)
  call_outs.add_routes(edit router)
  duty.add_routes(edit router)
  homes.add_routes(edit router)
  people.add_routes(edit router)
  reports.add_routes(edit router)
  reset.add_routes(edit router)
  ring_round.add_routes(edit router)
  river.add_routes(edit router)
  viewings.add_routes(edit router)
  wardens.add_routes(edit router)
  watch.add_routes(edit router)
  backend.add_sign_out(edit router, database)
  router.background(() => account_mail.send_codes(database))
  router.background(() => account_mail.send_links(database))
  router.background(() => outbox.send_all())
  router.background(() => help_emails.send_all())
  router.background(
    () => jobs.when_due(database, db => db.reviews.times(it => it.due), help.review)
  )
  router.background(
    () => jobs.when_due(
      database,
      db => db.held_calls.times(it => it.due),
      call_out_emails.send_held,
    )
  )
  router.background(
    () => jobs.daily(
      database,
      "reminders",
      village_time.clocks,
      reminders.send,
      hour: reminders.hour,
    )
  )
}

// Says who sent each request.
pub fn identify(request: backend.Credentials) -> backend.Identity {
  backend.identify(request, database.members())
}
