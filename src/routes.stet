// The server's routes.
import server/backend
import server/http
import ./account
import ./account_mail
import ./appeals
import ./briefings
import ./directions
import ./mail_settings
import ./member_mail
import ./my_shifts
import ./nests
import ./notes
import ./notices
import ./people
import ./reset
import ./revisions
import ./roster
import ./sample
import ./season
import ./shifts
import ./state { database }
import ./wanted

// To keep one user from filling the server, add `calls_per_tenant` (`stet doc OVERLOAD`).
pub fn config() -> http.Config {
  http.Config {
    logged_params: ["id"],  // The log shows each mutation's id, so it mustn't be a secret.
  }
}

// A file's add_routes serves its queries and mutations.
pub fn add(edit router: backend.Router) {
  account.add_routes(edit router)
  appeals.add_routes(edit router)
  briefings.add_routes(edit router)
  directions.add_routes(edit router)
  my_shifts.add_routes(edit router)
  nests.add_routes(edit router)
  notes.add_routes(edit router)
  notices.add_routes(edit router)
  people.add_routes(edit router)
  reset.add_routes(edit router)
  revisions.add_routes(edit router)
  roster.add_routes(edit router)
  sample.add_routes(edit router)
  season.add_routes(edit router)
  shifts.add_routes(edit router)
  wanted.add_routes(edit router)
  backend.add_sign_out(edit router, database)
  router.background(() => mail_settings.warn_if_wrong())
  router.background(() => account_mail.send_links())
  member_mail.add_senders(edit router)
}

// Says who sent each request.
pub fn identify(request: backend.Credentials) -> backend.Identity {
  backend.identify(request, database.members())
}
