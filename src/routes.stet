// The server's routes.
import server/backend
import server/http
import ./account
import ./account_mail
import ./enrollment
import ./exams
import ./home
import ./invitations
import ./mailing
import ./marks
import ./meetings
import ./old_notices
import ./overview
import ./partners
import ./people
import ./reset
import ./stars
import ./state { database }
import ./topics
import ./turns

// To keep one user from filling the server, add `calls_per_tenant` (`stet doc OVERLOAD`).
pub fn config() -> http.Config {
  http.Config {
    logged_params: ["id"],  // The log shows each mutation's id, so it mustn't be a secret.
  }
}

// A file's add_routes serves its queries and mutations.
pub fn add(edit router: backend.Router) {
  account.add_routes(edit router)
  enrollment.add_routes(edit router)
  exams.add_routes(edit router)
  home.add_routes(edit router)
  invitations.add_routes(edit router)
  marks.add_routes(edit router)
  meetings.add_routes(edit router)
  overview.add_routes(edit router)
  partners.add_routes(edit router)
  people.add_routes(edit router)
  reset.add_routes(edit router)
  stars.add_routes(edit router)
  topics.add_routes(edit router)
  turns.add_routes(edit router)
  backend.add_sign_out(edit router, database)
  router.background(() => account_mail.send_codes(database))
  router.background(() => account_mail.send_links(database))
  router.background(() => mailing.release_held_news())
  router.background(() => mailing.send_letters())
  router.background(() => old_notices.send_all())
}

// Says who sent each request.
pub fn identify(request: backend.Credentials) -> backend.Identity {
  backend.identify(request, database.members())
}
