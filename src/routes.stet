// The server's routes.
import server/backend
import server/http
import server/verbs { Verbs }
import ./account
import ./account_mail
import ./assignments
import ./batches
import ./budgets
import ./courses
import ./enrollment
import ./extensions
import ./handing_in
import ./marking
import ./people
import ./progress
import ./reset
import ./roster
import ./schemes
import ./state { database }
import ./verdicts
import ./work

// To keep one user from filling the server, add `calls_per_tenant` (`stet doc OVERLOAD`).
pub fn config() -> http.Config {
  http.Config {
    logged_params: ["course_id"],  // The log shows these, so they mustn't be secrets.
  }
}

// A file's add_routes serves its queries and mutations.
pub fn add(edit router: backend.Router) {
  account.add_routes(edit router)
  assignments.add_routes(edit router)
  batches.add_routes(edit router)
  budgets.add_routes(edit router)
  courses.add_routes(edit router)
  enrollment.add_routes(edit router)
  extensions.add_routes(edit router)
  handing_in.add_routes(edit router)
  marking.add_routes(edit router)
  people.add_routes(edit router)
  progress.add_routes(edit router)
  reset.add_routes(edit router)
  roster.add_routes(edit router)
  schemes.add_routes(edit router)
  verdicts.add_routes(edit router)
  work.add_routes(edit router)
  router.stream(
    "GET /attachments/:course_id/:assignment_id/:student_id/:number",
    work.send_attachment,
  )
  backend.add_sign_out(edit router, database)
  router.background(() => account_mail.send_codes(database))
  router.background(() => account_mail.send_links(database))
}

// Says who sent each request.
pub fn identify(request: backend.Credentials) -> backend.Identity {
  backend.identify(request, database.members())
}
