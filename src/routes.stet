// The server's routes.
import server/backend
import server/http { Request, SignedIn }
import server/sheets
import server/verbs { Verbs }
import ./account
import ./account_mail
import ./board
import ./people
import ./removals
import ./report
import ./reset
import ./schedule
import ./shift_detail
import ./shift_log
import ./slips
import ./stages
import ./state { database }
import ./strikes

// To keep one user from filling the server, add `calls_per_tenant` (`stet doc OVERLOAD`).
pub fn config() -> http.Config {
  http.Config {
    logged_params: ["id"],  // The log shows each mutation's id, so it mustn't be a secret.
  }
}

// A file's add_routes serves its queries and mutations.
pub fn add(edit router: backend.Router) {
  account.add_routes(edit router)
  board.add_routes(edit router)
  people.add_routes(edit router)
  removals.add_routes(edit router)
  report.add_routes(edit router)
  reset.add_routes(edit router)
  schedule.add_routes(edit router)
  shift_detail.add_routes(edit router)
  shift_log.add_routes(edit router)
  slips.add_routes(edit router)
  stages.add_routes(edit router)
  strikes.add_routes(edit router)
  router.read("GET /shifts.csv", (_: SignedIn<Text>, request: Request) => {
    now = Clock.now()
    database.read(request, db => sheets.download("shifts.csv", shift_log.spreadsheet(db, now)))
  })

  backend.add_sign_out(edit router, database)
  router.background(() => account_mail.send_links(database))
}

// Says who sent each request.
pub fn identify(request: backend.Credentials) -> backend.Identity {
  backend.identify(request, database.members())
}
