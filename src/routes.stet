// The server's routes.
import server/backend
import server/http
import ./account
import ./account_mail
import ./build_file
import ./calendar
import ./clients
import ./exceptions
import ./final_values
import ./history
import ./leftovers
import ./matrix
import ./moves
import ./opt_outs
import ./packages
import ./people
import ./previews
import ./releases
import ./reset
import ./rollouts
import ./sample
import ./setting_removals
import ./settings
import ./state { database }
import ./used_keys

// To keep one user from filling the server, add `calls_per_tenant` (`stet doc OVERLOAD`).
pub fn config() -> http.Config {
  http.Config {
    max_body: 16_000_000,   // A preview is sent back whole, and can take 12.5 MB.
    logged_params: ["id"],  // The log shows each mutation's id, so it mustn't be a secret.
  }
}

// A file's add_routes serves its queries and mutations.
pub fn add(edit router: backend.Router) {
  account.add_routes(edit router)
  build_file.add_routes(edit router)
  calendar.add_routes(edit router)
  clients.add_routes(edit router)
  exceptions.add_routes(edit router)
  final_values.add_routes(edit router)
  history.add_routes(edit router)
  leftovers.add_routes(edit router)
  matrix.add_routes(edit router)
  moves.add_routes(edit router)
  opt_outs.add_routes(edit router)
  packages.add_routes(edit router)
  people.add_routes(edit router)
  previews.add_routes(edit router)
  releases.add_routes(edit router)
  reset.add_routes(edit router)
  rollouts.add_routes(edit router)
  sample.add_routes(edit router)
  setting_removals.add_routes(edit router)
  settings.add_routes(edit router)
  used_keys.add_routes(edit router)
  backend.add_sign_out(edit router, database)
  router.background(() => account_mail.send_links(database))
}

// Says who sent each request.
pub fn identify(request: backend.Credentials) -> backend.Identity {
  backend.identify(request, database.members())
}
