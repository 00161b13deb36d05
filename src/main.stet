// Starts the server, which embeds the built page. Its settings are HOST, PORT, HOSTS, DATA,
// STET_BEHIND_PROXY, ADMIN_EMAIL, ADMIN_PASSWORD and those in mail_settings.stet.

import calls
import cores
import settings
import system
import server/backend
import server/built_page
import server/compression
import server/config
import server/earlier_pages
import server/http
import server/saved_state
import ./leftovers
import ./people
import ./previews
import ./proposals
import ./release_previews
import ./releases
import ./rollouts
import ./routes
import ./setting_removals
import ./state { database }
import ./used_keys

// No other route can work out a preview for itself, in place of one that somebody has seen.
claim never uses proposals.Proposal.effects except [previews.of, previews.save, state.State.rules]
claim never uses release_previews.reaches except [releases.one, rollouts.apply, state.State.rules]

// Nor can one ask for a preview and save it. What was seen comes from the browser.
claim never uses leftovers.clear except [leftovers.add_routes]
claim never uses previews.save except [previews.add_routes]
claim never uses rollouts.apply except [rollouts.add_routes]
claim never uses setting_removals.save except [setting_removals.add_routes]
claim never uses used_keys.save except [used_keys.add_routes]
claim never uses calls.Seen.of

fn main() {
  system.private_file_modes()  // so that this machine's other users can't read what it saves
  host = settings.host("HOST") else "127.0.0.1"
  port = settings.port("PORT") else 8080
  routes.config().validate(host)  // so that a bad setting stops it before it upgrades the data
  var page = built_page.load()
  with saved_state.Store = database.open(state.store_options) {
    // After a deploy, a returning visitor then downloads only what has changed in the scripts.
    earlier_pages.remember(edit page, database.upload_folder().path)
    people.add_first_admin()

    // Up to four cores serve requests. They share what's provided above, and each has its own
    // copy of anything that's created inside this call (stet doc SERVICE.cores).
    cores.each(config.core_count(port), _ => {
      http.serve(
        host,
        port,
        routes.config(),
        routes.identify,
        backend.error_response,
        store: database.upkeep(),
        router => {
          routes.add(edit router)

          router.public_page("GET /*", page)
          router.health("/healthz", () => true)
        },
        order: compression.Gzipped(),
      )
    })
  }
}
