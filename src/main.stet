// Starts the server, which embeds the built page. Its settings are HOST, PORT, HOSTS, DATA,
// STET_BEHIND_PROXY, ADMIN_EMAIL, ADMIN_PASSWORD and those in mail_settings.stet.

import cores
import semaphore
import settings
import system
import server/backend
import server/built_page
import server/compression
import server/config
import server/earlier_pages
import server/http
import server/members
import server/private_rows
import server/saved_state
import ./access
import ./audit
import ./draw
import ./invitations
import ./matching/matching
import ./people
import ./privacy
import ./rounds
import ./routes
import ./state { database }

// A ranking is only read for its owner, or to draw a round and check it. None of those returns a
// ranking that can be read, and only starting a round can call them.
claim never uses private_rows.read_as except [
  access.own_ranking,
  draw.wishes_of,
  draw.from_matching,
  audit.check_round,
]

claim never uses draw.wishes_of except [rounds.start]
claim never uses draw.from_matching except [rounds.save]
claim never uses audit.check_round except [state.State.rules]

// The store throws away a change that keeps other writers waiting for 10 seconds, and a large
// show's matching takes longer. So it's only for this mutation, which isn't a change itself.
claim never uses matching.match_up except [rounds.start]

// So that no mutation or job can make an exhibitor an organizer.
claim never uses members.set_role except [people.give_role]

// An account is only changed without its owner or an organizer to free an expired invitation.
claim never uses members.allowed_by_app except [invitations.withdraw_if_expired]

// So that nothing changes who takes part in a round while it's being drawn.
claim never uses members.disable except [people.set_disabled]
claim never uses members.enable except [people.set_disabled]

fn main() {
  system.private_file_modes()  // so that this machine's other users can't read what it saves
  host = settings.host("HOST") else "127.0.0.1"
  port = settings.port("PORT") else 8080
  routes.config().validate(host)  // so that a bad setting stops it before it upgrades the data
  var page = built_page.load()
  with saved_state.Store = database.open(state.store_options),
      rounds.Turn = semaphore.Semaphore.new(1) {
    // After a deploy, a returning visitor then downloads only what has changed in the scripts.
    earlier_pages.remember(edit page, database.upload_folder().path)
    people.add_first_admin()

    // Up to four cores serve requests. They share what's provided above, and each has its own
    // copy of anything that's created inside this call (stet doc SERVICE.cores).
    cores.each(config.core_count(port), _ => {
      http.serve(
        host,
        port,
        routes.config(),
        routes.identify,
        backend.error_response,
        store: database.upkeep(),
        router => {
          routes.add(edit router)

          router.public_page("GET /*", page)
          router.health("/healthz", () => true)
        },
        order: compression.Gzipped(),
      )
    })
  }
}
