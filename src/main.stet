// Starts the server, which embeds the built page. Its settings are HOST, PORT, HOSTS, DATA,
// STET_BEHIND_PROXY, ADMIN_EMAIL, ADMIN_PASSWORD and those in mail_settings.stet.

import cores
import logging
import settings
import system
import server/backend
import server/built_page
import server/compression
import server/config
import server/earlier_pages
import server/http
import server/members
import server/private_rows
import server/saved_state
import ./access
import ./copy_rows
import ./desk
import ./letters
import ./people
import ./privacy  // so that its proofs are checked
import ./routes
import ./state { database }

// Only access.unseal can look inside a saved letter.
claim never uses private_rows.read_as except [access.unseal]
claim never uses private_rows.Private.read_for_index

// It's only reached through these exports. privacy.stet covers the first two, and the rest take
// `Staff`. Before you list another, make sure that one of those is true of it.
claim never uses access.unseal except [
  letters.mine,
  letters.one,
  desk.letters,
  desk.letter,
  desk.uncovered,
  desk.linked_to,
  copy_rows.words_at,
  copy_rows.list,
  copy_rows.cover,
  copy_rows.link_to_new,
  copy_rows.link_to_reused,
]

// Only people.set_disabled and people.set_role can disable or demote a lead, and they end the open
// invitations when they do. Inviting only sets the role of someone who hasn't accepted.
claim never uses members.disable except [people.set_disabled]
claim never uses members.set_role except [people.set_role, people.Invitation.save]

fn main() {
  system.private_file_modes()  // so that this machine's other users can't read what it saves
  host = settings.host("HOST") else "127.0.0.1"
  port = settings.port("PORT") else 8080
  routes.config().validate(host)  // so that a bad setting stops it before it upgrades the data
  var page = built_page.load()
  began = Clock.monotonic()
  with saved_state.Store = database.open(state.store_options) {
    if Clock.monotonic() - began > 2s { save_upgraded_rows() }

    // After a deploy, a returning visitor then downloads only what has changed in the scripts.
    earlier_pages.remember(edit page, database.upload_folder().path)
    people.add_first_lead()

    // Up to four cores serve requests. They share what's provided above, and each has its own
    // copy of anything that's created inside this call.
    cores.each(config.core_count(port), _ => {
      http.serve(
        host,
        port,
        routes.config(),
        routes.identify,
        backend.error_response,
        store: database.upkeep(),
        router => {
          routes.add(edit router)

          router.public_page("GET /*", page)
          router.health("/healthz", () => true)
        },
        order: compression.Gzipped(),
      )
    })
  }
}

// A slow start may have gone into upgrading rows. A large store would do that again at every start,
// until it next rewrote its log.
fn save_upgraded_rows() {
  database.erase_removed_data() catch e { logging.warn("the store couldn't be rewritten: {e}") }
}
