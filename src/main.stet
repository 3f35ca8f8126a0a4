// Starts the server, which embeds the built page. Its settings are HOST, PORT, HOSTS, DATA,
// STET_BEHIND_PROXY, ADMIN_EMAIL, ADMIN_PASSWORD and those in mail_settings.stet.

import cores
import settings
import system
import server/backend
import server/built_page
import server/compression
import server/config
import server/earlier_pages
import server/http
import server/private_rows
import server/saved_state
import ./access
import ./barbers
import ./imports
import ./people
import ./phone_book
import ./plans
import ./privacy
import ./profiles
import ./routes
import ./state { database }

// Only access.contact can look inside a barber's saved phone number and email address.
claim never uses private_rows.read_as except [access.contact]

// That believes what it's told about the user and the time, so only these exports may call it. The
// first three are for coordinators, and privacy.stet proves that the others give nothing away.
claim never uses access.contact except [
  barbers.update,
  imports.preview,
  imports.confirm,
  phone_book.list,
  plans.for_day,
  profiles.one,
]

// Those three queries believe it too, so no other file's exports may call them.
claim never uses phone_book.list except [phone_book.add_routes]
claim never uses plans.for_day except [plans.add_routes]
claim never uses profiles.one except [profiles.add_routes]

fn main() {
  system.private_file_modes()  // so that this machine's other users can't read what it saves
  host = settings.host("HOST") else "127.0.0.1"
  port = settings.port("PORT") else 8080
  routes.config().validate(host)  // so that a bad setting stops it before it upgrades the data
  var page = built_page.load()
  with saved_state.Store = database.open(state.store_options) {
    // After a deploy, a returning visitor then downloads only what has changed in the scripts.
    earlier_pages.remember(edit page, database.upload_folder().path)
    people.add_first_coordinator()

    // Up to four cores serve requests. They share what's provided above, and each has its own
    // copy of anything that's created inside this call (stet doc SERVICE.cores).
    cores.each(config.core_count(port), _ => {
      http.serve(
        host,
        port,
        routes.config(),
        routes.identify,
        backend.error_response,
        store: database.upkeep(),
        router => {
          routes.add(edit router)

          router.public_page("GET /*", page)
          router.health("/healthz", () => true)
        },
        order: compression.Gzipped(),
      )
    })
  }
}
