// Starts the server, which embeds the built page. Its settings are HOST, PORT, HOSTS, DATA,
// STET_BEHIND_PROXY, ADMIN_EMAIL, ADMIN_PASSWORD and those in mail_settings.stet.

import cores
import settings
import system
import server/backend
import server/built_page
import server/compression
import server/config
import server/earlier_pages
import server/http
import server/private_rows
import server/saved_state
import ./access
import ./death_mail
import ./mail_rounds
import ./people
import ./recovery_mail
import ./routes
import ./state { database }
import ./upgrade
import ./warnings

// A saved list is only opened for its owner, or to mail them a warning or a notice.
claim never uses private_rows.read_as except [access.saved_list, access.save_to_mail_about]

claim never uses access.save_to_mail_about except [
  death_mail.queue,
  death_mail.send_queued,
  recovery_mail.queue,
  recovery_mail.send_queued,
]

claim never uses state.State.stored_list except [access.saved_list, access.save_to_mail_about]
claim never uses state.State.members_with_lists except [death_mail.queue, recovery_mail.queue]

// No request goes through every saved list, since it might do so for thousands of tips.
claim never uses state.State.members_with_lists except [mail_rounds.run]

claim never uses state.State.death_mail except [
  death_mail.queue,
  death_mail.send_queued,
  recovery_mail.send_queued,
]

claim never uses state.State.recovery_mail except [
  death_mail.queue,
  death_mail.send_queued,
  recovery_mail.queue,
  recovery_mail.send_queued,
]

// Only the code that mails those can record a mail, or forget one.
claim never uses state.State.put_death_mail except [
  death_mail.queue,
  death_mail.send_queued,
  recovery_mail.send_queued,
]

claim never uses state.State.forget_death_mail except [death_mail.send_queued]

claim never uses state.State.put_recovery_mail except [
  recovery_mail.queue,
  recovery_mail.send_queued,
]

// Flags are only read by the functions whose claims say who may see them.
claim never uses state.State.has_flag except [access.has_flagged]
claim never uses state.State.flagged_ids except [access.flagged_reports]
claim never uses state.State.flags_on except [access.flags_on]

// Only the function that schedules their mail can record a death or a recovery. The upgrade counts
// no death, and announces no recovery.
claim never uses state.State.set_deaths except [warnings.review, upgrade.run]

fn main() {
  system.private_file_modes()  // so that this machine's other users can't read what it saves
  host = settings.host("HOST") else "127.0.0.1"
  port = settings.port("PORT") else 8080
  routes.config().validate(host)  // so that a bad setting stops it before it upgrades the data
  var page = built_page.load()
  with saved_state.Store = database.open(state.store_options) {
    // After a deploy, a returning visitor then downloads only what has changed in the scripts.
    earlier_pages.remember(edit page, database.upload_folder().path)
    people.add_first_admin()
    upgrade.run()

    // Up to four cores serve requests. They share what's provided above, and each has its own
    // copy of anything that's created inside this call (stet doc SERVICE.cores).
    cores.each(config.core_count(port), _ => {
      http.serve(
        host,
        port,
        routes.config(),
        routes.identify,
        backend.error_response,
        store: database.upkeep(),
        router => {
          routes.add(edit router)

          router.public_page("GET /*", page)
          router.health("/healthz", () => true)
        },
        order: compression.Gzipped(),
      )
    })
  }
}
