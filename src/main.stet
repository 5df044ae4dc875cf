// Starts the server, which embeds the built page. Its settings are HOST, PORT, HOSTS, DATA,
// STET_BEHIND_PROXY, ADMIN_EMAIL, ADMIN_PASSWORD and those in mail_settings.stet.

import cores
import settings
import system
import server/backend
import server/built_page
import server/compression
import server/config
import server/earlier_pages
import server/http
import server/private_rows
import server/saved_state
import ./access
import ./deadlines
import ./handover
import ./mail_queue
import ./old_data
import ./people
import ./privacy
import ./routes
import ./saving
import ./state { database }
import ./work

// Only these can look inside a saved job or its history.
claim never uses private_rows.read_as except [
  access.unlock,
  access.history_of,
  access.line_to_mail,
  old_data.without_old_answers,
  state.State.rules,
  state.State.invariants,
]

claim never uses private_rows.Private.read_for_index except [state.JobIndexes.add_keys]

// This gives even a tenant the whole job, so only the mutation that takes their answer may call it.
claim never uses access.job_to_answer except [work.answer]

// So no change to a job goes without its mail. A handover has none, since the move is then the
// caller's.
claim never uses state.State.save_job except [saving.save_change, handover.take_over_job]

// A notice has its job's address, so no query may look at one.
claim never uses state.State.first_mail except [mail_queue.add, mail_queue.move_on]

// No call can clear an answer by passing for a repair.
claim never uses state.State.mark_as_repair except [old_data.ask_again]

fn main() {
  system.private_file_modes()  // so that this machine's other users can't read what it saves
  host = settings.host("HOST") else "127.0.0.1"
  port = settings.port("PORT") else 8080
  routes.config().validate(host)  // so that a bad setting stops it before it upgrades the data
  var page = built_page.load()
  with saved_state.Store = database.open(state.store_options) {
    // After a deploy, a returning visitor then downloads only what has changed in the scripts.
    earlier_pages.remember(edit page, database.upload_folder().path)
    people.add_first_admin()
    old_data.mend()

    // Up to four cores serve requests. They share what's provided above, and each has its own
    // copy of anything that's created inside this call (stet doc SERVICE.cores).
    cores.each(config.core_count(port), _ => {
      http.serve(
        host,
        port,
        routes.config(),
        routes.identify,
        backend.error_response,
        store: database.upkeep(),
        router => {
          routes.add(edit router)

          router.public_page("GET /*", page)
          router.health("/healthz", () => true)
        },
        order: compression.Gzipped(),
      )
    })
  }
}
