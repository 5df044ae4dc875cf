// Saves what an earlier release could have, and today's routes wouldn't.
import server/backend { Tx }
import server/http
import server/marks
import server/private_rows
import server/rules
import server/saved_state
import server/scenarios { kill, main_host, start }
import ../events
import ../job { Details, Job }
import ../proposal { Proposal }
import ../roles { Role }
import ../state { State, database }
import ../steps
import ./accounts { id_of, signed_in }

// Stops the server, has a boss save something that today's routes would refuse, and starts it
// again. For what the store's rules would refuse too, see upgrade.tests.
pub fn as_earlier_release(change: pure fn(edit State, edit Tx) allowing marks.Rows) {
  boss_id = id_of(signed_in("admin"), "admin")
  kill()
  main_host().run_function(() => {
    with saved_state.Store = database.open(state.store_options) {
      // It didn't keep these, so the rules can't tell who is a sample person.
      database.change(rules.no_caller(), (db, _) => db.standings.clear())
      http.as_staff(Role.boss.rank(), boss => database.change(boss, (db, tx) => {
        saved_state.act_as(edit tx, boss_id)
        change(edit db, edit tx)
      }))
    }
  })

  start([])
}

// This lets anyone onto the job, and keeps the answers through a change of address.
pub fn correct_unchecked(edit db: State, edit tx: Tx, id: Str, details: Details) {
  stored = db.jobs.get(id) else panic("no such job")
  found = stored.read(private_rows.read_as(id)) else panic("a job owns its row")
  var saved = Job { ..found, details: Details { ..found.details, address: details.address } }
  steps.correct(edit saved, details)
  db.save_job(id, saved)
  _ = db.record(edit tx, id, :corrected(found.details, details, events.cleared(found, saved)))
}

// This takes a first request for any day.
pub fn propose_unchecked(edit db: State, edit tx: Tx, id: Str, proposal: Proposal) {
  stored = db.jobs.get(id) else panic("no such job")
  found = stored.read(private_rows.read_as(id)) else panic("a job owns its row")
  db.save_job(id, Job { ..found, proposal })
  _ = db.record(edit tx, id, :proposed(none, proposal, []))
}
