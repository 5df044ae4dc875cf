import server/saved_state
import server/scenarios { kill, main_host, start, wait }
import ./answers { all_yes, answer_by }
import ./cast { approved_dig, order_of, say, verdicts }
import ./job { Details, usual_job }
import ./job_mail { mailed_by }
import ./jobs
import ./main { play }
import ./proposal { at_hour }
import ./work

with scenarios

// Stops the server, saves something that today's rules would refuse, and starts it again.
pub fn as_earlier_release(change: pure fn(edit State, edit Tx)) {
  kill()
  main_host().run_function(() => {
    with saved_state.Store = database.open(state.store_options) {
      database.change(rules.no_caller(), (db, tx) => {
        db.mark_as_repair()
        db.standings.clear()  // It didn't keep these.
        change(edit db, edit tx)
      })
    }
  })

  start([])
}

// This keeps every answer, and lets anyone onto the job.
pub fn correct_unchecked(edit db: State, edit tx: Tx, id: Str, details: Details) {
  stored = db.jobs.get(id) else panic("no such job")
  found = stored.read(private_rows.read_as(id)) else panic("a job owns its row")
  db.save_job(id, Job { ..found, details })
  db.record(edit tx, id, :corrected(found.details, details, []))
}

test "yeses that an earlier release carried to a new address are cleared, once" {
  play(() => {
    dig = approved_dig()
    (starting, moved) =
      (Server.work.start(order_of(dig)), Details { ..dig.details, address: "90 Birch Road" })
    wait(20s)
    expect mailed_by(
      () => as_earlier_release((db, tx) => correct_unchecked(edit db, edit tx, dig.id, moved))
    ) == ["bea", "olga", "tom"]
    expect verdicts(dig) == [:waiting, :waiting, :waiting]
    expect dig.plumber.send(starting) fails e and e.message.contains("without a yes")
    line = copy dig.tenant.send(Server.jobs.history(dig.id))[0]
    expect "{line.who} {line.story.action}"
      == "Open Trench cleared the answers for an earlier address"

    say(dig.tenant, dig, :yes)
    history = dig.plumber.send(Server.jobs.history(dig.id))
    kill()
    start([])
    expect verdicts(dig) == [:waiting, :waiting, :yes]
    expect dig.plumber.send(Server.jobs.history(dig.id)) == history
  })
}

test "an answer since the address changed is kept, and so is all of a job that has started" {
  var db = state.empty_state(), tx = saved_state.fake_tx("plumber", at_hour(10))
  approved = usual_job(all_yes())
  moved = Details { ..approved.details, address: "90 Birch Road" }
  db.add_job("1", approved)
  correct_unchecked(edit db, edit tx, "1", Details { ..approved.details, plumber_id: "other" })
  expect without_old_answers(db, "1") is none

  correct_unchecked(edit db, edit tx, "1", moved)
  db.record(edit tx, "1", :answered(answer_by(:tenant, :yes)))
  expect without_old_answers(db, "1") is some((_, mended))
    and mended.answers == Answers { tenant: all_yes().tenant }

  db.save_job("1", Job { ..approved, details: moved, stage: :started(at_hour(11)) })
  expect without_old_answers(db, "1") is none
}
