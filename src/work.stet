// Answering a request, and then starting, finishing or calling off the work.
import calls { Seen }
import server/backend { Tx, User }
import ../share/terms { Reason, Reply }
import ./access
import ./job_mail
import ./job_view { Question, WorkOrder }
import ./state { State }
import ./steps

// Only the person's own question is compared, so a revision to someone else's part doesn't get in
// their way.
export mutation answer(
  user: User,
  edit db: State,
  edit tx: Tx,
  seen: Seen<Question>,
  reply: Reply,
) {
  id = seen.value.job_id
  (found, party) = access.job_to_answer(db, user, id)
  var saved = copy found
  seen.check_unchanged(
    job_view.question(id, saved, steps.open_proposal(saved), party),
    message: "This has changed since you saw it. Take another look, and answer again.",
  )

  given = steps.answer(edit saved, party, reply, user.id, tx.now)
  db.save_job(id, saved)
  db.record(edit tx, id, :answered(given))
  job_mail.announce(edit tx, id, found, saved)
}

export mutation start(user: User, edit db: State, edit tx: Tx, seen: Seen<WorkOrder>) {
  id = seen.value.job_id
  var saved = access.job_to_run(db, user, id)
  steps.start(edit saved, tx.now)
  seen.check_unchanged(
    job_view.work_order(id, saved) else panic("the owner has picked"),
    message: "What was agreed has changed since you saw it. Take another look before you start.",
  )

  db.save_job(id, saved)
  db.record(edit tx, id, :started)
}

export mutation finish(user: User, edit db: State, edit tx: Tx, id: Text) {
  var saved = access.job_to_run(db, user, id)
  steps.finish(edit saved, tx.now)
  db.save_job(id, saved)
  db.record(edit tx, id, :finished)
}

export mutation call_off(user: User, edit db: State, edit tx: Tx, id: Text, reason: Reason) {
  var saved = access.job_to_run(db, user, id)
  steps.call_off(edit saved)
  db.save_job(id, saved)
  db.record(edit tx, id, :called_off(reason))
}
