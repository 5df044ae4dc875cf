// Answering a request, and then starting, finishing or calling off the work.
import calls { Seen }
import server/backend { Tx, User }
import ../share/terms { Reason, Reply }
import ../share/words { Party }
import ./access
import ./answers { Answer }
import ./events
import ./job { Job }
import ./job_view { Question, WorkOrder }
import ./saving
import ./state { State }
import ./steps

// Only the person's own question is compared, so a revision to someone else's part doesn't get in
// their way.
export mutation answer(
  user: User,
  edit db: State,
  edit tx: Tx,
  seen: Seen<Question>,
  reply: Reply,
) {
  claim succeeds
    == (answerer(old db, user, seen.value) is some((job, role))
      and steps.is_valid_answer(job, role, reply, (old tx).now))
  claim if succeeds and answerer(old db, user, seen.value) is some((_, role)) {
    db.live_job(seen.value.job_id) is some(job)
      and job.answers.get(role)
        == Answer { terms: seen.value.terms, reply, giver_id: user.id, given_at: (old tx).now }
  }

  id = seen.value.job_id
  (found, party) = access.job_to_answer(db, user, id, seen.value.party)
  var saved = copy found
  seen.check_unchanged(
    job_view.question(id, saved, steps.open_proposal(saved), party),
    message: "This has changed since you saw it. Take another look, and answer again.",
  )

  given = steps.answer(edit saved, party, reply, user.id, tx.now)
  saving.save_change(edit db, edit tx, id, found, saved, events.answering(party, given))
}

// The job and whose answer the user gives, if this is just what they're now being asked.
spec fn answerer(db: State, user: User, question: Question) -> (Job, Party)? {
  job = try db.live_job(question.job_id)
  if db.is_sample_person(user.id) and not job.is_sample { return none }
  party = question.party
  is_current = job.details.asks(party)
    and party.is_answered_by(user.id, try job.seat_of(user.id, user.role))
    and question.address == job.details.address
    and question.terms == (try job.proposal).terms_for(party)
    and question.reply == job.answers.get(party)?.reply
  if is_current { (job, party) } else { none }
}

export mutation start(user: User, edit db: State, edit tx: Tx, seen: Seen<WorkOrder>) {
  spec order = seen.value
  spec was = access.job_run_by(old db, user, order.job_id)

  // Work can be marked started exactly when every approval stands, and it's the work that the
  // plumber was shown.
  claim succeeds
    == (was is some(job)
      and job.stage is :open
      and job.all_approvals_stand((old tx).now)
      and job.details.address == order.address
      and job.answers.owner?.reply == some(:pick(order.method))
      and job.proposal?.stretch == order.stretch
      and job.proposal?.shutoff == order.shutoff)
  claim if succeeds and was is some(job) {
    db.live_job(order.job_id) == Job { ..job, stage: :started((old tx).now) }
  }

  id = seen.value.job_id
  found = access.job_to_run(db, user, id)
  var saved = copy found
  steps.start(edit saved, tx.now)
  seen.check_unchanged(
    job_view.work_order(id, saved) else panic("the owner has picked"),
    message: "What was agreed has changed since you saw it. Take another look before you start.",
  )

  saving.save_change(edit db, edit tx, id, found, saved, :started)
}

export mutation finish(user: User, edit db: State, edit tx: Tx, id: Text) {
  claim succeeds == (access.job_run_by(old db, user, id)?.stage is some(:started(_)))
  claim if succeeds { db.live_job(id)?.stage == some(:finished((old tx).now)) }

  found = access.job_to_run(db, user, id)
  var saved = copy found
  steps.finish(edit saved, tx.now)
  saving.save_change(edit db, edit tx, id, found, saved, :finished)
}

export mutation call_off(user: User, edit db: State, edit tx: Tx, id: Text, reason: Reason) {
  claim succeeds == (access.job_run_by(old db, user, id)?.stage is some(:open))
  claim if succeeds { db.live_job(id)?.stage is some(:called_off) }

  found = access.job_to_run(db, user, id)
  var saved = copy found
  steps.call_off(edit saved)
  saving.save_change(edit db, edit tx, id, found, saved, :called_off(reason))
}
