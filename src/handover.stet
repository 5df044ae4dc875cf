// A boss who disables someone, or changes their role, takes the places that they can no longer
// fill.
import server/backend { Tx }
import ./access
import ./job { Details, Job }
import ./job_rules
import ./loop_facts { is_same_change, only_hands_over }
import ./roles { Role }
import ./state { State }

// Call this once, after the changes to their accounts, so that each job gets one entry. Nobody is
// mailed, since the move is now the caller's.
pub fn take_over_from(edit db: State, edit tx: Tx, people: [Text]) {
  claim only_hands_over(old db, db, old tx) and is_same_change(tx, old tx)

  ids = Set.of(people.flat_map(person => db.jobs.all_with_key(it => it.person, person).keys()))
  for id in ids {
    invariant only_hands_over(old db, db, old tx) and is_same_change(tx, old tx)
    invariant every later: Text {
      if _rest.has(later) { identical(db.jobs.row(later), (old db).jobs.row(later)) }
    }

    take_over_job(edit db, edit tx, id, people)
  }
}

fn take_over_job(edit db: State, edit tx: Tx, id: Str, people: [Text]) {
  claim only_hands_over(old db, db, old tx) and is_same_change(tx, old tx)
  claim db.jobs.differs_only_at((old db).jobs, id)

  found = access.job_to_take_over(db, tx.user_id, tx.role, id) else return
  details = handed_over(db, tx, found, people)
  if found.stage is not :open or details == found.details { return }

  // An earlier release may have saved such a job, and it mustn't keep anyone from being disabled.
  if not job_rules.has_each_customer_once(details) { return }

  // The steps here only make the proof quicker and steadier.
  prove loop_facts.is_handover(found, Job { ..found, details }, tx.user_id, tx.role)
  db.save_job(id, Job { ..found, details })
  _ = db.record(edit tx, id, :corrected(found.details, details, []))
  prove loop_facts.keeps_history(old db, db)
  prove loop_facts.only_records_handovers(old db, db, tx.user_id, tx.now)
  prove every other: Text {
    db.history.count_in(:under(other)) >= (old db).history.count_in(:under(other))
  }
}

fn handed_over(db: State, tx: Tx, job: Job, people: [Text]) -> Details {
  Details { plumber_id, boss_id, .. } = job.details
  var details = copy job.details
  if people.has(plumber_id) and role_on(db, tx, job, plumber_id) is none | some(:customer) {
    details.plumber_id = tx.user_id
  }

  if people.has(boss_id) and role_on(db, tx, job, boss_id) != some(:boss) {
    details.boss_id = tx.user_id
  }

  details
}

fn role_on(db: State, tx: Tx, job: Job, user_id: Str) -> Role? {
  if db.is_sample_person(user_id) and not job.is_sample { return none }
  roles.active_role(tx, user_id)
}
