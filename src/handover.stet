// A boss who disables someone, or changes their role, takes the places that they can no longer
// fill.
import server/backend { Tx }
import ./access
import ./job { Details, Job }
import ./job_rules
import ./roles { Role }
import ./state { State }

// Call this after the change to their account. Nobody is mailed, since the move is now the
// caller's.
pub fn take_over_from(edit db: State, edit tx: Tx, person_id: Str) {
  role = roles.active_role(tx, person_id)
  for id in db.jobs.all_with_key(it => it.person, person_id).keys() {
    take_over_job(edit db, edit tx, id, person_id, role)
  }
}

fn take_over_job(edit db: State, edit tx: Tx, id: Str, person_id: Str, role: Role?) {
  found = access.job_to_take_over(db, tx.user_id, tx.role, id) else return
  role_here = if db.is_sample_person(person_id) and not found.is_sample { none } else { role }
  details = handed_over(found.details, person_id, role_here, tx.user_id)
  if found.stage is not :open or details == found.details { return }

  // An earlier release may have saved such a job, and it mustn't keep anyone from being disabled.
  if not job_rules.has_each_customer_once(details) { return }

  db.save_job(id, Job { ..found, details })
  db.record(edit tx, id, :corrected(found.details, details, []))
}

fn handed_over(take details: Details, person_id: Str, role: Role?, boss_id: Str) -> Details {
  if details.plumber_id == person_id and role is none | some(:customer) {
    details.plumber_id = boss_id
  }

  if details.boss_id == person_id and role != some(:boss) { details.boss_id = boss_id }
  details
}
