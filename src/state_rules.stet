// The rules that `State.rules` holds every change to. They look at the rows that changed, and
// job_rules.stet judges each job among those. state.tests breaks each rule on purpose.
//
// If a rule is broken, nothing is saved. It's also proved that no mutation breaks one that says
// `keeps_rule`.
import server/private_rows { Private }
import server/saved_state { Tx }
import ./job { Job }
import ./job_rules { JobChange }
import ./roles { Role }
import ./state { State, job_in }

// This is all that a repair may do.
pub fn only_clears_answers(before: State, after: State, tx: Tx) -> Bool {
  after.samples == before.samples
    and after.names.all_changes(before.names, (_, _, _) => false)
    and after.phones.all_changes(before.phones, (_, _, _) => false)
    and after.standings.all_changes(before.standings, (_, _, _) => false)
    and every_job_change(before, after, tx, change => change.only_clears_answers())
    and after.history.all_changes(before.history, ((id, _), old_row, new_row) => {
      (none, some(row)) = (old_row, new_row) else return false
      row.read(private_rows.read_as(id))?.event is some(:asked_again(_))
    })
}

pub fn check_profiles(before: State, after: State, edit tx: Tx) {
  only_own = after.names.all_changes(before.names, (member_id, _, _) => member_id == tx.user_id)
    and after.phones.all_changes(before.phones, (member_id, _, _) => member_id == tx.user_id)
  tx.guard_rule(
    "only staff can set someone else's name or phone",
    only_own or tx.role >= Role.plumber.rank(),
  )
}

// How a job begins, and who may be on it.
pub fn check_jobs(before: State, after: State, edit tx: Tx) {
  begins_blank = after.jobs.all_changes(before.jobs, (_, old_row, new_row) => {
    new_row is some(row) and (old_row is not none or job_rules.may_add(job_in(row), tx.role))
  })

  kept_begins_blank =
    tx.keeps_rule("staff open a job with no answers, and nobody removes one", begins_blank)
  proved require kept_begins_blank

  are_apart = after.jobs.all_new_values(
    before.jobs,
    row => job_in(row).details,
    job_rules.has_each_customer_once,
  )
  tx.guard_rule("a job's owner and tenants have no other place on it", are_apart)

  stay_real = after.jobs.all_changes(before.jobs, (_, old_row, new_row) => {
    row = new_row else return true
    job_in(row).is_sample
      or job_rules.adds_no_sample_person(
        old_row.map(job_in),
        job_in(row),
        tx.user_id,
        id => before.is_sample_person(id),
      )
  })

  kept_real = tx.keeps_rule("no sample person opens, changes or is put on a real job", stay_real)
  proved require kept_real
}

// How a job moves on, and who may change it.
pub fn check_steps(before: State, after: State, edit tx: Tx) {
  in_order = every_job_change(before, after, tx, change => change.moves_in_order())
  kept_in_order = tx.keeps_rule("work starts only when every approval stands", in_order)
  proved require kept_in_order

  final = every_job_change(before, after, tx, change => change.keeps_what_was_agreed())
  kept_final = tx.keeps_rule("what was agreed can't change once work has started", final)
  proved require kept_final

  in_charge = every_job_change(before, after, tx, change => change.is_by_someone_in_charge())
  kept_in_charge =
    tx.keeps_rule("only a job's plumber or a boss changes more than an answer", in_charge)
  proved require kept_in_charge

  same_people = every_job_change(before, after, tx, change => change.keeps_who_is_asked())
  kept_same_people =
    tx.keeps_rule("after a request, only a boss stops someone from being asked", same_people)
  proved require kept_same_people
}

pub fn check_answers(before: State, after: State, edit tx: Tx, is_repair: Bool) {
  own_answers = every_job_change(before, after, tx, change => change.has_only_own_answers())
  kept_own_answers = tx.keeps_rule("nobody answers for someone else, or to old terms", own_answers)
  proved require kept_own_answers

  same_house = every_job_change(before, after, tx, change => change.takes_no_answer_elsewhere())
  kept_same_house = tx.keeps_rule("no answer is kept for another address", same_house)
  proved require kept_same_house

  // What a repair may clear is in a rule of its own.
  clearing =
    is_repair or every_job_change(before, after, tx, change => change.clears_just_what_it_touches())
  kept_clearing =
    tx.keeps_rule("a change clears the answers that it touches, and no others", clearing)
  proved require kept_clearing
}

pub fn check_history(before: State, after: State, edit tx: Tx, is_repair: Bool) {
  is_recorded = after.jobs.all_changes(
    before.jobs,
    (id, _, _) => after.history.count_under(id) > before.history.count_under(id),
  )
  kept_recorded = tx.keeps_rule("every change to a job is in its history", is_recorded)
  proved require kept_recorded

  is_truthful = after.history.all_changes(before.history, ((id, _), _, new_row) => {
    row = new_row else return true
    entry = row.read(private_rows.read_as(id)) else return false
    changed = after.jobs.get(id) else return false
    entry.user_id == tx.user_id
      and entry.at == tx.now
      and (is_repair or entry.event is not :asked_again(_))
      and job_rules.is_true_of(entry, before.jobs.get(id).map(job_in), job_in(changed))
  })

  kept_truthful = tx.keeps_rule("an entry says truly who did what, and when", is_truthful)
  proved require kept_truthful

  is_fixed = after.history.all_old_rows(before.history, _ => false)
  kept_fixed = tx.keeps_rule("nobody rewrites the history", is_fixed)
  proved require kept_fixed
}

// A proof starts from any rows at all, so this has to let off one that was already wrong.
pub fn answers_stay_current(before: State, after: State) -> Bool {
  after.jobs.all_changes(before.jobs, (_, old_row, new_row) => {
    has_only_current_answers(new_row) or not has_only_current_answers(old_row)
  })
}

fn has_only_current_answers(stored: Private<Job>?) -> Bool {
  row = stored else return true
  job_rules.has_only_current_answers(job_in(row))
}

fn every_job_change(before: State, after: State, tx: Tx, holds: fn(JobChange) -> Bool) -> Bool {
  after.jobs.all_changes(before.jobs, (_, old_row, new_row) => {
    (some(was), some(changed)) = (old_row, new_row) else return true
    holds(JobChange {
      before: job_in(was),
      after: job_in(changed),
      user_id: tx.user_id,
      rank: tx.role,
      now: tx.now,
    })
  })
}
