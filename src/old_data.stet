// Brings what an earlier release saved up to today's rules, before the server takes any call.
import server/backend { Tx }
import server/private_rows
import server/rules
import ../share/words { Party }
import ./answers { Answers }
import ./events { Event }
import ./job { Job }
import ./job_rules
import ./mail_queue
import ./saving
import ./standing
import ./state { State, database }

pub fn mend() {
  database.change(rules.no_caller(), (db, tx) => copy_standings(edit db, tx))
  database.change(rules.no_caller(), (db, tx) => thread_waiting_mail(edit db, edit tx))
  for id in database.state().jobs.all().keys() {
    if without_old_answers(database.state(), id) is none { continue }
    database.change(rules.no_caller(), (db, tx) => ask_again(edit db, edit tx, id))
  }
}

fn copy_standings(edit db: State, tx: Tx) {
  for member in tx.members.list().items {
    if db.standings.get(member.id) != standing.of(member) { db.copy_standing(tx, member.id) }
  }
}

fn thread_waiting_mail(edit db: State, edit tx: Tx) {
  for member in tx.members.list().items {
    var waiting = mail_queue.take_unthreaded(edit tx, member.id)

    // Entries' ids are in the history's order, and a notice that has none is older than them all.
    waiting.sort_by(queued => (copy queued.value.entry_id else "", queued.added_at))
    for queued in waiting { mail_queue.add(edit db, edit tx, queued.value) }
  }
}

fn ask_again(edit db: State, edit tx: Tx, id: Str) {
  require not db.is_sample_person(tx.user_id)  // It has no caller.

  (found, saved) = without_old_answers(db, id) else return
  db.mark_as_repair()
  event = Event.asked_again(events.cleared(found, saved))
  saving.save_change(edit db, edit tx, id, found, saved, event)
}

// If an open job has answers from before its address last changed, this returns it with and without
// them.
fn without_old_answers(db: State, id: Str) -> (Job, Job)? {
  claim if result is some((was, mended)) {
    db.holds_job(id, was)
      and was.stage is :open
      and identical(mended, Job { ..was, answers: mended.answers })
      and every party: Party {
        mended.answers.get(party) is none or mended.answers.get(party) == was.answers.get(party)
      }
  }

  stored = try db.jobs.get(id)
  found = try stored.read(private_rows.read_as(stored.owner))
  if found.stage is not :open { return none }

  var given_here = Answers {}
  for row in db.history.all().under(id).reversed() {
    invariant every party: Party {
      given_here.get(party) is none or given_here.get(party) == found.answers.get(party)
    }

    if given_here == found.answers { return none }
    entry = row.value()
    match (try entry.read(private_rows.read_as(id))).event {
      :answered(answer) | :answered_at_home(answer) => {
        for party in found.details.parties() {
          if found.answers.get(party) == answer { given_here.set(party, answer) }
        }
      }
      :corrected(was, now, _) if was.address != now.address =>
        return (found, Job { ..found, answers: given_here })
      else => {}
    }
  }

  none
}
