// The way to save a change to a job. main.stet claims that no mutation goes around it.
import server/backend { Tx }
import ./events { Event }
import ./job { Job }
import ./job_mail
import ./state { State }

// Saves the job as `after`, adds `event` to its history, and mails those for whom that's news.
pub fn save_change(
  edit db: State,
  edit tx: Tx,
  id: Str,
  before: Job,
  after: Job,
  take event: Event,
) {
  db.save_job(id, after)
  entry_id = db.record(edit tx, id, event)
  job_mail.announce(edit db, edit tx, id, entry_id, before, after)
}
