// Keeps the mail that's waiting, so that each person's about one job goes out in order.
//
// Stet's queue runs its jobs in any order. So the State holds a person's notices about one job in a
// *thread*, and only the first of each thread is in the queue.
import error
import json { Json }
import server/backend { Tx }
import server/jobs as queues
import ./state { State, database }

// A mail that's waiting. It names the change's entry in the history, and doesn't hold its words,
// since what the reader may see can change while it waits. An early release's names no entry.
pub data Notice { to: Text, subject: Text, address: Text, job_id: Text, entry_id: Text? = none }

pub Notice is Json { is_saved = true }

// A queued notice's owner is the address that it's for, since owners take turns.
data Notices {}

Notices is queues.Queue {
  name = "job_notices"
  Value = Notice
}

// This is part of a saved key.
fn thread_of(notice: Notice) -> Text { "{notice.job_id} {notice.to}" }

pub fn add(edit db: State, edit tx: Tx, notice: Notice) {
  thread = thread_of(notice)
  if db.first_mail(thread) is none {
    Notices {}.add(edit tx, notice.to, notice)
  } else {
    Notices {}.retry_now_for(edit tx, notice.to)  // The relay may be back.
  }

  db.hold_mail(edit tx, thread, notice)
}

// Calls `send` with each notice in its turn, until the server stops. A notice is tried again for as
// long as that fails, since its thread wouldn't move on if the queue gave up on it.
pub fn run(send: concurrent fn(queues.Job<Notice>) fails error.Error) {
  // allow(mass-assignment): only this server writes the queue.
  Notices {}.run(
    database,
    :one_peer,
    queued => send(queued),
    (db, tx, done, _) => move_on(edit db, edit tx, done),
    options: queues.Options { give_up: :not_ever },
  )
}

fn move_on(edit db: State, edit tx: Tx, done: Notice) {
  thread = thread_of(done)
  db.remove_first_mail(thread)
  if db.first_mail(thread) is some(next) { Notices {}.add(edit tx, next.to, next) }
}

// Removes and returns the notices that a release from before threads queued for this person. It
// queued them all at once, with their reader's id as their owner.
pub fn take_unthreaded(edit tx: Tx, user_id: Str) -> List<queues.Job<Notice>> {
  var taken = List<queues.Job<Notice>>()

  // allow(mass-assignment): only this server writes the queue.
  while Notices {}.first_for(tx, user_id) is some(queued) {
    Notices {}.cancel(edit tx, queued)
    taken.push(queued)
  }

  taken
}
