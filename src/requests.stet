// Sending a request for extra work, and revising it.
import calls { Edit }
import time
import zone { LocalTime, Zone }
import server/backend { Now, Tx, User }
import ../share/terms { Offer, Shutoff, Stretch }
import ../share/words { with_owner_once }
import ./access
import ./account
import ./events { Event }
import ./job { Job }
import ./proposal { Note, Proposal, fits }
import ./saving
import ./state { State }
import ./steps

// A proposal as its form has it, with times as the clocks at the house show them.
pub data Request {
  note: Note = "",
  stretch: Stretch,
  patch: Offer?,
  replacement: Offer?,
  day: time.Date,
  off_from: time.TimeOfDay,
  back_by: time.TimeOfDay,
}

export query current(user: User, db: State, id: Text) -> Request? {
  request_in(access.job_to_run(db, user, id))
}

pub type Forecast = goes_back_to(names: List<Text>) | unsendable(reason: Text)

// Tries a revision on a copy of the job, so that its form can say what sending it would do.
export query would_clear(user: User, db: State, now: Now, id: Text, request: Request) -> Forecast {
  found = access.job_to_run(db, user, id)
  var trial = copy found
  steps.propose(edit trial, proposal_from(request, found.clocks(), now), now) catch refusal {
    return :unsendable(refusal.message)
  }

  cleared = found.details.parties().filter(party => events.lost_answer(found, trial, party))
  :goes_back_to(
    with_owner_once(cleared).map(party => account.name_of(db, found.details.person(party)))
  )
}

export mutation send(
  user: User,
  edit db: State,
  edit tx: Tx,
  id: Text,
  change: Edit<Request?>,
) -> Request? {
  spec was = access.job_run_by(old db, user, id)

  // A valid request from an up-to-date form is accepted, and saved as it was typed.
  claim every typed: Request {
    if was is some(job) and identical(change, Edit.of(request_in(job), some(typed))) {
      succeeds
          == (as_typed(typed, job.clocks(), (old tx).now) is some(plan)
            and steps.is_valid_revision(job, plan, (old tx).now))
        and if succeeds {
          db.live_job(id)?.proposal == as_typed(typed, job.clocks(), (old tx).now)
        }
    }
  }

  found = access.job_to_run(db, user, id)
  steps.check_is_open(found)
  revised = edited(found, change, tx.now)
  var saved = copy found
  steps.propose(edit saved, revised, tx.now)
  event = Event.proposed(found.proposal, revised, events.cleared(found, saved))
  saving.save_change(edit db, edit tx, id, found, saved, event)
  request_in(saved)
}

fn edited(saved: Job, change: Edit<Request?>, now: Moment) -> Proposal {
  request = change.over(request_in(saved)) else fail calls.invalid("Fill in the request first.")
  proposal_from(request, saved.clocks(), now)
}

fn request_in(saved: Job) -> Request? {
  Proposal { note, stretch, patch, replacement, shutoff } = try saved.proposal
  clocks = saved.clocks()
  (off, back) = (clocks.to_local(shutoff.off_from), clocks.to_local(shutoff.back_by))
  Request {
    note,
    stretch,
    patch,
    replacement,
    day: off.date,
    off_from: off.time,
    back_by: back.time,
  }
}

fn proposal_from(request: Request, clocks: Zone, now: Moment) -> Proposal {
  claim if succeeds {
    as_typed(request, clocks, now) == result
  } else {
    as_typed(request, clocks, now) is none
  }

  Request { note, stretch, patch, replacement, day, off_from, back_by } = request
  if patch is none and replacement is none {
    fail calls.invalid("Offer a patch, a full replacement or both.")
  }

  if time.days_between(clocks.to_local(now).date, day) > 365 {
    fail calls.invalid("Choose a day within a year.", field: "day")
  }

  shutoff = Shutoff {
    off_from: moment_at(clocks, day, off_from) else fail calls.invalid(skipped, field: "off_from"),
    back_by: moment_at(clocks, day, back_by) else fail calls.invalid(skipped, field: "back_by"),
  }

  if not (fits(patch, shutoff) and fits(replacement, shutoff)) {
    fail calls.invalid(
      "Leave enough time after the shutoff for the longest option.",
      field: "back_by",
    )
  }

  Proposal { note, stretch, patch, replacement, shutoff }
}

const skipped = "The clocks skip that time when they go forward. Choose another."

// Returns none unless the request is for a day within a year and has an option, and each one fits
// in its shutoff.
spec fn as_typed(request: Request, clocks: Zone, now: Moment) -> Proposal? {
  Request { note, stretch, patch, replacement, day, .. } = request
  if day.day_number() > clocks.to_local(now).date.day_number() + 365 { return none }
  (off_from, back_by) =
    (try moment_at(clocks, day, request.off_from), try moment_at(clocks, day, request.back_by))
  shutoff = Shutoff { off_from, back_by }
  if patch is none and replacement is none { return none }
  if not fits(patch, shutoff) or not fits(replacement, shutoff) { return none }
  Proposal { note, stretch, patch, replacement, shutoff }
}

// When the clocks change, a repeated time counts the first time, and a skipped one has no moment.
fn moment_at(clocks: Zone, day: time.Date, of_day: time.TimeOfDay) -> Moment? {
  match clocks.to_moment(LocalTime { date: day, time: of_day }) {
    :unique(moment) | :ambiguous(moment, _) => moment
    :skipped(..) => none
  }
}
