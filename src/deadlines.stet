// Proves that the deadlines which people are shown are the real ones, neither early nor late.
// Nothing calls this code.
import ../share/contacts { Contacts }
import ../share/terms { Method, Reply }
import ../share/words { Party, Seat }
import ./job { Job }
import ./job_rules
import ./job_view
import ./steps

const micros_in_a_tenth_of_an_hour = 360_000_000

// Whether this option, if it's begun now, gets the water back in time. It's worked out without
// `last_yes` or `duration`, so that one slip can't change both.
spec fn gets_water_back(job: Job, method: Method, now: Moment) -> Bool {
  job.proposal is some(plan)
    and plan.offer(method) is some(offer)
    and max(now, plan.shutoff.off_from).micros() + offer.hours.units * micros_in_a_tenth_of_an_hour
      <= plan.shutoff.back_by.micros()
}

// The owner has picked this option, or none yet.
spec fn is_in_play(job: Job, method: Method) -> Bool {
  if job.answers.owner?.reply is some(:pick(picked)) { picked == method }
}

pub spec fn has_time(job: Job, now: Moment) -> Bool {
  any method: Method {
    is_in_play(job, method) and gets_water_back(job, method, now)
  }
}

// Each option is shown with the last moment at which it still gets the water back.
pub proof fn the_moment_shown_is_exact(
  id: Str,
  job: Job,
  reader_id: Str,
  seat: Seat,
  people: Contacts,
  now: Moment,
) {
  spec options = job_view.of(id, job, reader_id, seat, people).request?.options else []

  claim every option in options {
    (now <= option.last_yes) == gets_water_back(job, option.method, now)
  }

  claim every method: Method {
    if gets_water_back(job, method, now) { options.any(option => option.method == method) }
  }
}

// A request is shown as expired exactly when no option that's in play gets the water back.
pub proof fn nothing_expires_early(
  id: Str,
  job: Job,
  reader_id: Str,
  seat: Seat,
  people: Contacts,
  now: Moment,
) {
  require job_rules.has_only_current_answers(job)  // That's true of every saved job.

  claim (job_view.of(id, job, reader_id, seat, people).progress.at(now) is :expired)
    == (job.stage is :open and job.proposal is not none and not has_time(job, now))
}

// Whatever has been said so far, everyone's yeses in any order let work start up to the moment
// that's shown, and not after it.
pub fn a_yes_by_the_moment_shown_starts_the_work(
  id: Str,
  job: Job,
  reader_id: Str,
  seat: Seat,
  people: Contacts,
  row: Int,
  order: [Party],
  now: Moment,
) -> Bool fails nothing {
  claim result

  request = job_view.of(id, job, reader_id, seat, people).request else return true
  option = request.options.get(row) else return true
  if job.stage is not :open { return true }
  if request.picked is some(picked) and picked != option.method { return true }
  if not job.details.parties().all(party => order.has(party)) { return true }

  starts_after_yeses(job, option.method, order, now) == (now <= option.last_yes)
}

fn starts_after_yeses(take job: Job, method: Method, order: [Party], now: Moment) -> Bool {
  proved require job.stage is :open and is_in_play(job, method)
  proved require job.proposal is some(plan) and plan.offer(method) is not none
  proved require every party: Party {
    if job.details.asks(party) { order.has(party) }
  }

  claim result == gets_water_back(old job, method, now)

  {
    for done, party in order {
      invariant identical(job, Job { ..old job, answers: job.answers }) and is_in_play(job, method)
      invariant every earlier in order[..done] { has_said_yes(job, earlier, method) }

      say_yes(edit job, party, method, now)
    }

    steps.start(edit job, now)
  } catch _ {
    return false
  }

  true
}

spec fn has_said_yes(job: Job, party: Party, method: Method) -> Bool {
  job.proposal is some(plan)
    and job.answers.get(party) is some(answer)
    and answer.terms == plan.terms_for(party)
    and answer.giver_id == job.details.person(party)
    and answer.reply == if party is :owner { Reply.pick(method) } else { :yes }
}

fn say_yes(edit job: Job, party: Party, method: Method, now: Moment) {
  reply: Reply = if party is :owner { :pick(method) } else { :yes }
  giver_id = job.details.person(party)
  steps.answer(edit job, party, reply, giver_id, now)
}
