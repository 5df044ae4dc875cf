// The steps that a job can take, and why one is refused. access.stet says who may take each.
import calls
import ../share/terms { Hours, Reply, duration }
import ../share/words { Party }
import ./answers { Answer, Answers }
import ./deadlines
import ./job { Details, Job }
import ./proposal { Proposal }

pub fn check_is_open(job: Job) {
  match job.stage {
    :open => {}
    :started(_) => fail calls.invalid("Work has already started, so what was agreed is final.")
    :finished(_) => fail calls.invalid("This job is already finished.")
    :called_off => fail calls.invalid("This job has been called off.")
  }
}

// Returns the proposal that's open for answers.
pub fn open_proposal(job: Job) -> Proposal {
  check_is_open(job)
  job.proposal else fail calls.invalid("No extra work has been requested yet.")
}

pub fn propose(edit job: Job, revised: Proposal, now: Moment) {
  claim succeeds == is_valid_revision(old job, revised, now)
  claim if succeeds { (old job).stage is :open and not job.has_expired(now) }
  claim if succeeds {
    identical(job, Job {
      ..old job,
      proposal: revised,
      answers: (old job).answers.surviving(revised),
    })
  }

  check_is_open(job)
  if job.proposal == revised {
    fail calls.invalid("Nothing has changed, so there's nothing to send.")
  }

  job.answers = job.answers.surviving(revised)
  job.proposal = revised
  if job.has_expired(now) {
    fail calls.invalid(
      "It's too late to finish by then. Choose a later time or day.",
      field: "back_by",
    )
  }
}

// It changes something, and there's time for the owner's pick, or for some option if it leaves no
// pick.
pub spec fn is_valid_revision(job: Job, revised: Proposal, now: Moment) -> Bool {
  after = Job { ..job, proposal: revised, answers: job.answers.surviving(revised) }
  job.stage is :open and job.proposal != revised and deadlines.has_time(after, now)
}

pub fn answer(
  edit job: Job,
  party: Party,
  reply: Reply,
  giver_id: Str,
  now: Moment,
) -> ignorable Answer {
  claim succeeds == is_valid_answer(old job, party, reply, now)

  asked = open_proposal(job).terms_for(party)
  if not reply.fits(asked) {
    fail calls.invalid("That isn't one of the choices you were offered.")
  }

  if party.is_household() and reply is :yes and job.has_expired(now) {
    fail calls.invalid("It's now too late for that shutoff. The plumber will offer a new time.")
  }

  given = Answer { terms: asked, reply, giver_id, given_at: now }
  job.answers.set(party, given)
  given
}

// Anyone can say no. A yes to the price is a pick, and only a household's can come too late.
pub spec fn is_valid_answer(job: Job, party: Party, reply: Reply, now: Moment) -> Bool {
  job.stage is :open and job.proposal is some(plan) and match reply {
    :no(_) => true
    :pick(method) => party is :owner and plan.offer(method) is not none
    :yes => party is :boss or (party.is_household() and not job.has_expired(now))
  }
}

pub fn start(edit job: Job, now: Moment) {
  claim succeeds == ((old job).stage is :open and (old job).all_approvals_stand(now))
  claim if succeeds {
    job == Job { ..old job, stage: :started(now) } and surprises_nobody(job, now)
  }

  _ = open_proposal(job)
  if job.has_expired(now) {
    fail calls.invalid("It's too late to get the water back in time. Offer a new shutoff.")
  }

  if job.details.parties().first_where(party => not job.approval_stands(party, now))
      is some(missing) {
    whom = if missing.is_household() { "every household" } else { "the {missing.seat().name}" }
    fail calls.invalid("Work can't start without a yes from {whom}.")
  }

  job.stage = :started(now)
}

// This says what would hurt each person, without using the rule for when an approval stands.
spec fn surprises_nobody(job: Job, now: Moment) -> Bool {
  job.proposal is some(plan)
    // The owner accepted this price, for this method on this stretch.
    and job.answers.owner is some(Answer { reply: :pick(method), terms: :price(quote), .. })
    and plan.offer(method) is some(offer)
    and quote.price(method) == offer.price
    and quote.stretch == plan.stretch
    // The boss approved that method there.
    and job.answers.boss is some(Answer { reply: :yes, terms: :method(scope), .. })
    and (if method is :patch { scope.has_patch } else { scope.has_replacement })
    and scope.stretch == plan.stretch
    // Someone was asked about the shutoff, and each of them agreed.
    and (job.details.asks_owner or not job.details.tenants.is_empty())
    and (not job.details.asks_owner
      or has_agreed(job.details.owner_id, job.answers.owner_at_home, plan, offer.hours, now))
    and every tenant in job.details.tenants {
      has_agreed(tenant.id, job.answers.tenants.get(tenant.id), plan, offer.hours, now)
    }
}

// The water is off for no longer than they themselves agreed to, and can be back when they expect.
spec fn has_agreed(user_id: Str, said: Answer?, plan: Proposal, hours: Hours, now: Moment) -> Bool {
  said is some(Answer { reply: :yes, terms: :shutoff(agreed), giver_id, .. })
    and giver_id == user_id
    and agreed.shutoff == plan.shutoff
    and hours <= agreed.hours
    and agreed.shutoff.off_from + duration(hours) <= agreed.shutoff.back_by
    and now + duration(hours) <= agreed.shutoff.back_by
}

pub fn finish(edit job: Job, now: Moment) {
  if job.stage is not :started(_) {
    check_is_open(job)
    fail calls.invalid("Work hasn't started yet.")
  }

  job.stage = :finished(now)
}

pub fn call_off(edit job: Job) {
  check_is_open(job)
  job.stage = :called_off
}

// A new owner or tenant isn't bound by what the last one said, and a typo can't be told from
// another house.
pub fn correct(edit job: Job, take details: Details) {
  spec was = (old job).details

  // An answer is kept just when the same person is still asked the same thing, at the same house.
  claim if succeeds {
    identical(job, Job { ..old job, details: old details, answers: job.answers })
  }

  claim if succeeds {
    every party: Party {
      is_kept = job.details.address == was.address
        and job.details.asks(party)
        and (party is :boss or job.details.person(party) == was.person(party))
      job.answers.get(party) == if is_kept { (old job).answers.get(party) } else { none }
    }
  }

  check_is_open(job)
  if details.address != job.details.address { job.answers = Answers {} }
  is_new_owner = details.owner_id != job.details.owner_id
  if is_new_owner { job.answers.owner = none }
  if is_new_owner or not details.asks_owner { job.answers.owner_at_home = none }
  job.answers.tenants.retain((id, _) => details.has_tenant(id))
  job.details = details
}
