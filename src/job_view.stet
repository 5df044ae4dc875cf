// A job as one person is shown it. This is where prices are left out for a tenant.
import ../share/contacts { Contacts }
import ../share/progress { Progress }
import ../share/terms { Hours, Method, Price, Reply, Shutoff, Stretch, Terms }
import ../share/words { Party, Seat }
import ./answers { Answer }
import ./job { Job, Stage }
import ./proposal { Proposal }

pub data OptionView { key method: Method, hours: Hours, price: Price?, last_yes: Moment }

pub type Verdict = waiting | yes | no(reason: Text?)
pub data ApprovalView { key party: Party, verdict: Verdict }

pub data RequestView {
  note: Text,
  stretch: Stretch,
  options: List<OptionView>,
  picked: Method?,
  shutoff: Shutoff,
  approvals: List<ApprovalView>,
}

// What someone is asked, and what they've said so far. They send it back with their answer.
pub data Question { job_id: Text, address: Text, terms: Terms, reply: Reply? }

// What the crew is to do. They send it back to start.
pub data WorkOrder {
  job_id: Text,
  address: Text,
  method: Method,
  stretch: Stretch,
  shutoff: Shutoff,
}

pub data JobView {
  key id: Text,
  address: Text,
  zone: Text,
  is_sample: Bool,
  seat: Seat,
  people: Contacts,
  stage: Stage,
  progress: Progress,
  request: RequestView?,
  question: Question?,
  order: WorkOrder?,
}

pub fn of(id: Str, job: Job, seat: Seat, people: Contacts) -> JobView {
  claim if seat is :tenant { has_no_prices(result) }
  claim names_the_holdouts(result, job)
  claim asks_about_what_it_shows(result)

  // Each of the three is asked for as long as the request is open, and Start is offered just when
  // the server would accept it.
  claim (result.question is not none)
    == (job.stage is :open and job.proposal is not none and seat is :boss | :owner | :tenant)
  claim every now: Moment {
    (result.progress.at(now) is :ready and result.order is not none)
      == (seat is :plumber | :boss and job.stage is :open and job.all_approvals_stand(now))
  }

  JobView {
    id,
    address: job.details.address,
    zone: job.zone,
    is_sample: job.is_sample,
    seat,
    people,
    stage: job.stage,
    progress: job.progress(),
    request: request_view(job, seat),
    question: open_question(id, job, seat),
    order: if seat.runs_job { work_order(id, job) } else { none },
  }
}

// That includes what others have typed, which might mention one.
pub spec fn has_no_prices(shown: JobView) -> Bool {
  shown.question?.terms is none | some(:shutoff(_))
    and if shown.request is some(request) {
      request.note == ""
        and request.options.all(option => option.price is none)
        and request.approvals.all(row => row.party is :tenant or row.verdict is not :no(some(_)))
    }
}

// Each of the three has a row, which says what they last said. Customers get only their own reason.
spec fn names_the_holdouts(shown: JobView, job: Job) -> Bool {
  rows = shown.request?.approvals else return job.proposal is none
  rows.map(row => row.party) == [Party.boss, :owner, :tenant] and every row in rows {
    match job.answers.get(row.party)?.reply {
      none => row.verdict is :waiting
      some(:no(reason)) => row.verdict == :no(
        if shown.seat is :owner | :tenant and shown.seat.party() != row.party {
          none
        } else {
          reason
        }
      )
      some(:yes | :pick(_)) => row.verdict is :yes
    }
  }
}

// The page draws the request, but it's the question that someone says yes to.
spec fn asks_about_what_it_shows(shown: JobView) -> Bool {
  terms = shown.question?.terms else return true
  request = shown.request else return false
  shown.question?.address == shown.address and match terms {
    :method(scope) => scope.stretch == request.stretch
      and scope.has_patch == request.options.any(option => option.method is :patch)
      and scope.has_replacement == request.options.any(option => option.method is :replacement)
    :price(quote) => quote.stretch == request.stretch
      and request.options.all(
        option => option.price is not none and option.price == quote.price(option.method)
      )
    :shutoff(outage) => outage.shutoff == request.shutoff
      and request.options.all(option => option.hours <= outage.hours)
  }
}

fn open_question(id: Str, job: Job, seat: Seat) -> Question? {
  if job.stage is not :open { return none }
  question(id, job, try job.proposal, try seat.party())
}

pub fn question(job_id: Str, job: Job, current: Proposal, party: Party) -> Question {
  Question {
    job_id,
    address: job.details.address,
    terms: current.terms_for(party),
    reply: job.answers.get(party)?.reply,
  }
}

pub fn work_order(job_id: Str, job: Job) -> WorkOrder? {
  Proposal { stretch, shutoff, .. } = try job.proposal
  WorkOrder {
    job_id,
    address: job.details.address,
    method: try job.answers.picked(),
    stretch,
    shutoff,
  }
}

fn request_view(job: Job, seat: Seat) -> RequestView? {
  current = try job.proposal
  RequestView {
    note: if seat.sees_prices { current.note } else { "" },
    stretch: current.stretch,
    options: Method.all.filter_map(method => option_view(current, method, seat)),
    picked: job.answers.picked(),
    shutoff: current.shutoff,
    approvals: Party.all.map(party => approval_view(party, job.answers.get(party), seat)),
  }
}

fn option_view(current: Proposal, method: Method, seat: Seat) -> OptionView? {
  offer = try current.offer(method)
  OptionView {
    method,
    hours: offer.hours,
    price: if seat.sees_prices { offer.price } else { none },
    last_yes: current.shutoff.last_yes(offer.hours),
  }
}

fn approval_view(party: Party, answer: Answer?, seat: Seat) -> ApprovalView {
  sees_reason = seat.is_staff or seat.party() == party
  verdict: Verdict = match answer?.reply {
    none => :waiting
    some(:no(reason)) => :no(if sees_reason { reason } else { none })
    some(_) => :yes
  }

  ApprovalView { party, verdict }
}
