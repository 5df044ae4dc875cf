// A job as one person is shown it. This is where prices are left out for a tenant.
import ../share/approvals { ApprovalView, Verdict }
import ../share/contacts { Contacts }
import ../share/progress { Progress }
import ../share/terms { Hours, Method, Price, Reply, Shutoff, Stretch, Terms }
import ../share/words { Party, Seat }
import ./answers { Answer }
import ./job { Job, Stage }
import ./privacy
import ./proposal { Proposal }

pub data OptionView { key method: Method, hours: Hours, price: Price?, last_yes: Moment }

pub data RequestView {
  note: Text,
  stretch: Stretch,
  options: List<OptionView>,
  picked: Method?,
  shutoff: Shutoff,
  approvals: List<ApprovalView>,
}

// What someone is asked, and what they've said so far. They send it back with their answer.
pub data Question { job_id: Text, address: Text, key party: Party, terms: Terms, reply: Reply? }

// What the crew is to do. They send it back to start.
pub data WorkOrder {
  job_id: Text,
  address: Text,
  method: Method,
  stretch: Stretch,
  shutoff: Shutoff,
}

pub data JobView {
  key id: Text,
  address: Text,
  zone: Text,
  is_sample: Bool,
  seat: Seat,
  people: Contacts,
  stage: Stage,
  progress: Progress,
  request: RequestView?,
  questions: List<Question>,
  order: WorkOrder?,
}

pub fn of(id: Str, job: Job, reader_id: Str, seat: Seat, people: Contacts) -> JobView {
  claim if seat is :tenant { has_no_prices(result, reader_id) }
  claim names_the_holdouts(result, job, reader_id)
  claim every asked in result.questions { asks_about_what_it_shows(result, asked) }

  // Each party is asked for as long as the request is open, and Start is offered just when
  // the server would accept it.
  claim every party: Party {
    result.questions.any(it => it.party == party)
      == (job.stage is :open
        and job.proposal is not none
        and job.details.asks(party)
        and party.is_answered_by(reader_id, seat))
  }

  claim every now: Moment {
    (result.progress.at(now) is :ready and result.order is not none)
      == (seat is :plumber | :boss and job.stage is :open and job.all_approvals_stand(now))
  }

  JobView {
    id,
    address: job.details.address,
    zone: job.zone,
    is_sample: job.is_sample,
    seat,
    people,
    stage: job.stage,
    progress: job.progress(),
    request: request_view(job, reader_id, seat),
    questions: open_questions(id, job, reader_id, seat),
    order: if seat.runs_job { work_order(id, job) } else { none },
  }
}

// That includes what others have typed, which might mention one.
pub spec fn has_no_prices(shown: JobView, reader_id: Str) -> Bool {
  shown.questions.all(it => it.terms is :shutoff(_) and it.party == :tenant(reader_id))
    and if shown.request is some(request) {
      request.note == ""
        and request.options.all(option => option.price is none)
        and request.approvals.all(
          row => row.party == :tenant(reader_id) or row.verdict is not :no(some(_))
        )
    }
}

// Each party has a row, which says what they last said. Customers get only their own reason.
spec fn names_the_holdouts(shown: JobView, job: Job, reader_id: Str) -> Bool {
  rows = shown.request?.approvals else return job.proposal is none
  rows.map(row => row.party) == job.details.parties() and every row in rows {
    match job.answers.get(row.party)?.reply {
      none => row.verdict is :waiting
      some(:no(reason)) => row.verdict == :no(
        if shown.seat is :owner | :tenant and not row.party.is_answered_by(reader_id, shown.seat) {
          none
        } else {
          reason
        }
      )
      some(:yes | :pick(_)) => row.verdict is :yes
    }
  }
}

// The page draws the request, but it's the question that someone says yes to.
spec fn asks_about_what_it_shows(shown: JobView, asked: Question) -> Bool {
  request = shown.request else return false
  asked.address == shown.address and match asked.terms {
    :method(scope) => scope.stretch == request.stretch
      and scope.has_patch == request.options.any(option => option.method is :patch)
      and scope.has_replacement == request.options.any(option => option.method is :replacement)
    :price(quote) => quote.stretch == request.stretch
      and request.options.all(
        option => option.price is not none and option.price == quote.price(option.method)
      )
    :shutoff(outage) => outage.shutoff == request.shutoff
      and request.options.all(option => option.hours <= outage.hours)
  }
}

fn open_questions(id: Str, job: Job, reader_id: Str, seat: Seat) -> List<Question> {
  if job.stage is not :open { return [] }
  current = job.proposal else return []
  job.details.parties()
    .filter(party => party.is_answered_by(reader_id, seat))
    .map(party => question(id, job, current, party))
}

pub fn question(job_id: Str, job: Job, current: Proposal, party: Party) -> Question {
  Question {
    job_id,
    address: job.details.address,
    party,
    terms: current.terms_for(party),
    reply: job.answers.get(party)?.reply,
  }
}

pub fn work_order(job_id: Str, job: Job) -> WorkOrder? {
  Proposal { stretch, shutoff, .. } = try job.proposal
  WorkOrder {
    job_id,
    address: job.details.address,
    method: try job.answers.picked(),
    stretch,
    shutoff,
  }
}

fn request_view(job: Job, reader_id: Str, seat: Seat) -> RequestView? {
  current = try job.proposal
  RequestView {
    note: if seat.sees_prices { current.note } else { "" },
    stretch: current.stretch,
    options: Method.all.filter_map(method => option_view(current, method, seat)),
    picked: job.answers.picked(),
    shutoff: current.shutoff,
    approvals: job.details.parties()
      .map(party => approval_view(party, job.answers.get(party), reader_id, seat)),
  }
}

fn option_view(current: Proposal, method: Method, seat: Seat) -> OptionView? {
  offer = try current.offer(method)
  OptionView {
    method,
    hours: offer.hours,
    price: if seat.sees_prices { offer.price } else { none },
    last_yes: current.shutoff.last_yes(offer.hours),
  }
}

fn approval_view(party: Party, answer: Answer?, reader_id: Str, seat: Seat) -> ApprovalView {
  sees_reason = seat.is_staff or party.is_answered_by(reader_id, seat)
  verdict: Verdict = match answer?.reply {
    none => :waiting
    some(:no(reason)) => :no(if sees_reason { reason } else { none })
    some(_) => :yes
  }

  ApprovalView { party, verdict }
}

// privacy.stet needs this.
pub proof fn a_tenant_is_shown_alike(id: Str, a: Job, b: Job, reader_id: Str) {
  require privacy.jobs_are_alike(a, b, reader_id)

  claim request_view(a, reader_id, :tenant) == request_view(b, reader_id, :tenant)
  claim open_questions(id, a, reader_id, :tenant) == open_questions(id, b, reader_id, :tenant)
  claim a.progress() == b.progress()
}
