// A job as one person is shown it. This is where prices are left out for a tenant.
import ../share/progress { Progress }
import ../share/terms { Hours, Method, Price, Shutoff, Stretch }
import ../share/words { Party, Seat }
import ./answers { Answer }
import ./job { Job, Stage }
import ./proposal { Proposal }

pub data Contact { name: Text }
pub data Contacts { plumber: Contact, boss: Contact, owner: Contact, tenant: Contact }

pub data OptionView { key method: Method, hours: Hours, price: Price?, last_yes: Moment }

pub type Verdict = waiting | yes | no(reason: Text?)
pub data ApprovalView { key party: Party, verdict: Verdict }

pub data RequestView {
  note: Text,
  stretch: Stretch,
  options: List<OptionView>,
  picked: Method?,
  shutoff: Shutoff,
  approvals: List<ApprovalView>,
}

pub data JobView {
  key id: Text,
  address: Text,
  zone: Text,
  seat: Seat,
  people: Contacts,
  stage: Stage,
  progress: Progress,
  request: RequestView?,
}

pub fn of(id: Str, job: Job, seat: Seat, people: Contacts) -> JobView {
  JobView {
    id,
    address: job.details.address,
    zone: job.zone,
    seat,
    people,
    stage: job.stage,
    progress: job.progress(),
    request: request_view(job, seat),
  }
}

fn request_view(job: Job, seat: Seat) -> RequestView? {
  current = try job.proposal
  RequestView {
    note: if seat.sees_prices { current.note } else { "" },
    stretch: current.stretch,
    options: Method.all.filter_map(method => option_view(current, method, seat)),
    picked: job.answers.picked(),
    shutoff: current.shutoff,
    approvals: Party.all.map(party => approval_view(party, job.answers.get(party), seat)),
  }
}

fn option_view(current: Proposal, method: Method, seat: Seat) -> OptionView? {
  offer = try current.offer(method)
  OptionView {
    method,
    hours: offer.hours,
    price: if seat.sees_prices { offer.price } else { none },
    last_yes: current.shutoff.last_yes(offer.hours),
  }
}

fn approval_view(party: Party, answer: Answer?, seat: Seat) -> ApprovalView {
  sees_reason = seat.is_staff or seat.party() == party
  verdict: Verdict = match answer?.reply {
    none => :waiting
    some(:no(reason)) => :no(if sees_reason { reason } else { none })
    some(_) => :yes
  }

  ApprovalView { party, verdict }
}
