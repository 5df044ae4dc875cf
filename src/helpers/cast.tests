// The people and the job that most scenes begin with. A scene starts just after 9:00 AM, UTC.
import calls { Edit, Seen }
import time
import server/scenarios { TestClient, wait }
import ../../share/approvals { Verdict }
import ../../share/progress { Progress }
import ../../share/terms { Offer, Reply, Stretch }
import ../job { Details }
import ../job_view { JobView, Question, WorkOrder }
import ../jobs
import ../proposal { Proposal }
import ../requests { Request }
import ../work
import ./accounts { invited, rename }
import ./values { dearer_patch, let_to, usual_proposal }

pub data Dig {
  id: Text,
  details: Details,
  boss: TestClient,
  plumber: TestClient,
  owner: TestClient,
  tenant: TestClient,
}

// Pete, who works for Bea, digs at a house that Olga owns and Tom rents.
pub fn open_dig(zone: Str = "UTC") -> Dig {
  ((plumber, plumber_id), (boss, boss_id)) = (invited("Pete", :plumber), invited("Bea", :boss))
  ((owner, owner_id), (tenant, tenant_id)) = (invited("Olga"), invited("Tom"))
  details = Details {
    address: "14 Alder Street",
    plumber_id,
    boss_id,
    owner_id,
    tenants: let_to([tenant_id]),
  }

  id = plumber.send(Server.jobs.open(zone, details))
  Dig { id, details, boss, plumber, owner, tenant }
}

pub fn clock(hour: Int, minute: Int = 0) -> time.TimeOfDay {
  time.TimeOfDay.of(hour, minute, 0) else panic("no such time")
}

pub fn usual_request() -> Request {
  Request {
    note: "Rusted through. Parts alone are $700.",
    stretch: Stretch { start: 12, end: 30, length: 60 },
    patch: Offer { price: 1850, hours: 2 },
    replacement: Offer { price: 6400, hours: 6 },
    day: time.Date { year: 2027, month: 3, day: 1 },
    off_from: clock(12),
    back_by: clock(20),
  }
}

pub fn dearer_request() -> Request { Request { ..usual_request(), patch: dearer_patch } }

pub fn revise(dig: Dig, request: Request) {
  was = dig.plumber.send(Server.requests.current(dig.id))
  _ = dig.plumber.send(Server.requests.send(dig.id, Edit.of(was, some(request))))
}

pub fn correct(person: TestClient, dig: Dig, details: Details) {
  _ = person.send(Server.jobs.correct(dig.id, Edit.of(dig.details, details)))
}

pub fn requested_dig() -> Dig {
  dig = open_dig()
  revise(dig, usual_request())
  dig
}

// The same, with the usual request, at a house where Nell is a tenant too. It returns her as well.
pub fn requested_duplex(asks_owner: Bool = false) -> (Dig, TestClient) {
  (house, (neighbor, neighbor_id)) = (open_dig(), invited("Nell"))
  dig = Dig { ..house, details: Details { ..with_tenant(house.details, neighbor_id), asks_owner } }
  correct(dig.plumber, house, dig.details)
  revise(dig, usual_request())
  (dig, neighbor)
}

// It has the tick, and no request yet.
pub fn ticked_dig() -> Dig {
  house = open_dig()
  dig = Dig { ..house, details: Details { ..house.details, asks_owner: true } }
  correct(dig.plumber, house, dig.details)
  dig
}

// Opens a job with eight tenants who have these names, and sends the usual request.
pub fn eight_households(names: [Text]) -> (Dig, List<TestClient>) {
  cast = open_dig()
  tenants = List.filled_by(8, i => invited("T{i}"))
  for i, name in names { rename(tenants[i].0, name) }
  details = Details { ..cast.details, tenants: let_to(tenants.map(it => copy it.1)) }
  (another_dig(cast, details, :requested), tenants.map(it => copy it.0))
}

pub fn with_tenant(details: Details, id: Str) -> Details {
  Details { ..details, tenants: details.tenants + let_to([id]) }
}

pub fn seen_by(person: TestClient, dig: Dig) -> JobView { person.send(Server.jobs.one(dig.id)) }

pub fn question_for(person: TestClient, dig: Dig) -> Seen<Question> {
  Seen.of(seen_by(person, dig).questions.first() else panic("they aren't being asked"))
}

pub fn say(person: TestClient, dig: Dig, reply: Reply) {
  person.send(Server.work.answer(question_for(person, dig), reply))
}

// This is the owner's second question, on a job that has the tick.
pub fn shutoff_question(owner: TestClient, dig: Dig) -> Seen<Question> {
  Seen.of(seen_by(owner, dig).questions.get(1) else panic("they aren't being asked"))
}

pub fn say_at_home(owner: TestClient, dig: Dig, reply: Reply) {
  owner.send(Server.work.answer(shutoff_question(owner, dig), reply))
}

// All three say yes, and the owner picks the patch.
pub fn approve(dig: Dig) {
  say(dig.tenant, dig, :yes)
  say(dig.owner, dig, :pick(:patch))
  say(dig.boss, dig, :yes)
}

pub fn approved_dig() -> Dig {
  dig = requested_dig()
  approve(dig)
  dig
}

// It's approved, and all of its mail has gone.
pub fn settled_dig() -> Dig {
  dig = approved_dig()
  wait(20s)
  dig
}

pub type Step = opened | requested | approved | started | finished | called_off

// The plumber of `first` opens another job with these details, and its people take it this far.
pub fn another_dig(first: Dig, details: Details, step: Step) -> Dig {
  dig = Dig { ..first, details, id: first.plumber.send(Server.jobs.open("UTC", details)) }
  if step is not :opened { revise(dig, usual_request()) }
  if step is not :opened | :requested { approve(dig) }
  if step is :started | :finished { dig.plumber.send(Server.work.start(order_of(dig))) }
  if step is :finished { dig.plumber.send(Server.work.finish(dig.id)) }
  if step is :called_off { dig.plumber.send(Server.work.call_off(dig.id, "Rain.")) }
  dig
}

pub fn saved_details(dig: Dig) -> Details { dig.boss.send(Server.jobs.details_of(dig.id)) }

pub fn order_of(dig: Dig) -> Seen<WorkOrder> {
  Seen.of(seen_by(dig.plumber, dig).order else panic("the owner hasn't picked"))
}

// The boss's, the owner's and then each household's.
pub fn verdicts(dig: Dig) -> List<Verdict> {
  request = seen_by(dig.plumber, dig).request else panic("there's no request")
  request.approvals.map(approval => copy approval.verdict)
}

pub fn is_ready_until_six(dig: Dig) -> Bool {
  seen_by(dig.boss, dig).progress
    == Progress { status: :ready, expires_at: time.parse("2027-03-01T18:00:00Z") }
}

// Each heading in their history and then its facts, newest first.
pub fn history_for(person: TestClient, dig: Dig) -> List<Text> {
  person.send(Server.jobs.history(dig.id))
    .flat_map(line => ["{line.who} {line.story.action}"] + line.story.facts)
}

// Everything that can be asked or done about one job.
pub fn replies_about(person: TestClient, dig: Dig, id: Str) -> List<(Int, Text)> {
  question = Question { ..question_for(dig.boss, dig).value, job_id: id }
  Proposal { stretch, shutoff, .. } = usual_proposal()
  order = WorkOrder { job_id: id, address: dig.details.address, method: :patch, stretch, shutoff }
  replies = [
    person.post_call(Server.jobs.one(id)),
    person.post_call(Server.jobs.history(id)),
    person.post_call(Server.jobs.details_of(id)),
    person.post_call(Server.jobs.correct(id, Edit.of(dig.details, dig.details))),
    person.post_call(Server.requests.current(id)),
    person.post_call(Server.requests.would_clear(id, usual_request())),
    person.post_call(Server.requests.send(id, Edit.of(none, some(usual_request())))),
    person.post_call(Server.work.answer(Seen.of(question), :no("No."))),
    person.post_call(Server.work.start(Seen.of(order))),
    person.post_call(Server.work.finish(id)),
    person.post_call(Server.work.call_off(id, "Rain.")),
  ]
  replies.map(reply => (reply.status(), copy reply.body))
}
