// The people and the job that most scenes begin with. A scene starts just after 9:00 AM, UTC.
import calls { Edit, Seen }
import test_tabs { BrowserTab }
import time
import server/scenarios { TestClient }
import ../share/terms { Offer, Reply, Stretch }
import ./job { Details, let_to }
import ./job_view { JobView, Question, Verdict, WorkOrder }
import ./jobs
import ./people { invited }
import ./requests { Request }
import ./work

pub data Dig {
  id: Text,
  details: Details,
  boss: TestClient,
  plumber: TestClient,
  owner: TestClient,
  tenant: TestClient,
}

// Pete, who works for Bea, digs at a house that Olga owns and Tom rents.
pub fn open_dig(zone: Str = "UTC") -> Dig {
  ((plumber, plumber_id), (boss, boss_id)) = (invited("Pete", :plumber), invited("Bea", :boss))
  ((owner, owner_id), (tenant, tenant_id)) = (invited("Olga"), invited("Tom"))
  details = Details {
    address: "14 Alder Street",
    plumber_id,
    boss_id,
    owner_id,
    tenants: let_to([tenant_id]),
  }

  id = plumber.send(Server.jobs.open(zone, details))
  Dig { id, details, boss, plumber, owner, tenant }
}

pub fn clock(hour: Int, minute: Int = 0) -> time.TimeOfDay {
  time.TimeOfDay.of(hour, minute, 0) else panic("no such time")
}

pub fn usual_request() -> Request {
  Request {
    note: "Rusted through. Parts alone are $700.",
    stretch: Stretch { start: 12, end: 30, length: 60 },
    patch: Offer { price: 1850, hours: 2 },
    replacement: Offer { price: 6400, hours: 6 },
    day: time.Date { year: 2027, month: 3, day: 1 },
    off_from: clock(12),
    back_by: clock(20),
  }
}

pub fn revise(dig: Dig, request: Request) {
  was = dig.plumber.send(Server.requests.current(dig.id))
  _ = dig.plumber.send(Server.requests.send(dig.id, Edit.of(was, some(request))))
}

pub fn correct(person: TestClient, dig: Dig, details: Details) {
  _ = person.send(Server.jobs.correct(dig.id, Edit.of(dig.details, details)))
}

pub fn requested_dig() -> Dig {
  dig = open_dig()
  revise(dig, usual_request())
  dig
}

// The same, with the usual request, at a house where Nell is a tenant too. It returns her as well.
pub fn requested_duplex(asks_owner: Bool = false) -> (Dig, TestClient) {
  (house, (neighbor, neighbor_id)) = (open_dig(), invited("Nell"))
  dig = Dig { ..house, details: Details { ..with_tenant(house.details, neighbor_id), asks_owner } }
  correct(dig.plumber, house, dig.details)
  revise(dig, usual_request())
  (dig, neighbor)
}

pub fn with_tenant(details: Details, id: Str) -> Details {
  Details { ..details, tenants: details.tenants + let_to([id]) }
}

pub fn seen_by(person: TestClient, dig: Dig) -> JobView { person.send(Server.jobs.one(dig.id)) }

pub fn question_for(person: TestClient, dig: Dig) -> Seen<Question> {
  Seen.of(seen_by(person, dig).questions.first() else panic("they aren't being asked"))
}

pub fn say(person: TestClient, dig: Dig, reply: Reply) {
  person.send(Server.work.answer(question_for(person, dig), reply))
}

// This is the owner's second question, on a job that has the tick.
pub fn shutoff_question(owner: TestClient, dig: Dig) -> Seen<Question> {
  Seen.of(seen_by(owner, dig).questions.get(1) else panic("they aren't being asked"))
}

pub fn say_at_home(owner: TestClient, dig: Dig, reply: Reply) {
  owner.send(Server.work.answer(shutoff_question(owner, dig), reply))
}

// All three say yes, and the owner picks the patch.
pub fn approve(dig: Dig) {
  say(dig.tenant, dig, :yes)
  say(dig.owner, dig, :pick(:patch))
  say(dig.boss, dig, :yes)
}

pub fn approved_dig() -> Dig {
  dig = requested_dig()
  approve(dig)
  dig
}

pub fn order_of(dig: Dig) -> Seen<WorkOrder> {
  Seen.of(seen_by(dig.plumber, dig).order else panic("the owner hasn't picked"))
}

// The boss's, the owner's and then each household's.
pub fn verdicts(dig: Dig) -> List<Verdict> {
  request = seen_by(dig.plumber, dig).request else panic("there's no request")
  request.approvals.map(approval => copy approval.verdict)
}

pub fn job_tab(person: TestClient, dig: Dig) -> BrowserTab { person.open_tab("/jobs/{dig.id}") }
