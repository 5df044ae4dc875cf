// These tests break each rule in `State.rules` on purpose. The mutations never do, so nothing else
// would notice if a rule were weakened or removed.
import ../share/words { Party }
import ./answers { Answers }
import ./helpers/values {
  all_yes, answer_by, at_hour, dearer_patch, id_for, let_to, usual_job, usual_proposal,
}
import ./job { Details }
import ./proposal { Proposal }

// Only this module can build one.
pub fn empty_state() -> State { State {} }

// Returns the name of the rule that a change breaks, or "". A user's id is their role, or else
// they're a customer.
fn rule_broken(user_id: Str, before: State, after: State, hour: Int = 10) -> Text {
  role = Role.from_name(user_id) else :customer
  var tx = saved_state.fake_tx(user_id, at_hour(hour), role.rank())
  saved_state.run_rules(before, after, edit tx)
  if tx.broken_rule is some(broken) { "{broken.text()}" } else { "" }
}

// The rule about `event` is tested late, so a change that breaks an earlier one can leave it out.
fn change_job(
  user_id: Str,
  was: Job?,
  changed: Job,
  event: Event = :opened,
  hour: Int = 10,
) -> Text {
  change_with_entry(user_id, was, changed, Entry { event, user_id, at: at_hour(hour) }, hour)
}

fn change_with_entry(user_id: Str, was: Job?, changed: Job, entry: Entry, hour: Int) -> Text {
  var before = State {}
  if was is some(saved) { before.save_job("1", saved) }
  var after = copy before
  after.save_job("1", changed)
  after.history.put(("1", "a"), Private("1", entry))
  rule_broken(user_id, before, after, hour)
}

fn opening() -> Entry { Entry { event: :opened, user_id: "boss", at: at_hour(10) } }

fn started(job: Job) -> Job { Job { ..job, stage: :started(at_hour(10)) } }

fn dearer() -> Proposal { Proposal { ..usual_proposal(), patch: dearer_patch } }

fn repriced(job: Job) -> Job { Job { ..job, proposal: dearer() } }

fn approved() -> Job { usual_job(all_yes()) }
fn waiting_on_owner() -> Job { usual_job(Answers { ..all_yes(), owner: none }) }

test "only staff can set someone else's name or phone" {
  var named = State {}
  if each(true, false) { named.names.put("ann", "Ann") } else { named.phones.put("ann", "555") }
  expect rule_broken(each("ann", "plumber"), State {}, named) == ""
  expect rule_broken("bo", State {}, named).contains("someone else's name")
}

test "staff open a job with no answers, and nobody removes one" {
  expect change_job("plumber", none, usual_job(Answers {})) == ""
  expect change_job("owner", none, usual_job(Answers {})).contains("staff open")
  expect change_job("boss", none, approved()).contains("staff open")
  sample = Job { ..approved(), is_sample: true }
  expect change_job("boss", none, sample, event: :made_up([])) == ""
  expect change_job("plumber", none, sample).contains("staff open")
  expect change_job("boss", sample, approved()).contains("work starts")
  var with_job = State {}
  with_job.save_job("1", approved())
  expect rule_broken("boss", with_job, State {}).contains("nobody removes")
}

test "a job's owner and tenants have no other place on it" {
  (blank, other) = (usual_job(Answers {}), each("plumber", "boss"))
  wrong = Job {
    ..blank,
    details: each(
      Details { ..blank.details, owner_id: other },
      Details { ..blank.details, tenants: let_to([other]) },
      Details { ..blank.details, tenants: let_to(["owner"]) },
    ),
  }

  expect change_job("boss", each(none, some(blank)), wrong).contains("no other place")
}

test "no sample person opens, changes or is put on a real job" {
  var before = State {}
  before.standings.put(each("plumber", "boss", "owner", "tenant"), Standing { is_sample: true })
  var after = copy before
  after.save_job("1", usual_job(Answers {}))
  expect rule_broken("boss", before, after).contains("no sample person")

  before.standings.put("boss", Standing { is_sample: true })
  before.save_job("1", approved())
  after.save_job("1", started(approved()))
  expect rule_broken("boss", before, after).contains("no sample person")
}

test "work starts only when every approval stands" {
  expect change_job("plumber", approved(), started(approved()), event: :started) == ""
  expect change_job("plumber", approved(), started(approved()), hour: 19).contains("work starts")
  expect change_job("boss", waiting_on_owner(), started(waiting_on_owner())).contains("work starts")
  skipping = Job { ..waiting_on_owner(), stage: :finished(at_hour(10)) }
  expect change_job("boss", waiting_on_owner(), skipping).contains("work starts")
}

test "what was agreed can't change once work has started" {
  working = started(approved())
  expect change_job("boss", working, started(repriced(waiting_on_owner()))).contains("was agreed")
}

test "only a job's plumber or a boss changes more than an answer" {
  expect change_job("owner", approved(), repriced(waiting_on_owner())).contains("plumber or a boss")
}

test "after a request, only a boss stops someone from being asked" {
  asked = usual_job(Answers {})
  (was, digging) = (copy asked.details, Job { ..asked, proposal: none })
  details = each(Details { ..was, owner_id: "new" }, Details { ..was, tenants: let_to(["new"]) })
  event = Event.corrected(was, details, [])
  expect change_job("plumber", digging, Job { ..digging, details }, event: event) == ""
  expect change_job("boss", asked, Job { ..asked, details }, event: event) == ""
  expect change_job("plumber", asked, Job { ..asked, details }).contains("only a boss stops")
  expect change_job("plumber", asked, digging).contains("only a boss stops")
}

test "nobody answers for someone else, or to other terms than the current ones" {
  picking = Event.answered(answer_by(:owner, :pick(:patch)))
  expect change_job("owner", waiting_on_owner(), approved(), event: picking, hour: 9) == ""
  forger = each("boss", "plumber", "tenant")
  expect change_job(forger, waiting_on_owner(), approved()).contains("nobody answers")
  expect change_job("owner", repriced(waiting_on_owner()), repriced(approved()))
    .contains("nobody answers")
}

test "no answer is kept for another address" {
  was = copy approved().details
  details = Details { ..was, address: "90 Birch Road" }
  (moved, event) = (
    Job { ..usual_job(Answers {}), details },
    Event.corrected(was, details, [:boss, :owner, :only_tenant]),
  )
  expect change_job("plumber", approved(), moved, event: event) == ""
  Answers { boss, owner, tenants, .. } = all_yes()
  answers = each(Answers { boss }, Answers { owner }, Answers { tenants })
  expect change_job("boss", approved(), Job { ..moved, answers }).contains("another address")
}

test "a change clears the answers that it touches, and no others" {
  repricing = Event.proposed(usual_proposal(), dearer(), [:owner])
  expect change_job("plumber", approved(), repriced(waiting_on_owner()), event: repricing) == ""
  sold = Job { ..approved(), details: Details { ..approved().details, owner_id: "buyer" } }
  for wrong in [repriced(approved()), repriced(usual_job(Answers {})), waiting_on_owner(), sold] {
    expect change_job("boss", approved(), wrong).contains("clears the answers")
  }
}

test "not even a sample is saved with an answer to other terms" {
  stale = each(repriced(approved()), Job { ..approved(), proposal: none })
  expect change_job("boss", none, Job { ..stale, is_sample: true }, event: :made_up([]))
    .contains("current proposal")
}

test "every change is in the history, which nobody rewrites" {
  var unrecorded = State {}, recorded = State {}
  unrecorded.save_job("1", usual_job(Answers {}))
  expect rule_broken("boss", State {}, unrecorded).contains("in its history")
  recorded.history.put(("1", "a"), Private("1", opening()))
  expect rule_broken("boss", recorded, State {}).contains("nobody rewrites")
}

test "an entry says truly who did what, and when" {
  blank = usual_job(Answers {})
  expect change_with_entry("boss", none, blank, opening(), 10) == ""
  expect change_with_entry("plumber", none, blank, opening(), 10).contains("says truly")
  expect change_with_entry("boss", none, blank, opening(), 11).contains("says truly")

  untruths: List<Event> = [
    :opened,
    :started,
    :finished,
    :called_off("Rain."),
    :made_up([]),
    :answered(answer_by(:boss, :yes)),
    :proposed(usual_proposal(), dearer(), []),
    :proposed(usual_proposal(), usual_proposal(), [:owner]),
    :proposed(none, dearer(), [:owner]),
    :corrected(blank.details, Details { ..blank.details, owner_id: "buyer" }, [:owner]),
  ]
  for untruth in untruths {
    expect change_job("plumber", approved(), repriced(waiting_on_owner()), event: untruth)
      .contains("says truly")
  }
}

// Repairs a job that has one line of history, and then makes any other edits.
fn repair(was: Job, changed: Job, event: Event, also: fn(edit State)) -> Text {
  var before = State {}
  before.save_job("1", was)
  before.history.put(("1", "a"), Private("1", opening()))
  var after = copy before
  after.mark_as_repair()
  after.save_job("1", changed)
  after.history.put(("1", "b"), Private("1", Entry { event, user_id: "", at: at_hour(10) }))
  also(edit after)
  rule_broken("", before, after)
}

test "a repair only clears an open job's answers, and says so" {
  (mended, line) = (waiting_on_owner(), Event.asked_again([:owner]))
  expect repair(approved(), mended, line, _ => {}) == ""
  for (was, changed, event) in [
    (approved(), repriced(mended), line),
    (approved(), started(mended), line),
    (approved(), started(approved()), Event.started),
    (started(approved()), started(mended), line),
    (mended, approved(), line),
    (approved(), mended, Event.proposed(usual_proposal(), usual_proposal(), [:owner])),
  ] {
    expect repair(was, changed, event, _ => {}).contains("a repair only")
  }

  expect repair(approved(), mended, line, (edit db) => match each(0..5) {
    0 => _ = db.history.remove(("1", "a"))
    1 => db.names.put("", "Nobody")
    2 => db.phones.put("", "555")
    3 => db.standings.put("owner", Standing { is_sample: true })
    else => db.samples = :put_away
  }).contains("a repair only")
}

test "a repair is held to the other rules, and nothing else can do what it does" {
  (mended, line) = (waiting_on_owner(), Event.asked_again([:owner]))
  expect repair(approved(), mended, :asked_again([:boss]), _ => {}).contains("says truly")
  expect repair(approved(), mended, line, (edit db) => { db.history.remove(("1", "b")) })
    .contains("in its history")
  expect repair(approved(), mended, line, (edit db) => { db.jobs.remove("1") })
    .contains("nobody removes")
  expect change_job(each("", "boss"), approved(), mended, event: line)
    .contains("clears the answers")
}

const neighbor = Party.tenant("neighbor")

// It asks the owner and two tenants about the shutoff, and everyone has said yes.
fn duplex() -> Job {
  var job = approved()
  job.details = Details { ..job.details, tenants: let_to(["tenant", "neighbor"]), asks_owner: true }
  for party in [Party.owner_at_home, neighbor] { job.answers.set(party, answer_by(party, :yes)) }
  job
}

fn unanswered_by(party: Party, take job: Job) -> Job {
  if party is :tenant(id) {
    job.answers.tenants.swap_remove(id)
  } else {
    job.answers.owner_at_home = none
  }

  job
}

// The duplex's details once this household is no longer asked.
fn details_without(party: Party) -> Details {
  was = copy duplex().details
  if party is :tenant(_) {
    Details { ..was, tenants: let_to(["tenant"]) }
  } else {
    Details { ..was, asks_owner: false }
  }
}

test "work waits for each household's own yes" {
  party = each(Party.owner_at_home, neighbor)
  expect change_job("plumber", duplex(), started(duplex()), event: :started) == ""
  waiting = unanswered_by(party, duplex())
  expect change_job("boss", waiting, started(waiting)).contains("work starts")

  var borrowed = copy waiting
  borrowed.answers.set(party, answer_by(:tenant("tenant"), :yes))
  expect change_job("boss", borrowed, started(borrowed)).contains("work starts")
  expect change_job("tenant", waiting, borrowed).contains("nobody answers")
  event = events.answering(party, answer_by(party, :yes))
  expect change_job(id_for(party), waiting, duplex(), event: event, hour: 9) == ""
}

test "a plumber can add a household, but only a boss removes one, and its answer goes too" {
  party = each(Party.owner_at_home, neighbor)
  (all, fewer) = (copy duplex().details, details_without(party))
  (waiting, smaller) =
    (unanswered_by(party, duplex()), Job { ..unanswered_by(party, duplex()), details: fewer })
  expect change_job("plumber", smaller, waiting, event: :corrected(fewer, all, [])) == ""
  expect change_job("boss", duplex(), smaller, event: :corrected(all, fewer, [])) == ""
  expect change_job("plumber", each(duplex(), waiting), smaller).contains("only a boss stops")
  expect change_job("boss", duplex(), Job { ..duplex(), details: fewer })
    .contains("clears the answers")
  expect change_job("boss", duplex(), waiting).contains("clears the answers")
}

test "a new owner isn't left with the last one's yes to the shutoff" {
  var sold = duplex()
  sold.details.owner_id = "buyer"
  sold.answers.owner = none
  expect change_job("boss", duplex(), sold).contains("clears the answers")
}

test "a second tenant is held to the same rules as the first" {
  blank = Job { ..duplex(), answers: Answers {} }
  doubled = let_to(["tenant", each("tenant", "owner", "plumber", "boss")])
  expect change_job("boss", none, Job {
    ..blank,
    details: Details { ..blank.details, tenants: doubled },
  }).contains("no other place")

  var before = State {}
  before.standings.put("neighbor", Standing { is_sample: true })
  var after = copy before
  after.save_job("1", blank)
  expect rule_broken("boss", before, after).contains("no sample person")

  unasked = Job { ..duplex(), details: details_without(neighbor), is_sample: true }
  expect change_job("boss", none, unasked, event: :made_up([])).contains("current proposal")
}
