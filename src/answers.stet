// What the boss, the owner and the tenants have said, and which of that outlasts a revision.
import server/store
import ../share/terms { Method, Reply, Terms }
import ../share/words { Party }
import ./proposal { Proposal }

// An answer keeps the terms that it was given to, so it can't be taken for a yes to anything else.
pub data Answer { terms: Terms, reply: Reply, giver_id: Text, given_at: Moment }
  where reply.fits(terms)

pub fn Answer.is_yes(self) -> Bool { @reply is not :no(_) }

// Someone who can do without water for six hours can do without it for two. But someone who said no
// to six is asked again.
pub fn Answer.holds_for(self, current: Terms) -> Bool {
  if @is_yes() and @terms is :shutoff(agreed) and current is :shutoff(planned) {
    return planned.shutoff == agreed.shutoff and planned.hours <= agreed.hours
  }

  @terms == current
}

// `tenants` is by user id.
pub data Answers {
  boss: Answer? = none,
  owner: Answer? = none,
  owner_at_home: Answer? = none,
  tenants: Map<Text, Answer> = Map(),
}

pub Answers is store.Row {
  version = 2

  // No release has kept a tenant's answer for the next one, so its giver is the job's tenant.
  fn upgrade(take old: AnswersV1) -> Answers {
    var answers = Answers { boss: old.boss, owner: old.owner }
    if old.tenant is some(answer) { answers.tenants[answer.giver_id] = answer }
    answers
  }
}

// As they were saved when a job had one tenant.
data AnswersV1 { boss: Answer? = none, owner: Answer? = none, tenant: Answer? = none }

pub AnswersV1 is store.Row

pub fn Answers.get(self, party: Party) -> Answer? {
  match party {
    :boss => @boss
    :owner => @owner
    :owner_at_home => @owner_at_home
    :tenant(id) => @tenants.get(id)
  }
}

pub fn Answers.set(edit self, party: Party, take answer: Answer) {
  match party {
    :boss => @boss = answer
    :owner => @owner = answer
    :owner_at_home => @owner_at_home = answer
    :tenant(id) => @tenants[id] = answer
  }
}

pub fn Answers.picked(self) -> Method? {
  if @owner?.reply is some(:pick(method)) { method } else { none }
}

// Returns the answers that a revision to this proposal doesn't touch.
pub fn Answers.surviving(self, revised: Proposal) -> Answers {
  claim every party: Party {
    if @get(party) is some(answer) and answer.holds_for(revised.terms_for(party)) {
      identical(result.get(party), @get(party))
    } else {
      result.get(party) is none
    }
  }

  Answers {
    boss: if_still_holds(@boss, revised.terms_for(:boss)),
    owner: if_still_holds(@owner, revised.terms_for(:owner)),
    owner_at_home: if_still_holds(@owner_at_home, revised.terms_for(:owner_at_home)),
    tenants: @tenants.filter((id, answer) => answer.holds_for(revised.terms_for(:tenant(id)))),
  }
}

fn if_still_holds(answer: Answer?, current: Terms) -> Answer? {
  if answer is some(given) and given.holds_for(current) { given } else { none }
}

// This is the table in NOTES.md, for any answers to one proposal and any revision of it.
pub proof fn a_revision_clears_just_what_it_touches(
  answers: Answers,
  was: Proposal,
  now: Proposal,
  household: Party,
) {
  require every party: Party {
    if answers.get(party) is some(answer) { answer.holds_for(was.terms_for(party)) }
  }

  spec kept = answers.surviving(now)
  spec same_work = now.stretch == was.stretch
    and (now.patch is none) == (was.patch is none)
    and (now.replacement is none) == (was.replacement is none)
  spec same_prices =
    now.patch?.price == was.patch?.price and now.replacement?.price == was.replacement?.price
  spec hours_are_covered = match answers.get(household) {
    some(Answer { reply: :yes, terms: :shutoff(agreed), .. }) => now.most_hours() <= agreed.hours
    else => now.most_hours() == was.most_hours()
  }

  spec same_outage = now.shutoff == was.shutoff and hours_are_covered

  claim if same_work { kept.boss == answers.boss } else { kept.boss is none }
  claim if same_work and same_prices { kept.owner == answers.owner } else { kept.owner is none }
  claim if household.is_household() {
    kept.get(household) == if same_outage { answers.get(household) } else { none }
  }
}
