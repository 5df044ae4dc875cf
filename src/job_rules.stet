// How a saved job may change. `State.rules` holds every mutation to these. They're written apart
// from steps.stet, so that one slip can't change both.
import ../share/words { Party }
import ./answers { Answer, Answers }
import ./events { AskedAgain, Entry }
import ./job { Details, Job }
import ./roles { Role }

// A job before and after a change, who made that, and when.
pub data JobChange { before: Job, after: Job, user_id: Text, rank: Int, now: Moment }

pub fn may_add(added: Job, rank: Int) -> Bool {
  if added.is_sample { return rank >= Role.boss.rank() }
  rank >= Role.plumber.rank() and added.stage is :open and added.answers == Answers {}
}

// A customer can act only as that, so in a second place they'd leave the job stuck.
pub fn has_each_customer_once(details: Details) -> Bool {
  Details { plumber_id, boss_id, owner_id, tenants, .. } = details
  owner_id != plumber_id
    and owner_id != boss_id
    and tenants.all(
      tenant => tenant.id != plumber_id
        and tenant.id != boss_id
        and tenant.id != owner_id
        and tenants.count(other => other == tenant) == 1
    )
}

// Those whom an earlier release put on the job may stay, though they can't see it.
pub fn adds_no_sample_person(
  was: Job?,
  changed: Job,
  user_id: Str,
  is_sample: fn(Str) -> Bool,
) -> Bool {
  Details { plumber_id, boss_id, owner_id, tenants, .. } = changed.details
  not is_sample(user_id)
    and (was?.details.plumber_id == plumber_id or not is_sample(plumber_id))
    and (was?.details.boss_id == boss_id or not is_sample(boss_id))
    and (was?.details.owner_id == owner_id or not is_sample(owner_id))
    and tenants.all(
      it => (was is some(earlier) and earlier.details.has_tenant(it.id)) or not is_sample(it.id)
    )
}

// Whether this is true of each party that has an answer.
fn all_answered(answers: Answers, holds: fn(Party, Answer) -> Bool) -> Bool {
  claim result == every party: Party {
    if answers.get(party) is some(answer) { holds(party, answer) }
  }

  (answers.boss is not some(of_boss) or holds(:boss, of_boss))
    and (answers.owner is not some(of_owner) or holds(:owner, of_owner))
    and (answers.owner_at_home is not some(at_home) or holds(:owner_at_home, at_home))
    and answers.tenants.all((id, answer) => holds(:tenant(id), answer))
}

// A screen shows each saved answer as it is, so one to other terms would pass for a yes to these,
// and one that's left from an earlier stay on the job would pass for a new one.
pub fn has_only_current_answers(job: Job) -> Bool {
  all_answered(
    job.answers,
    (party, answer) => job.details.asks(party)
      and (not party.is_household() or answer.giver_id == job.details.person(party))
      and job.proposal is some(current)
      and answer.holds_for(current.terms_for(party)),
  )
}

pub fn JobChange.moves_in_order(self) -> Bool {
  // Otherwise a sample's made-up answers could start real work.
  if @after.is_sample != @before.is_sample { return false }

  match (@before.stage, @after.stage) {
    (:open, :started(_)) => @before.all_approvals_stand(@now) and @changes_only_stage()
    (:open, :called_off) | (:started(_), :finished(_)) => true
    else => @before.stage == @after.stage
  }
}

pub fn JobChange.keeps_what_was_agreed(self) -> Bool {
  @before.stage is :open or @changes_only_stage()
}

fn JobChange.changes_only_stage(self) -> Bool { @after == Job { ..@before, stage: @after.stage } }

pub fn JobChange.is_by_someone_in_charge(self) -> Bool {
  @before.seat_of(@user_id, @rank) is some(:plumber | :boss)
    or @after == Job { ..@before, answers: @after.answers }
}

// Otherwise a plumber could swap someone who said no for someone who will say yes. Taking the
// request back would let him do the same.
pub fn JobChange.keeps_who_is_asked(self) -> Bool {
  if @before.proposal is none or @rank >= Role.boss.rank() { return true }
  @after.proposal is not none
    and @after.details.owner_id == @before.details.owner_id
    and (@after.details.asks_owner or not @before.details.asks_owner)
    and @before.details.tenants.all(tenant => @after.details.has_tenant(tenant.id))
}

pub fn JobChange.has_only_own_answers(self) -> Bool {
  all_answered(@after.answers, (party, answer) => @is_own_answer(party, answer))
}

fn JobChange.is_own_answer(self, party: Party, answer: Answer) -> Bool {
  if @before.answers.get(party) == answer { return true }
  answer.giver_id == @user_id
    and @after.seat_of(@user_id, @rank) is some(seat)
    and party.is_answered_by(@user_id, seat)
    and @after.proposal is some(current)
    and answer.terms == current.terms_for(party)
}

// The change that starts work changes nothing else, so with this, every yes that it starts on was
// given at the job's present address.
pub fn JobChange.takes_no_answer_elsewhere(self) -> Bool {
  @after.details.address == @before.details.address or @after.answers == Answers {}
}

pub fn JobChange.clears_just_what_it_touches(self) -> Bool {
  all_answered(
    @before.answers,
    (party, earlier) => not @before.details.asks(party) or @clears_if_touched(party, earlier),
  )
}

fn JobChange.clears_if_touched(self, party: Party, earlier: Answer) -> Bool {
  (was, now) = (@before.details, @after.details)
  is_same_person = match party {
    :boss => true
    :owner => now.owner_id == was.owner_id
    :owner_at_home => now.owner_id == was.owner_id and now.asks_owner
    :tenant(id) => now.has_tenant(id)
  }

  is_untouched = @after.proposal == @before.proposal
    or (@after.proposal is some(revised) and earlier.holds_for(revised.terms_for(party)))
  is_same_house = @after.details.address == @before.details.address
  (@after.answers.get(party) is not none) == (is_same_person and is_same_house and is_untouched)
}

pub fn JobChange.only_clears_answers(self) -> Bool {
  @before.stage is :open
    and @after == Job { ..@before, answers: @after.answers }
    and all_answered(@after.answers, (party, answer) => @before.answers.get(party) == answer)
}

// Whether this entry fits a change that took its job from `before` to `after`.
pub fn is_true_of(entry: Entry, before: Job?, after: Job) -> Bool {
  event = entry.event
  was = before else return if after.is_sample { event is :made_up(_) } else { event is :opened }
  match event {
    :opened | :made_up(_) => false
    :asked_again(cleared) => lists_cleared(cleared, was, after)
    :proposed(earlier, revised, cleared) =>
      earlier == was.proposal and after.proposal == revised and lists_cleared(cleared, was, after)
    :corrected(earlier, details, cleared) =>
      earlier == was.details and after.details == details and lists_cleared(cleared, was, after)
    :answered(answer) => is_from(entry, answer)
      and (after.answers.boss == answer
        or after.answers.owner == answer
        or after.answers.tenants.get(entry.user_id) == answer)
    :answered_at_home(answer) => is_from(entry, answer) and after.answers.owner_at_home == answer
    :started => was.stage is :open and after.stage is :started(_)
    :finished => was.stage is :started(_) and after.stage is :finished(_)
    :called_off(_) => was.stage is :open and after.stage is :called_off
  }
}

fn is_from(entry: Entry, answer: Answer) -> Bool {
  answer.giver_id == entry.user_id and answer.given_at == entry.at
}

pub fn lists_cleared(listed: [AskedAgain], before: Job, after: Job) -> Bool {
  has_one_tenant = before.details.tenants.size == 1 and after.details.tenants.size == 1
  listed.has(:boss) == is_cleared(:boss, before, after)
    and listed.has(:owner)
      == (is_cleared(:owner, before, after)
        or (after.details.asks_owner and is_cleared(:owner_at_home, before, after)))
    and listed.has(:only_tenant)
      == (has_one_tenant and is_cleared(:tenant(before.details.tenants[0].id), before, after))
    and after.details.tenants.all(
      it => listed.has(:one_of_tenants(it.id))
        == (not has_one_tenant and is_cleared(:tenant(it.id), before, after))
    )
    and listed.all(it => it is not :one_of_tenants(id) or after.details.has_tenant(id))
}

fn is_cleared(party: Party, before: Job, after: Job) -> Bool {
  before.answers.get(party) is not none and after.answers.get(party) is none
}
