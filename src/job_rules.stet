// How a saved job may change. `State.rules` holds every mutation to these. They're written apart
// from steps.stet, so that one slip can't change both.
import ../share/words { Party }
import ./answers { Answers }
import ./events { Entry }
import ./job { Details, Job }
import ./roles { Role }

// A job before and after a change, who made that, and when.
pub data JobChange { before: Job, after: Job, user_id: Text, rank: Int, now: Moment }

pub fn may_add(added: Job, rank: Int) -> Bool {
  if added.is_sample { return rank >= Role.boss.rank() }
  rank >= Role.plumber.rank() and added.stage is :open and added.answers == Answers {}
}

// A customer can act only as that, so in a second place they'd leave the job stuck.
pub fn has_each_customer_once(details: Details) -> Bool {
  Details { plumber_id, boss_id, owner_id, tenant_id, .. } = details
  owner_id != tenant_id
    and owner_id != plumber_id
    and owner_id != boss_id
    and tenant_id != plumber_id
    and tenant_id != boss_id
}

// A screen shows each saved answer as it is, so one to other terms would pass for a yes to these.
pub fn has_only_current_answers(job: Job) -> Bool {
  is_current(job, :boss) and is_current(job, :owner) and is_current(job, :tenant)
}

fn is_current(job: Job, party: Party) -> Bool {
  answer = job.answers.get(party) else return true
  job.proposal is some(current) and answer.holds_for(current.terms_for(party))
}

pub fn JobChange.moves_in_order(self) -> Bool {
  // Otherwise a sample's made-up answers could start real work.
  if @after.is_sample != @before.is_sample { return false }

  match (@before.stage, @after.stage) {
    (:open, :started(_)) => @before.all_approvals_stand(@now) and @changes_only_stage()
    (:open, :called_off) | (:started(_), :finished(_)) => true
    else => @before.stage == @after.stage
  }
}

pub fn JobChange.keeps_what_was_agreed(self) -> Bool {
  @before.stage is :open or @changes_only_stage()
}

fn JobChange.changes_only_stage(self) -> Bool { @after == Job { ..@before, stage: @after.stage } }

pub fn JobChange.is_by_someone_in_charge(self) -> Bool {
  @before.seat_of(@user_id, @rank) is some(:plumber | :boss)
    or @after == Job { ..@before, answers: @after.answers }
}

// Otherwise a plumber could swap someone who said no for someone who will say yes. Taking the
// request back would let him do the same.
pub fn JobChange.keeps_who_is_asked(self) -> Bool {
  if @before.proposal is none or @rank >= Role.boss.rank() { return true }
  @after.proposal is not none
    and @after.details.owner_id == @before.details.owner_id
    and @after.details.tenant_id == @before.details.tenant_id
}

pub fn JobChange.has_only_own_answers(self) -> Bool {
  @is_own_answer(:boss) and @is_own_answer(:owner) and @is_own_answer(:tenant)
}

fn JobChange.is_own_answer(self, party: Party) -> Bool {
  answer = @after.answers.get(party) else return true
  if @before.answers.get(party) == answer { return true }
  answer.giver_id == @user_id
    and @after.seat_of(@user_id, @rank) is some(seat)
    and seat.party() == party
    and @after.proposal is some(current)
    and answer.terms == current.terms_for(party)
}

// The change that starts work changes nothing else, so with this, every yes that it starts on was
// given at the job's present address.
pub fn JobChange.takes_no_answer_elsewhere(self) -> Bool {
  @after.details.address == @before.details.address or @after.answers == Answers {}
}

pub fn JobChange.clears_just_what_it_touches(self) -> Bool {
  @clears_if_touched(:boss, is_same_person: true)
    and @clears_if_touched(
      :owner,
      is_same_person: @after.details.owner_id == @before.details.owner_id,
    )
    and @clears_if_touched(
      :tenant,
      is_same_person: @after.details.tenant_id == @before.details.tenant_id,
    )
}

fn JobChange.clears_if_touched(self, party: Party, is_same_person: Bool) -> Bool {
  earlier = @before.answers.get(party) else return true
  is_untouched = @after.proposal == @before.proposal
    or (@after.proposal is some(revised) and earlier.holds_for(revised.terms_for(party)))
  is_same_house = @after.details.address == @before.details.address
  (@after.answers.get(party) is not none) == (is_same_person and is_same_house and is_untouched)
}

pub fn JobChange.only_clears_answers(self) -> Bool {
  @before.stage is :open
    and @after == Job { ..@before, answers: @after.answers }
    and Party.all.all(party => @after.answers.get(party) is none
      or @after.answers.get(party) == @before.answers.get(party))
}

// Whether this entry fits a change that took its job from `before` to `after`.
pub fn is_true_of(entry: Entry, before: Job?, after: Job) -> Bool {
  event = entry.event
  was = before else return if after.is_sample { event is :made_up(_) } else { event is :opened }
  match event {
    :opened | :made_up(_) => false
    :asked_again(cleared) => after == Job { ..was, answers: after.answers }
      and not cleared.is_empty()
      and lists_cleared(cleared, was, after)
    :proposed(earlier, revised, cleared) =>
      earlier == was.proposal and after.proposal == revised and lists_cleared(cleared, was, after)
    :corrected(earlier, details, cleared) =>
      earlier == was.details and after.details == details and lists_cleared(cleared, was, after)
    :answered(answer) => answer.giver_id == entry.user_id
      and answer.given_at == entry.at
      and Party.all.any(party => after.answers.get(party) == answer)
    :started => was.stage is :open and after.stage is :started(_)
    :finished => was.stage is :started(_) and after.stage is :finished(_)
    :called_off(_) => was.stage is :open and after.stage is :called_off
  }
}

pub fn lists_cleared(listed: [Party], before: Job, after: Job) -> Bool {
  Party.all.all(
    party => listed.has(party)
      == (before.answers.get(party) is not none and after.answers.get(party) is none)
  )
}
