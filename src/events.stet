// What a job's history records.
import server/store
import ../share/terms { Reason }
import ../share/words { Party }
import ./answers { Answer }
import ./job { Details, Job }
import ./job_rules
import ./people_changes
import ./proposal { Proposal }

// Someone whom a change went back to. `people_changes.only_tenant` says which case a tenant gets.
// The saved entries that have `only_tenant` don't say who that was, so the two can't be merged.
pub type AskedAgain = boss | owner | only_tenant | one_of_tenants(id: Text)

pub AskedAgain is store.Row { only_tenant as "tenant" }

// `cleared` lists those whose answers a change cleared, unless it also stopped asking them.
pub type Event =
  | opened
  | proposed(was: Proposal?, now: Proposal, cleared: List<AskedAgain>)
  | answered(Answer)
  | corrected(was: Details, now: Details, cleared: List<AskedAgain>)
  | started
  | finished
  | called_off(Reason)
  | made_up(past: List<Entry>)              // A sample was loaded.
  | asked_again(cleared: List<AskedAgain>)  // old_data.stet found answers for an earlier address.
  | answered_at_home(Answer)                // The owner answered the shutoff.

pub data KnownAs { user_id: Text, name: Text? }

// `name` is what the user was called at the time, and `others` has the same for the other people
// whom the event names. A sample's past and the oldest entries have neither.
pub data Entry {
  event: Event,
  user_id: Text,
  name: Text? = none,
  others: List<KnownAs> = [],
  at: Moment,
}

pub fn answering(party: Party, take answer: Answer) -> Event {
  if party is :owner_at_home { :answered_at_home(answer) } else { :answered(answer) }
}

pub fn cleared(before: Job, after: Job) -> List<AskedAgain> {
  claim job_rules.lists_cleared(result, before, after)

  var listed = List<AskedAgain>()
  if lost_answer(before, after, :boss) { listed.push(:boss) }
  if lost_answer(before, after, :owner)
      or (after.details.asks_owner and lost_answer(before, after, :owner_at_home)) {
    listed.push(:owner)
  }

  if people_changes.only_tenant(before.details, after.details) is some((tenant_id, _)) {
    if lost_answer(before, after, :tenant(tenant_id)) { listed.push(:only_tenant) }
    return listed
  }

  listed.extend(
    after.details.tenants
      .filter(it => lost_answer(before, after, :tenant(it.id)))
      .map(it => AskedAgain.one_of_tenants(it.id))
  )
  listed
}

pub fn lost_answer(before: Job, after: Job, party: Party) -> Bool {
  before.answers.get(party) is not none and after.answers.get(party) is none
}

// Returns the ids of the people whom an event names, apart from whoever made it.
pub fn people_named(event: Event) -> List<Text> {
  match event {
    :proposed(_, _, listed) | :asked_again(listed) => tenants_in(listed)
    :corrected(was, now, listed) =>
      people_changes.between(was, now).flat_map(it => it.user_ids()) + tenants_in(listed)
    else => []
  }
}

fn tenants_in(listed: [AskedAgain]) -> List<Text> {
  listed.filter_map(it => if it is :one_of_tenants(id) { some(copy id) } else { none })
}
