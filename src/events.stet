// What a job's history records.
import ../share/terms { Reason }
import ../share/words { Party }
import ./answers { Answer }
import ./job { Details, Job }
import ./job_rules
import ./proposal { Proposal }

// `cleared` lists those whose answers a change cleared.
pub type Event =
  | opened
  | proposed(was: Proposal?, now: Proposal, cleared: List<Party>)
  | answered(Answer)
  | corrected(was: Details, now: Details, cleared: List<Party>)
  | started
  | finished
  | called_off(Reason)
  | made_up(past: List<Entry>)         // A sample was loaded.
  | asked_again(cleared: List<Party>)  // old_data.stet found answers for an earlier address.

pub data KnownAs { user_id: Text, name: Text? }

// `name` is what the user was called at the time, and `others` has the same for those who came and
// went in a correction. A sample's past and the oldest entries have neither.
pub data Entry {
  event: Event,
  user_id: Text,
  name: Text? = none,
  others: List<KnownAs> = [],
  at: Moment,
}

pub fn cleared(before: Job, after: Job) -> List<Party> {
  claim job_rules.lists_cleared(result, before, after)

  Party.all.filter(
    party => before.answers.get(party) is not none and after.answers.get(party) is none
  )
}
