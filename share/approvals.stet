// What each party has said to a request, as a screen is told it, and whom that leaves it waiting
// on.
import ./progress { Progress, Status }
import ./words { Party, with_owner_once }

pub type Verdict = waiting | yes | no(reason: Text?)
pub data ApprovalView { key party: Party, verdict: Verdict }

// Those who haven't said yes, in the order of their rows, with one party for each person. Nobody
// holds up a job that has been called off. An expired request still has its holdouts, though it's
// also waiting for the plumber to offer a new time.
pub fn holdouts(progress: Progress, rows: [ApprovalView]) -> List<Party> {
  if progress.status is not :waiting | :declined { return [] }
  with_owner_once(rows.filter(row => row.verdict is not :yes).map(row => copy row.party))
}

// While a request has expired, a household can't say yes, and an earlier yes doesn't stand. The
// questions about the method and the price are never on hold.
pub fn is_on_hold(party: Party, status: Status) -> Bool {
  party.is_household() and status is :expired
}
