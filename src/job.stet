// A job is one dig at one house.
import ../share/words { Address, Seat }
import ./answers { Answers }
import ./proposal { Proposal }
import ./roles { Role }

pub data Details { address: Address, plumber_id: Text, owner_id: Text, tenant_id: Text }

// `zone` names the time zone at the house.
pub data Job {
  details: Details,
  zone: Text,
  proposal: Proposal? = none,
  answers: Answers = Answers {},
}

// Returns what someone with this rank is on this job, or none if it's no business of theirs.
pub fn Job.seat_of(self, user_id: Str, rank: Int) -> Seat? {
  // A tenant who joins the company still doesn't get to see the prices for their home.
  claim (result == some(:tenant)) == (user_id == @details.tenant_id)
  claim if result == some(:owner) { user_id == @details.owner_id }
  claim if result == some(:boss) { rank >= Role.boss.rank() }
  claim if rank < Role.plumber.rank() {
    (result is not none) == (user_id == @details.owner_id or user_id == @details.tenant_id)
  }

  if user_id == @details.tenant_id { return :tenant }
  if user_id == @details.owner_id { return :owner }
  if rank >= Role.boss.rank() { return :boss }
  if rank < Role.plumber.rank() { return none }
  if user_id == @details.plumber_id { :plumber } else { :colleague }
}
