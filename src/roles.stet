// Each account has one role, which is saved as its rank (`user.role`). An export that takes `Staff`
// in place of `User` is for plumbers and bosses. Whether a customer is an owner or a tenant depends
// on the job.
import calls
import server/backend { Tx }

pub type Role = customer | plumber | boss

// The gap is for roles that are added later, since a saved rank can't change its meaning.
pub table Role.rank(self) -> Int {
  :customer => 0
  :plumber  => 1
  :boss     => 5
}

pub fn with_rank(rank: Int) -> Role {
  Role.all.filter(role => role.rank() <= rank).max_by(role => role.rank()) else :customer
}

// Returns none if there's no such account, or it's disabled.
pub fn active_role(tx: Tx, id: Str) -> Role? {
  member = try tx.members.get(id)
  if member.disabled { none } else { with_rank(member.role) }
}

pub fn check_is_boss(rank: Int) {
  if rank < Role.boss.rank() { fail calls.forbidden("Only a boss can do that.") }
}
