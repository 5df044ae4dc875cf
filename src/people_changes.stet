// Who came onto a job or left it when its details were corrected.
import ./job { Details }

// `place` is a heading in the history, such as "Owner".
pub type PersonChange =
  | swapped(place: Text, old_id: Text, new_id: Text)
  | tenant_added(id: Text)
  | tenant_removed(id: Text)

// If a job has just one tenant both before and after a change, its history speaks of "the tenant",
// as it does of "the owner". Otherwise tenants are told apart by name. This returns that one
// tenant's id before the change and after it, which may be the same.
pub fn only_tenant(was: Details, now: Details) -> (Text, Text)? {
  if was.tenants is [earlier] and now.tenants is [later] { (earlier.id, later.id) } else { none }
}

// These are in the order that the history tells them.
pub fn between(was: Details, now: Details) -> List<PersonChange> {
  others = swap("Plumber", was.plumber_id, now.plumber_id)
    + swap("Boss", was.boss_id, now.boss_id)
    + swap("Owner", was.owner_id, now.owner_id)
  if only_tenant(was, now) is some((old_id, new_id)) {
    return others + swap("Tenant", old_id, new_id)
  }

  others
    + now.tenants
      .filter(it => not was.has_tenant(it.id))
      .map(it => PersonChange.tenant_added(it.id))
    + was.tenants
      .filter(it => not now.has_tenant(it.id))
      .map(it => PersonChange.tenant_removed(it.id))
}

fn swap(place: Str, old_id: Str, new_id: Str) -> List<PersonChange> {
  if old_id == new_id { [] } else { [:swapped(place, old_id, new_id)] }
}

pub fn PersonChange.user_ids(self) -> List<Text> {
  match self {
    :swapped(_, old_id, new_id) => [old_id, new_id]
    :tenant_added(id) | :tenant_removed(id) => [id]
  }
}
