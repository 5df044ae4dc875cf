// Opening jobs, and reading them.
import calls { Edit }
import tzdata
import server/backend { Now, Staff, Tx, User }
import ./access
import ./events { Event }
import ./history_view { HistoryLine }
import ./job { Details, Job }
import ./job_view { JobView }
import ./roles { Role }
import ./saving
import ./state { State }
import ./steps

// Staff find other jobs, and old ones, in the office's list.
export query mine(user: User, db: State) -> List<JobView> {
  claim succeeds and every shown in result { access.is_view_for(db, user, shown) }
  claim succeeds and every id: Text {
    if user.role < Role.plumber.rank() and access.may_see(db, user, id) {
      result.any(shown => shown.id == id)
    }
  }

  access.views(db, user).filter(
    shown => not shown.seat.is_staff or (shown.seat.runs_job and not shown.progress.status.is_over)
  )
}

export query one(user: User, db: State, id: Text) -> JobView {
  claim succeeds == access.may_see(db, user, id)
  claim if succeeds { result.id == id and access.is_view_for(db, user, result) }

  access.view_of(db, user, id)
}

export query history(user: User, db: State, id: Text) -> List<HistoryLine> {
  access.history_of(db, user, id)
}

export query time_now(_: User, now: Now) -> Moment { now }

// Returns the new job's id.
export mutation open(_: Staff, edit db: State, edit tx: Tx, zone: Text, details: Details) -> Text {
  access.check_is_real(db, tx.user_id)
  check_zone(zone)
  check_people(db, tx, details, none)
  id = tx.new_id()
  db.add_job(id, Job { details, zone })
  _ = db.record(edit tx, id, :opened)
  id
}

export query details_of(user: User, db: State, id: Text) -> Details {
  access.job_to_run(db, user, id).details
}

export mutation correct(
  user: User,
  edit db: State,
  edit tx: Tx,
  id: Text,
  change: Edit<Details>,
) -> Details {
  found = access.job_to_run(db, user, id)
  corrected = change.over(found.details)
  if changes_nothing(found.details, corrected) { return found.details }
  var saved = copy found
  steps.correct(edit saved, corrected)
  access.check_may_correct(user, found, corrected)
  check_people(db, tx, corrected, found.details)
  event = Event.corrected(found.details, corrected, events.cleared(found, saved))
  saving.save_change(edit db, edit tx, id, found, saved, event)
  corrected
}

// The tenants' order means nothing.
fn changes_nothing(was: Details, now: Details) -> Bool {
  Details { address, plumber_id, boss_id, owner_id, tenants, asks_owner } = was
  (address, plumber_id, boss_id, owner_id, asks_owner)
      == (now.address, now.plumber_id, now.boss_id, now.owner_id, now.asks_owner)
    and tenants.size == now.tenants.size
    and tenants.all(it => now.has_tenant(it.id))
}

pub fn check_zone(zone: Str) {
  if tzdata.load(zone) is none {
    fail calls.invalid("This device's time zone isn't one we know.")
  }
}

// Those who were already on the job may stay, whatever has become of their accounts.
fn check_people(db: State, tx: Tx, details: Details, was: Details?) {
  if was?.plumber_id != details.plumber_id
      and real_role(db, tx, details.plumber_id) is none | some(:customer) {
    fail calls.invalid("Choose one of the company's plumbers.", field: "plumber_id")
  }

  if was?.boss_id != details.boss_id and real_role(db, tx, details.boss_id) != some(:boss) {
    fail calls.invalid("Choose a boss to approve the method.", field: "boss_id")
  }

  if was?.owner_id != details.owner_id and real_role(db, tx, details.owner_id) != some(:customer) {
    fail calls.invalid("Choose a customer as the owner.", field: "owner_id")
  }

  if details.tenants.any(
    it => (was is not some(earlier) or not earlier.has_tenant(it.id))
      and real_role(db, tx, it.id) != some(:customer)
  ) {
    fail calls.invalid("Choose customers as the tenants.", field: "tenants")
  }

  if details.tenants.any(tenant => details.tenants.count(other => other == tenant) > 1) {
    fail calls.invalid("Name each tenant only once.", field: "tenants")
  }

  if details.has_tenant(details.owner_id) {
    fail calls.invalid("The owner can't also be a tenant.", field: "tenants")
  }

  // Roles can change, so they alone don't keep the places apart.
  if details.owner_id == details.plumber_id or details.has_tenant(details.plumber_id) {
    fail calls.invalid("The plumber can't also be the owner or a tenant.", field: "plumber_id")
  }

  if details.owner_id == details.boss_id or details.has_tenant(details.boss_id) {
    fail calls.invalid("The boss can't also be the owner or a tenant.", field: "boss_id")
  }
}

fn real_role(db: State, tx: Tx, id: Str) -> Role? {
  if db.is_sample_person(id) { none } else { roles.active_role(tx, id) }
}
