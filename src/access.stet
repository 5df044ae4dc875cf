// Who may see and do what. Queries and mutations get their jobs from these functions, and don't
// test the user themselves.
import server/backend { User }
import server/private_rows { Private }
import ../share/words { Seat }
import ./job { Job }
import ./job_view { JobView }
import ./roles { Role }
import ./state { State }

// Returns a job and what the user is on it, or none if they may not know that it exists.
fn unlock(db: State, user: User, id: Str) -> (Job, Seat)? {
  claim if result is some((job, seat)) { job.seat_of(user.id, user.role) == some(seat) }

  // Customers see only their own property.
  claim if result is some((job, _)) and user.role < Role.plumber.rank() {
    user.id == job.details.owner_id or user.id == job.details.tenant_id
  }

  stored = try db.jobs.get(id)
  found = try stored.read(private_rows.read_as(stored.owner))
  (found, try found.seat_of(user.id, user.role))
}

// Every job that the user may see, newest first.
pub fn views(db: State, user: User) -> List<JobView> {
  ids = if user.role >= Role.plumber.rank() {
    db.jobs.all().keys()
  } else {
    db.jobs.all_with_key(it => it.customer, user.id).keys()
  }

  ids.reversed().filter_map(id => {
    (found, seat) = try unlock(db, user, id)
    some(job_view.of(id, found, seat))
  })
}
