// A job as one person is shown it.
import ../share/words { Seat }
import ./job { Job }

pub data JobView { key id: Text, address: Text, zone: Text, seat: Seat }

pub fn of(id: Str, job: Job, seat: Seat) -> JobView {
  JobView { id, address: job.details.address, zone: job.zone, seat }
}
