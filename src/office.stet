// The office's list of every job.
import server/backend { Staff, User }
import ../share/approvals
import ../share/progress { Progress }
import ../share/terms { Method, Price }
import ./access
import ./job_view { JobView }
import ./state { State }

// `holdouts` names those who haven't said yes to an open request. `picked` and `price` are what the
// owner has accepted.
pub data Summary {
  id: Text,
  address: Text,
  zone: Text,
  is_sample: Bool,
  plumber: Text,
  progress: Progress,
  holdouts: List<Text>,
  picked: Method?,
  price: Price?,
}

export query summaries(staff: Staff, db: State) -> List<Summary> {
  claim succeeds and every id: Text {
    if access.may_see(db, User.of_staff(staff), id) { result.any(row => row.id == id) }
  }

  claim succeeds and every row in result { access.may_see(db, User.of_staff(staff), row.id) }

  // A tenant who joins the company still doesn't get the price for their home.
  claim succeeds and every row in result {
    db.live_job(row.id) is some(job)
      and if job.details.has_tenant(User.of_staff(staff).id) { row.price is none }
  }

  access.views(db, User.of_staff(staff)).map(summary_of)
}

fn summary_of(job: JobView) -> Summary {
  claim result.id == job.id
  claim every reader_id: Text {
    if job_view.has_no_prices(job, reader_id) { result.price is none }
  }

  pick = (job.request?.options else []).first_where(option => job.request?.picked == option.method)
  Summary {
    id: job.id,
    address: job.address,
    zone: job.zone,
    is_sample: job.is_sample,
    plumber: job.people.plumber.name,
    progress: job.progress,
    holdouts: approvals.holdouts(job.progress, job.request?.approvals else [])
      .map(party => copy job.people.get(party).name),
    picked: pick?.method,
    price: pick?.price,
  }
}
