// Links that phone whoever can move a job along.
import icons { Icon }
import ../../share/approvals { holdouts }
import ../../share/contacts { Contact }
import ../../share/words { Party }
import ../../src/job_view { JobView }

// The crew can call those who haven't said yes, and a customer can call the plumber.
pub view CallLinks(job: JobView) {
  if not job.seat.is_staff {
    <CallLink person={job.people.plumber}/>
  } else {
    for party in holdouts_to_call(job) key party { <CallLink person={job.people.get(party)}/> }
  }
}

// A boss can answer for the method, so doesn't need to call anyone about that.
fn holdouts_to_call(job: JobView) -> List<Party> {
  holdouts(job.progress, job.request?.approvals else [])
    .filter(party => not job.questions.any(it => it.party == party))
}

view CallLink(person: Contact) {
  live digits = person.phone.bytes.filter(c => c.is_digit()).utf8_lossy()

  if not @digits.is_empty() {
    <a
      class="button call"
      href={if person.phone.contains("+") { "tel:+{@digits}" } else { "tel:{@digits}" }}
    >
      <Icon name={icons.phone}/>"Call {person.name}"
    </a>
  }
}
