// Links that phone whoever can move a job along.
import icons { Icon }
import ../../share/contacts { Contact }
import ../../share/words { Party, each_once }
import ../../src/job_view { JobView }

// The crew can call those who haven't said yes, and a customer can call the plumber.
pub view CallLinks(job: JobView) {
  if not job.seat.is_staff {
    <CallLink person={job.people.plumber}/>
  } else if job.stage is :open {
    for party in holdouts(job) key party { <CallLink person={job.people.get(party)}/> }
  }
}

fn holdouts(job: JobView) -> List<Party> {
  unsettled = (job.request?.approvals else []).filter(it => it.verdict is not :yes)
  each_once(unsettled.map(it => copy it.party))
    .filter(party => not job.questions.any(it => it.party == party))
}

view CallLink(person: Contact) {
  live digits = person.phone.bytes.filter(c => c.is_digit()).utf8_lossy()

  if not @digits.is_empty() {
    <a
      class="button call"
      href={if person.phone.contains("+") { "tel:+{@digits}" } else { "tel:{@digits}" }}
    >
      <Icon name={icons.phone}/>"Call {person.name}"
    </a>
  }
}
