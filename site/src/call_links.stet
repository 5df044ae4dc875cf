// Links that phone whoever can move a job along.
import icons { Icon }
import ../../share/contacts { Contact }
import ../../src/job_view { JobView }

// The crew can call those who haven't said yes, and a customer can call the plumber.
pub view CallLinks(job: JobView) {
  if not job.seat.is_staff {
    <CallLink person={job.people.plumber}/>
  } else if job.stage is :open and job.request is some(request) {
    for approval in request.approvals
        if approval.verdict is not :yes
          and not job.questions.any(it => it.party == approval.party) {
      <CallLink person={job.people.get(approval.party)}/>
    }
  }
}

view CallLink(person: Contact) {
  live digits = person.phone.bytes.filter(c => c.is_digit()).utf8_lossy()

  if not @digits.is_empty() {
    <a
      class="button call"
      href={if person.phone.contains("+") { "tel:+{@digits}" } else { "tel:{@digits}" }}
    >
      <Icon name={icons.phone}/>"Call {person.name}"
    </a>
  }
}
