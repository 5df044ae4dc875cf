// Emails people when it's their move. A mail has only the address and a link, and never a price.
import error
import json { Json }
import smtp
import server/backend { Tx }
import server/jobs
import server/mail
import ../share/terms { Reply, Terms }
import ../share/words { Party }
import ./access
import ./job { Job }
import ./job_rules
import ./mail_settings { Mailer }
import ./state { database }
import ./steps

data Notice { to: Text, subject: Text, address: Text, job_id: Text }

Notice is Json { is_saved = true }

data Notices {}

Notices is jobs.Queue {
  name = "job_notices"
  Value = Notice
}

// Call this in the change that takes a job from `before` to `after`.
pub fn announce(edit tx: Tx, job_id: Str, before: Job, after: Job) {
  if after.is_sample { return }
  for (user_id, subject) in news(before, after, tx.now) {
    if user_id == tx.user_id { continue }
    member = tx.members.get(user_id) else continue
    Notices {}.add(edit tx, user_id, Notice {
      to: member.name,
      subject,
      address: after.details.address,
      job_id,
    })
  }
}

const back_on = "The shutoff is back on"

// Returns whom to tell, and what.
fn news(before: Job, after: Job, now: Moment) -> List<(Text, Text)> {
  spec is_revived = not before.approval_stands(:tenant, now) and after.approval_stands(:tenant, now)

  // The tenant is told just when their approval comes to stand with no new answer from them.
  claim if job_rules.has_only_current_answers(before)
      and after.answers.tenant == before.answers.tenant {
    is_revived == result.any(
      ((user_id, subject)) => user_id == after.details.tenant_id and subject == back_on
    )
  }

  var told = Party.all
    .filter(party => is_newly_asked(before, after, party, now))
    .map(party => (after.details.person(party), Text("The crew is waiting for your answer")))
  if is_back_on(before, after, now) { told.push((after.details.tenant_id, back_on)) }
  status = after.progress().at(now)
  if status == before.progress().at(now) { return told }
  subject = match status {
    :ready => "All three said yes"
    :declined => "Your request was declined"
    :expired => "Your request needs a new shutoff"
    else => return told
  }

  told.push((after.details.plumber_id, subject))
  told
}

fn is_back_on(before: Job, after: Job, now: Moment) -> Bool {
  before.answers.tenant?.reply is some(:yes)
    and before.has_expired(now)
    and after.approval_stands(:tenant, now)
}

fn is_newly_asked(before: Job, after: Job, party: Party, now: Moment) -> Bool {
  // Nobody comes to hold up the crew without being told, or is asked for a yes that they can't
  // give.
  claim if is_awaited(after, party, now) and not is_awaited(before, party, now) { result }
  claim if result { is_awaited(after, party, now) }

  asked = unanswered_terms(after, party, now) else return false
  unanswered_terms(before, party, now) != asked
    or after.details.person(party) != before.details.person(party)
    or after.details.address != before.details.address
}

// The tenant's question is on hold for as long as the request has expired.
fn unanswered_terms(job: Job, party: Party, now: Moment) -> Terms? {
  if job.answers.get(party) is not none or (party is :tenant and job.has_expired(now)) {
    return none
  }

  (try job.proposal).terms_for(party)
}

// They haven't answered, and while the job is open, a yes from them would be accepted.
spec fn is_awaited(job: Job, party: Party, now: Moment) -> Bool {
  yeses = [Reply.yes, :pick(:patch), :pick(:replacement)]
  job.answers.get(party) is none
    and yeses.any(yes => steps.is_valid_answer(Job { ..job, stage: :open }, party, yes, now))
}

// Sends the mail until the server stops. account_mail.stet logs what's wrong with the settings.
pub fn send_notices() {
  mailer = mail_settings.mailer() catch _ { return }
  site_url = mail_settings.site_url() catch _ { return }
  Notices {}.run_calls(database, :one_peer, queued => send(mailer, site_url, queued))
}

fn send(mailer: Mailer, site_url: Href, queued: jobs.Job<Notice>) {
  Notice { to, subject, address, job_id } = queued.value

  // A notice can wait for days, so each try asks afresh.
  member = database.members().by_name(to) else return
  if not access.may_mail(database.state(), member, job_id) { return }

  recipient =
    smtp.Address.parse_international(to) else fail jobs.give_up(error.other("bad address"))
  link: Href = "{site_url}/jobs/{job_id}"
  message = smtp.Mail {
    sender: smtp.Mailbox { name: "Open Trench", address: mailer.sender },
    to: [smtp.Mailbox { name: "", address: recipient }],
    subject,
    text: "{subject} at {address}.\n\n{link}\n",
  }

  jobs.require_sent(mail.try_send_smtp(mailer.relay, queued.idempotency_key, message))
}
