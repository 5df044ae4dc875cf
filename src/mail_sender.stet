// Hands each waiting mail about a job to the relay, and decides when to give up on one.
import error
import logging
import smtp
import server/jobs as queues
import server/mail
import ./mail_queue { Notice }
import ./mail_settings { Mailer }
import ./mail_text
import ./state { database }

// Sends the mail until the server stops. account_mail.stet logs what's wrong with the settings.
pub fn send_notices() {
  mailer = mail_settings.mailer() catch _ { return }
  site_url = mail_settings.site_url() catch _ { return }
  mail_queue.run(queued => send(mailer, site_url, queued))
}

const longest_retrying = 72h

// Returns once the notice has been sent, dropped or given up, and fails if it's to be tried again.
fn send(mailer: Mailer, site_url: Href, queued: queues.Job<Notice>) {
  Notice { to, subject, job_id, .. } = queued.value

  // A notice can wait for days, so each try asks afresh.
  member = database.members().by_name(to) else return
  link: Href = "{site_url}/jobs/{job_id}"
  text = mail_text.body(database.state(), member, queued.value, link) else return

  recipient =
    smtp.Address.parse_international(to) else return give_up(job_id, error.other("bad address"))
  message = smtp.Mail {
    sender: smtp.Mailbox { name: "Open Trench", address: mailer.sender },
    to: [smtp.Mailbox { name: "", address: recipient }],
    subject,
    text,
  }

  verdict = mail.try_send_smtp(mailer.relay, queued.idempotency_key, message)
  queues.require_sent(verdict) catch e {
    if verdict is not :give_up(..) and Clock.now() - queued.added_at < longest_retrying { fail e }
    give_up(job_id, e)
  }
}

fn give_up(job_id: Str, reason: error.Error) {
  logging.error("gave up on a mail about job {job_id}: {reason}")
}
