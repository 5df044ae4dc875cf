// Reads the mail that a scene's relay has been given.
import server/scenarios { Checkpoint, becomes_true, checkpoint, last_as_reply, set_peer, wait }
import ./cast { Dig }

pub const asking = "The crew is waiting for your answer"
pub const back_on = "The shutoff is back on"

// `story` is what a mail has between its sentence and its link.
pub data Mail { subject: Text, story: List<Text> }

// Reads this person's mails, oldest first. Each has to be about this job, and laid out as one is.
pub fn mails_to(since: Checkpoint, name: Str, dig: Dig) -> List<Mail> {
  since.outgoing_calls("MAIL {name}@example.com").map(sent => {
    mail = last_as_reply([copy sent])
    subject = mail.header("subject")
    lines = mail.body.lines().map(line => Text(line))
    story: List<Text> = if lines.size > 4 { lines[2..lines.size - 2] } else { [] }
    sentence: Text = "{subject} at {dig.details.address}."
    link: Text = "https://app.example/jobs/{dig.id}"
    expect lines
      == if story.is_empty() { [sentence, "", link] } else { [sentence, ""] + story + ["", link] }
    Mail { subject, story }
  })
}

pub fn subjects_for(since: Checkpoint, name: Str, dig: Dig) -> List<Text> {
  mails_to(since, name, dig).map(mail => copy mail.subject)
}

// Returns the story in each of this person's mails, which all have to have this subject.
pub fn told(since: Checkpoint, name: Str, dig: Dig, subject: Str) -> List<List<Text>> {
  mails = mails_to(since, name, dig)
  expect mails.all(mail => mail.subject == subject)
  mails.map(mail => copy mail.story)
}

// Lists each person once for each mail that they get.
pub fn mailed_by(step: fn()) -> List<Text> {
  wait(20s)  // for any earlier mail
  since = checkpoint()
  step()
  wait(20s)
  cast: List<Text> = ["pete", "bea", "olga", "tom", "nell", "cy"]
  cast.flat_map(name => since.outgoing_calls("MAIL {name}@example.com").map(_ => copy name))
}

// Only one person is mailed, once. This returns what they're told.
pub fn only_mail(name: Str, dig: Dig, subject: Str, step: fn()) -> List<Text> {
  wait(20s)  // for any earlier mail
  since = checkpoint()
  expect mailed_by(step) == [name]
  told(since, name, dig, subject)[0]
}

pub fn end_outage() {
  set_peer("smtp", :ok)
  wait(2m)
}

// Returns the code that ends the link in their invitation, or in their mail to reset a password.
pub fn mailed_code(name: Str, since: Checkpoint) -> Text {
  to_them: Text = "MAIL {name.lower_ascii()}@example.com"
  expect becomes_true(20s, () => not since.outgoing_calls(to_them).is_empty())
  line = copy last_as_reply(since.outgoing_calls(to_them)).body.lines()[0]
  Text(line.cut('#').1 else panic("that's no link"))
}
