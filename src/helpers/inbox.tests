// Reads the mail that a scene's relay has been given.
import server/scenarios { Checkpoint, becomes_true, checkpoint, last_as_reply, set_peer, wait }
import ./cast { Dig }

pub const asking = "The crew is waiting for your answer"

// Lists each person once for each mail that they get.
pub fn mailed_by(step: fn()) -> List<Text> {
  wait(20s)  // for any earlier mail
  since = checkpoint()
  step()
  wait(20s)
  cast: List<Text> = ["pete", "bea", "olga", "tom", "nell", "cy"]
  cast.flat_map(name => since.outgoing_calls("MAIL {name}@example.com").map(_ => copy name))
}

// Returns what each of this person's mails has between its sentence and its link. They all have to
// have this subject.
pub fn told(since: Checkpoint, name: Str, dig: Dig, subject: Str) -> List<List<Text>> {
  since.outgoing_calls("MAIL {name}@example.com").map(sent => {
    mail = last_as_reply([copy sent])
    lines = mail.body.lines().filter(line => not line.is_empty())
    expect mail.header("subject") == subject
    expect lines[0] == "{subject} at {dig.details.address}."
    expect lines.last() == "https://app.example/jobs/{dig.id}"
    lines[1..lines.size - 1].map(line => Text(line))
  })
}

// Only one person is mailed, once. This returns what they're told.
pub fn only_mail(name: Str, dig: Dig, subject: Str, step: fn()) -> List<Text> {
  wait(20s)  // for any earlier mail
  since = checkpoint()
  expect mailed_by(step) == [name]
  told(since, name, dig, subject)[0]
}

pub fn end_outage() {
  set_peer("smtp", :ok)
  wait(2m)
}

// Returns the code in the newest mail to them, which starts with that or with a link that ends in
// it.
pub fn mailed_code(name: Str, since: Checkpoint) -> Text {
  to_them: Text = "MAIL {name.lower_ascii()}@example.com"
  expect becomes_true(20s, () => not since.outgoing_calls(to_them).is_empty())
  line = copy last_as_reply(since.outgoing_calls(to_them)).body.lines()[0]
  Text(line.cut('#').1 else line)
}
