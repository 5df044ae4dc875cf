// Words a mail about a job. It tells what happened as its reader's own history has it.
import unicode
import server/backend { User }
import server/members { Member }
import ../share/wording { after_name, all_said_yes }
import ./access
import ./history_view { HistoryLine }
import ./job { Details }
import ./job_mail { News }
import ./mail_queue { Notice }
import ./state { State }

pub fn subject_of(news: News, details: Details) -> Text {
  match news {
    :asked => "The crew is waiting for your answer"
    :back_on => "The shutoff is back on"
    :asked_and_back_on => "The shutoff is back on, and the crew is waiting for your answer"
    :called_off => "The work is called off"
    :ready => all_said_yes(details.parties())
    :declined => "Your request was declined"
    :expired => "Your request needs a new shutoff"
    :another_pick => "The owner picked another option"
  }
}

// Returns none if this member isn't to be mailed about the job.
pub fn body(db: State, member: Member, notice: Notice, link: Href) -> Text? {
  claim every user: User {
    if access.is_account_of(member, user) {
      (result is not none) == (not member.disabled and access.may_see(db, user, notice.job_id))
    }
  }

  Notice { subject, address, job_id, .. } = notice
  if not access.may_mail(db, member, job_id) { return none }
  entry_id = notice.entry_id else return "{subject} at {address}.\n\n{link}\n"
  change = try access.line_to_mail(db, member, job_id, entry_id)
  "{subject} at {address}.\n\n{paragraph(change)}\n\n{link}\n"
}

fn paragraph(change: HistoryLine) -> Text {
  heading = change.who + after_name(change.now_called, change.story.action)
  ([heading] + change.story.facts).map(on_one_line).join("\n")
}

// Otherwise a note, a reason or a name could add a line that passes for a fact, or for the link.
fn on_one_line(text: Str) -> Text {
  unicode
    .split_where(text, c => c is '\n'..='\r' | '\u{85}' | '\u{2028}' | '\u{2029}')
    .filter(part => not part.is_empty())
    .join(" ")
}

test on_one_line {
  "a\r\n\r\nb\rc"                          => "a b c"
  "a\u{b}b\u{c}c\u{85}d\u{2028}e\u{2029}f" => "a b c d e f"
  "“as  typed”"                            => "“as  typed”"
}
