// Decides who is mailed about a change to a job, and what their news is. mail_text.stet words each
// mail, mail_queue.stet keeps it in order, and mail_sender.stet sends it.
import server/backend { Tx }
import ../share/terms { Reply, Terms }
import ../share/words { Party }
import ./answers { Answers }
import ./job { Job }
import ./job_rules
import ./loop_facts { is_same_change }
import ./mail_queue { Notice }
import ./mail_text
import ./state { State }
import ./steps

// Queues the mail for a change that took a job from `before` to `after`, and recorded this entry.
pub fn announce(edit db: State, edit tx: Tx, job_id: Str, entry_id: Str, before: Job, after: Job) {
  claim db.only_holds_mail_since(old db) and is_same_change(tx, old tx)

  if after.is_sample { return }
  var people = Set.of(after.details.parties().map(party => after.details.person(party)))
  people.add(after.details.plumber_id)
  for user_id in people {
    invariant db.only_holds_mail_since(old db) and is_same_change(tx, old tx)

    if user_id == tx.user_id { continue }
    news = news_for(user_id, before, after, tx.now) else continue
    member = tx.members.get(user_id) else continue
    mail_queue.add(edit db, edit tx, Notice {
      to: member.name,
      subject: mail_text.subject_of(news, after.details),
      address: after.details.address,
      job_id,
      entry_id,
    })
  }
}

// What one change has to tell someone. Any news is one mail.
pub type News =
  | asked
  | back_on
  | asked_and_back_on
  | called_off
  // The rest are for the plumber.
  | ready
  | declined
  | expired
  | another_pick

// Returns none if the change leaves this person with nothing to hear.
fn news_for(user_id: Str, before: Job, after: Job, now: Moment) -> News? {
  // They're told of each question that's newly theirs, and of each yes of theirs that's revived.
  claim (result is some(:asked | :asked_and_back_on)) == any party: Party {
    is_theirs(after, party, user_id) and is_newly_asked(before, after, party, now)
  }

  claim (result is some(:back_on | :asked_and_back_on)) == any party: Party {
    is_theirs(after, party, user_id) and is_back_on(before, after, party, now)
  }

  // Nobody is left expecting work that's off.
  claim if before.stage is :open and after.stage is :called_off and after.proposal is not none {
    result is not none
  }

  // No plumber is left expecting the wrong work. He hears when a ready job's pick changes, unless
  // that leaves the job waiting for an answer, or with no open request.
  spec loses_his_pick = user_id == after.details.plumber_id
    and before.progress().at(now) is :ready
    and after.answers.picked() != before.answers.picked()
  claim if loses_his_pick and after.progress().at(now) is :ready | :declined | :expired {
    result is not none
  }

  // So he always hears if it's the owner who has changed her answer.
  claim if loses_his_pick
      and after.answers.owner is not none
      and job_rules.has_only_current_answers(after)
      and identical(after, Job {
        ..before,
        answers: Answers { ..before.answers, owner: after.answers.owner },
      }) {
    result is not none
  }

  // Starting or finishing the work is news to nobody.
  claim if after.stage is :started(_) | :finished(_)
      and identical(after, Job { ..before, stage: after.stage }) {
    result is none
  }

  theirs = after.details.parties().filter(party => after.details.person(party) == user_id)
  is_asked = theirs.any(party => is_newly_asked(before, after, party, now))
  is_revived = theirs.any(party => is_back_on(before, after, party, now))
  if is_asked {
    return if is_revived { :asked_and_back_on } else { :asked }
  }

  if is_revived { return :back_on }
  if after.stage is :called_off and after.proposal is not none { return :called_off }
  if user_id == after.details.plumber_id { news_for_plumber(before, after, now) } else { none }
}

fn news_for_plumber(before: Job, after: Job, now: Moment) -> News? {
  match (before.progress().at(now), after.progress().at(now)) {
    (:ready, :ready) if after.answers.picked() != before.answers.picked() => :another_pick
    (was, status) if status == was => none
    (_, :ready) => :ready
    (_, :declined) => :declined
    (_, :expired) => :expired
    else => none
  }
}

spec fn is_theirs(job: Job, party: Party, user_id: Str) -> Bool {
  job.details.asks(party) and job.details.person(party) == user_id
}

fn is_back_on(before: Job, after: Job, party: Party, now: Moment) -> Bool {
  // A household is told just when their approval comes to stand with no new answer from them.
  claim if job_rules.has_only_current_answers(before)
      and after.answers.get(party) == before.answers.get(party) {
    result
      == (party.is_household()
        and not before.approval_stands(party, now)
        and after.approval_stands(party, now))
  }

  party.is_household()
    and before.answers.get(party)?.reply is some(:yes)
    and before.has_expired(now)
    and after.approval_stands(party, now)
}

fn is_newly_asked(before: Job, after: Job, party: Party, now: Moment) -> Bool {
  // Nobody comes to hold up the crew without being told, or is asked for a yes that they can't
  // give.
  claim if is_awaited(after, party, now) and not is_awaited(before, party, now) { result }
  claim if result { is_awaited(after, party, now) }

  asked = unanswered_terms(after, party, now) else return false
  unanswered_terms(before, party, now) != asked
    or after.details.person(party) != before.details.person(party)
    or after.details.address != before.details.address
}

// A household's question is on hold for as long as the request has expired.
fn unanswered_terms(job: Job, party: Party, now: Moment) -> Terms? {
  if not job.details.asks(party) or job.answers.get(party) is not none { return none }
  if party.is_household() and job.has_expired(now) { return none }
  (try job.proposal).terms_for(party)
}

// They haven't answered, and while the job is open, a yes from them would be accepted.
spec fn is_awaited(job: Job, party: Party, now: Moment) -> Bool {
  yeses = [Reply.yes, :pick(:patch), :pick(:replacement)]
  job.details.asks(party)
    and job.answers.get(party) is none
    and yeses.any(yes => steps.is_valid_answer(Job { ..job, stage: :open }, party, yes, now))
}
