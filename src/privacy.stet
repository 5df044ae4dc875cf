// Proves that what a tenant is sent doesn't depend on a price, the plumber's note or someone else's
// reason, and that a stranger can't tell whether a job exists. Nothing calls this code.
import calls { CallError }
import zone { Zone }
import server/backend { Now, User }
import server/members { Member }
import ../share/contacts { Contacts }
import ../share/words { Party }
import ./access
import ./answers { Answer }
import ./events { Entry }
import ./history_view
import ./job { Job }
import ./job_rules
import ./job_view
import ./jobs
import ./mail_queue { Notice }
import ./mail_text
import ./proposal { Proposal }
import ./requests { Request }
import ./state { State }

pub proof fn a_tenants_job_keeps_the_secrets(one: State, other: State, user: User, id: Text) {
  require is_tenant_of_alike_jobs(one, other, user, id)

  claim jobs.one(user, one, id) == jobs.one(user, other, id)

  if one.live_job(id) is some(a) and other.live_job(id) is some(b) {
    job_view.a_tenant_is_shown_alike(id, a, b, user.id)
    access.people_are_shown_alike(one, other, a, b, user.id)
  }
}

pub proof fn a_tenants_history_keeps_the_secrets(
  one: State,
  other: State,
  user: User,
  id: Text,
  a: [Entry],
  b: [Entry],
) {
  require is_tenant_of_alike_jobs(one, other, user, id)
  require access.has_history(one, id, a)
    and access.has_history(other, id, b)
    and histories_are_alike(a, b, user.id)

  claim if jobs.history(user, one, id) returns first
      and jobs.history(user, other, id) returns second {
    first == second
  }

  if one.live_job(id) is some(job) and job.clocks() returns clocks {
    entries_are_told_alike(one, other, a.reversed(), b.reversed(), user.id, clocks)
  }
}

pub proof fn a_tenants_mail_keeps_the_secrets(
  one: State,
  other: State,
  user: User,
  member: Member,
  notice: Notice,
  link: Href,
  a: Entry,
  b: Entry,
) {
  require access.is_account_of(member, user)
    and is_tenant_of_alike_jobs(one, other, user, notice.job_id)
  require notice.entry_id is some(entry_id)
    and identical(one.saved_entry(notice.job_id, entry_id), some(a))
    and identical(other.saved_entry(notice.job_id, entry_id), some(b))
    and entries_are_alike(a, b, user.id)

  claim if mail_text.body(one, member, notice, link) returns first
      and mail_text.body(other, member, notice, link) returns second {
    first == second
  }

  if one.live_job(notice.job_id) is some(job) and job.clocks() returns clocks {
    an_entry_is_told_alike(one, other, a, b, user.id, clocks)
  }
}

// Each job in a list is one of these views (`access.is_view_for`).
pub proof fn a_job_is_shown_alike(a: Job, b: Job, id: Str, reader_id: Str, people: Contacts) {
  require jobs_are_alike(a, b, reader_id)

  claim job_view.of(id, a, reader_id, :tenant, people)
    == job_view.of(id, b, reader_id, :tenant, people)

  job_view.a_tenant_is_shown_alike(id, a, b, reader_id)
}

// Every query about one job. Add a case for each new one.
pub type Query = job | history | details | request | forecast(Now, Request)

pub proof fn strangers_are_refused_alike(
  one: State,
  other: State,
  user: User,
  id: Text,
  query: Query,
) {
  require not access.may_see(one, user, id) and not access.may_see(other, user, id)

  claim refusal(one, user, id, query) is some(first)
    and identical(refusal(other, user, id, query), some(first))
}

pub proof fn tenants_are_refused_alike(
  one: State,
  other: State,
  user: User,
  id: Text,
  query: Query,
) {
  require is_tenant_of_alike_jobs(one, other, user, id) and query is not :job | :history

  claim refusal(one, user, id, query) is some(first)
    and identical(refusal(other, user, id, query), some(first))
}

fn refusal(db: State, user: User, id: Text, query: Query) -> CallError? fails nothing {
  {
    match query {
      :job => _ = jobs.one(user, db, id)
      :history => _ = jobs.history(user, db, id)
      :details => _ = jobs.details_of(user, db, id)
      :request => _ = requests.current(user, db, id)
      :forecast(now, request) => _ = requests.would_clear(user, db, now, id, request)
    }
  } catch failure {
    if failure is CallError(refused) { return refused }
  }

  none
}

// Two values are alike if they differ only in what a tenant may not know.
spec fn is_tenant_of_alike_jobs(one: State, other: State, user: User, id: Str) -> Bool {
  identical(one.names, other.names)
    and identical(one.phones, other.phones)
    and identical(one.standings, other.standings)
    and one.live_job(id) is some(a)
    and other.live_job(id) is some(b)
    and a.details.has_tenant(user.id)
    and (a.is_sample or not one.is_sample_person(user.id))  // Otherwise they're a stranger.
    and jobs_are_alike(a, b, user.id)
}

pub spec fn jobs_are_alike(a: Job, b: Job, reader_id: Str) -> Bool {
  a == Job { ..b, proposal: a.proposal, answers: a.answers }
    and proposals_are_alike(a.proposal, b.proposal)
    and (every party: Party {
      answers_are_alike(
        a.answers.get(party),
        b.answers.get(party),
        is_own: party == :tenant(reader_id),
      )
    })
    and job_rules.has_only_current_answers(a)
    and job_rules.has_only_current_answers(b)
}

pub spec fn proposals_are_alike(one: Proposal?, other: Proposal?) -> Bool {
  (some(a), some(b)) = (one, other) else return one is none and other is none
  a.stretch == b.stretch
    and a.shutoff == b.shutoff
    and a.patch?.hours == b.patch?.hours
    and a.replacement?.hours == b.replacement?.hours
}

spec fn answers_are_alike(one: Answer?, other: Answer?, is_own: Bool) -> Bool {
  (some(a), some(b)) = (one, other) else return one is none and other is none
  a.giver_id == b.giver_id
    and (a.terms == b.terms or (a.terms is :price(_) and b.terms is :price(_)))
    and (a.reply == b.reply or (not is_own and a.reply is :no(_) and b.reply is :no(_)))
}

spec fn histories_are_alike(a: [Entry], b: [Entry], reader_id: Str) -> Bool {
  a.size == b.size and every i in 0..a.size { entries_are_alike(a[i], b[i], reader_id) }
}

spec fn entries_are_alike(a: Entry, b: Entry, reader_id: Str) -> Bool {
  is_own = a.user_id == reader_id
  a.user_id == b.user_id
    and a.name == b.name
    and a.others == b.others
    and a.at == b.at
    and match (a.event, b.event) {
      (:proposed(was, now, cleared), :proposed(other_was, other_now, other_cleared)) =>
        proposals_are_alike(was, other_was)
          and proposals_are_alike(now, other_now)
          and cleared == other_cleared
      (:answered(answer), :answered(other))
        | (:answered_at_home(answer), :answered_at_home(other)) =>
          answers_are_alike(answer, other, is_own: is_own)
      (:called_off(reason), :called_off(other)) => reason == other or not is_own
      (:made_up(_), :made_up(_)) => true  // A sample's past is listed as entries of its own.
      else => a.event == b.event
    }
}

proof fn an_entry_is_told_alike(
  one: State,
  other: State,
  a: Entry,
  b: Entry,
  reader_id: Str,
  clocks: Zone,
) {
  require identical(one.names, other.names) and entries_are_alike(a, b, reader_id)

  claim history_view.tell(one, a, reader_id, :tenant, clocks)
    == history_view.tell(other, b, reader_id, :tenant, clocks)

  if a.event is :proposed(was, now, _) and b.event is :proposed(other_was, other_now, _) {
    history_view.a_revision_is_told_alike(was, now, other_was, other_now, clocks)
  }
}

proof fn entries_are_told_alike(
  one: State,
  other: State,
  a: [Entry],
  b: [Entry],
  reader_id: Str,
  clocks: Zone,
) {
  require identical(one.names, other.names) and histories_are_alike(a, b, reader_id)

  claim history_view.lines(one, a, reader_id, :tenant, clocks)
    == history_view.lines(other, b, reader_id, :tenant, clocks)

  prove every i in 0..a.size {
    identical(
      history_view.line(one, a[i], reader_id, :tenant, clocks),
      history_view.line(other, b[i], reader_id, :tenant, clocks),
    )
  } by {
    an_entry_is_told_alike(one, other, a[i], b[i], reader_id, clocks)
  }

  filter_maps_agree(
    a,
    b,
    entry => history_view.line(one, entry, reader_id, :tenant, clocks),
    entry => history_view.line(other, entry, reader_id, :tenant, clocks),
  )
}

proof fn filter_maps_agree<T, U>(a: [T], b: [T], f: fn(T) -> U?, g: fn(T) -> U?) {
  require a.size == b.size and every i in 0..a.size { identical(f(a[i]), g(b[i])) }

  claim identical(a.filter_map(f), b.filter_map(g))

  if a.size > 0 { filter_maps_agree(a[..a.size - 1], b[..b.size - 1], f, g) }
}
