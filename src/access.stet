// Who may see and do what. Queries and mutations get their jobs from these functions, and don't
// test the user themselves.
import calls
import server/backend { User }
import server/members { Member }
import server/private_rows { Private }
import ../share/contacts { Contact, Contacts }
import ../share/words { Party, Seat }
import ./account
import ./events { Entry }
import ./history_view { HistoryLine }
import ./job { Details, Job }
import ./job_view { JobView }
import ./privacy
import ./roles { Role }
import ./state { State }

// Returns a job and what the user is on it, or none if they may not know that it exists.
fn unlock(db: State, user_id: Str, rank: Int, id: Str) -> (Job, Seat)? {
  claim if result is some((job, seat)) { job.seat_of(user_id, rank) == some(seat) }

  // Customers see only their own property.
  claim if result is some((job, _)) and rank < Role.plumber.rank() {
    user_id == job.details.owner_id or job.details.has_tenant(user_id)
  }

  claim if result is some((job, _)) and db.is_sample_person(user_id) { job.is_sample }

  stored = try db.jobs.get(id)
  found = try stored.read(private_rows.read_as(stored.owner))
  if found.is_sample and db.samples is :put_away { return none }
  if not found.is_sample and db.is_sample_person(user_id) { return none }
  (found, try found.seat_of(user_id, rank))
}

// A stranger is told the same whether or not the job exists.
fn find(db: State, user: User, id: Str) -> (Job, Seat) {
  unlock(db, user.id, user.role, id) else fail calls.not_found("That job isn't one of yours.")
}

// Whatever their role, a sample person can only work on the sample jobs.
pub fn check_is_real(db: State, user_id: Str) {
  if db.is_sample_person(user_id) { fail calls.forbidden("A sample person can't do that.") }
}

pub fn may_mail(db: State, member: Member, id: Str) -> Bool {
  not member.disabled and unlock(db, member.id, member.role, id) is not none
}

// Returns the whole job, for someone who may change it.
pub fn job_to_run(db: State, user: User, id: Str) -> Job {
  claim if succeeds {
    db.holds_job(id, result) and result.seat_of(user.id, user.role) is some(:plumber | :boss)
  }

  (found, seat) = find(db, user, id)
  if not seat.runs_job {
    fail calls.forbidden("Only this job's plumber or a boss can do that.")
  }

  found
}

// Call this as well as `job_to_run` before a job is given new details.
pub fn check_may_correct(user: User, found: Job, details: Details) {
  // After a request, only a boss stops someone from being asked.
  claim if succeeds and found.proposal is not none and user.role < Role.boss.rank() {
    details.owner_id == found.details.owner_id
      and (details.asks_owner or not found.details.asks_owner)
      and found.details.tenants.all(tenant => details.has_tenant(tenant.id))
  }

  if found.is_sample {
    fail calls.forbidden("A sample's details can't be corrected.")
  }

  drops_someone = details.owner_id != found.details.owner_id
    or not found.details.parties().all(party => details.asks(party))
  if drops_someone and found.proposal is not none and user.role < Role.boss.rank() {
    fail calls.forbidden("Nothing was saved. Only a boss can stop someone from being asked.")
  }
}

// Returns the whole job, for a boss who isn't its owner or a tenant.
pub fn job_to_take_over(db: State, user_id: Str, rank: Int, id: Str) -> Job? {
  (found, seat) = try unlock(db, user_id, rank, id)
  if seat is :boss { found } else { none }
}

// The job, if the user is its plumber or a boss.
pub spec fn job_run_by(db: State, user: User, id: Str) -> Job? {
  found = try db.live_job(id)
  if db.is_sample_person(user.id) and not found.is_sample { return none }
  if found.seat_of(user.id, user.role) is some(:plumber | :boss) { found } else { none }
}

// Returns the whole job, and whose answer the user gives, which is `wanted` if they may give that.
// Only show them their own question.
pub fn job_to_answer(db: State, user: User, id: Str, wanted: Party) -> (Job, Party) {
  (found, seat) = find(db, user, id)
  if found.details.asks(wanted) and wanted.is_answered_by(user.id, seat) { return (found, wanted) }
  party = found.details.parties().first_where(it => it.is_answered_by(user.id, seat))
    else fail calls.forbidden("Only a boss, the owner or a tenant can answer.")
  (found, party)
}

// Customers see only their own property, and sample people only samples. This doesn't call
// `seat_of`, so that one slip can't change both.
pub spec fn may_see(db: State, user: User, id: Str) -> Bool {
  db.live_job(id)?.details is some(details)
    and (db.live_job(id)?.is_sample == true or not db.is_sample_person(user.id))
    and (user.role >= Role.plumber.rank()
      or user.id == details.owner_id
      or details.has_tenant(user.id))
}

// It's a job that the user may see, from their own seat, with no prices if they're its tenant.
pub spec fn is_view_for(db: State, user: User, shown: JobView) -> Bool {
  may_see(db, user, shown.id)
    and db.live_job(shown.id) is some(job)
    and job.seat_of(user.id, user.role) is some(seat)
    and identical(
      shown,
      job_view.of(shown.id, job, user.id, seat, people_on(db, job, user.id, seat)),
    )
    and if job.details.has_tenant(user.id) {
      shown.seat is :tenant and job_view.has_no_prices(shown, user.id)
    }
}

pub fn view_of(db: State, user: User, id: Str) -> JobView {
  claim succeeds == may_see(db, user, id)
  claim if succeeds { result.id == id and is_view_for(db, user, result) }

  (found, seat) = find(db, user, id)
  job_view.of(id, found, user.id, seat, people_on(db, found, user.id, seat))
}

// Every job that the user may see, newest first.
pub fn views(db: State, user: User) -> List<JobView> {
  claim every shown in result { is_view_for(db, user, shown) }
  claim every id: Text {
    if may_see(db, user, id) { result.any(shown => shown.id == id) }
  }

  ids = if user.role >= Role.plumber.rank() {
    db.jobs.all().keys()
  } else {
    db.jobs.all_with_key(it => it.person, user.id).keys()
  }

  prove every id: Text {
    if may_see(db, user, id) { ids.has(id) }
  }

  views_among(db, user, ids.reversed())
}

fn views_among(db: State, user: User, ids: [Text]) -> List<JobView> {
  claim every shown in result { is_view_for(db, user, shown) }
  claim every id in ids {
    if may_see(db, user, id) { result.any(shown => shown.id == id) }
  }

  ids.filter_map(id => {
    (found, seat) = try unlock(db, user.id, user.role, id)
    some(job_view.of(id, found, user.id, seat, people_on(db, found, user.id, seat)))
  })
}

// Newest first.
pub fn history_of(db: State, user: User, id: Str) -> List<HistoryLine> {
  claim succeeds == may_see(db, user, id)

  (found, seat) = find(db, user, id)
  history_view.lines(db, entries_of(db, id).reversed(), user.id, seat, found.clocks())
}

// One entry of a job's history, as this member may read it now. It's none if they can't see the
// job.
pub fn line_to_mail(db: State, member: Member, id: Str, entry_id: Str) -> HistoryLine? {
  claim every user: User {
    if is_account_of(member, user) { (result is not none) == may_see(db, user, id) }
  }

  (found, seat) = try unlock(db, member.id, member.role, id)
  stored = db.history.get((id, entry_id)) else panic("no entry is ever removed")
  entry = stored.read(private_rows.read_as(id)) else panic("an entry belongs to its job")
  history_view.in_words(db, entry, member.id, seat, found.clocks())
}

pub spec fn is_account_of(member: Member, user: User) -> Bool {
  member.id == user.id and member.role == user.role
}

// Oldest first. This doesn't test who is asking.
fn entries_of(db: State, id: Str) -> List<Entry> {
  claim every entry_id: Text {
    if db.saved_entry(id, entry_id) is some(entry) { result.any(it => identical(it, entry)) }
  }

  var entries = List<Entry>()
  rows = db.history.all().under(id).values()
  for at, stored in rows {
    invariant every row in rows[..at] {
      row.read(private_rows.read_as(id)) is some(entry) and entries.any(it => identical(it, entry))
    }

    saved = stored.read(private_rows.read_as(id)) else panic("an entry belongs to its job")
    if saved.event is :made_up(past) { entries.extend(past) }
    entries.push(saved)
  }

  entries
}

pub spec fn has_history(db: State, id: Str, entries: [Entry]) -> Bool {
  identical(entries_of(db, id), entries)
}

// Customers get the plumber's phone number while he works for the company, and never each other's.
fn people_on(db: State, found: Job, reader_id: Str, seat: Seat) -> Contacts {
  claim if seat is :owner | :tenant {
    result.boss.phone == ""
      and result.owner.phone == ""
      and every _, tenant in result.tenants { tenant.phone == "" }
  }

  claim if seat is :owner | :tenant {
    result.plumber.phone
      == if db.is_on_staff(found.details.plumber_id) {
        account.phone_of(db, found.details.plumber_id)
      } else {
        ""
      }
  }

  claim every id: Text {
    result.tenants.get(id)
      == if found.details.has_tenant(id) {
        some(contact(db, id, reader_id, has_phone: seat.is_staff))
      } else {
        none
      }
  }

  details = found.details
  may_call_plumber = seat.is_staff or db.is_on_staff(details.plumber_id)
  boss_id = found.answers.boss?.giver_id else details.boss_id  // Another may have stood in.
  Contacts {
    plumber: contact(db, details.plumber_id, reader_id, has_phone: may_call_plumber),
    boss: contact(db, boss_id, reader_id, has_phone: seat.is_staff),
    owner: contact(db, details.owner_id, reader_id, has_phone: seat.is_staff),
    tenants: Map.of(
      details.tenants,
      it => (copy it.id, contact(db, it.id, reader_id, has_phone: seat.is_staff)),
    ),
  }
}

fn contact(db: State, id: Str, reader_id: Str, has_phone: Bool) -> Contact {
  Contact {
    name: account.name_of(db, id),
    phone: if has_phone { account.phone_of(db, id) } else { "" },
    is_reader: id == reader_id,
  }
}

// privacy.stet needs this.
pub proof fn people_are_shown_alike(one: State, other: State, a: Job, b: Job, reader_id: Str) {
  require identical(one.names, other.names)
    and identical(one.phones, other.phones)
    and identical(one.standings, other.standings)
    and privacy.jobs_are_alike(a, b, reader_id)

  claim people_on(one, a, reader_id, :tenant) == people_on(other, b, reader_id, :tenant)

  spec first = people_on(one, a, reader_id, :tenant)
  spec second = people_on(other, b, reader_id, :tenant)
  prove every id: Text { first.tenants.get(id) == second.tenants.get(id) }
  prove first.tenants == second.tenants
}

// What's mailed is a line of its reader's own history, or else just the heading of a revision.
pub proof fn a_mailed_line_is_in_the_history(
  db: State,
  user: User,
  member: Member,
  id: Str,
  entry_id: Str,
) {
  require is_account_of(member, user)

  claim if line_to_mail(db, member, id, entry_id) returns some(mailed)
      and history_of(db, user, id) returns shown {
    shown.has(mailed)
      or (db.saved_entry(id, entry_id)?.event is some(:proposed(..))
        and mailed.story.facts.is_empty())
  }
}
