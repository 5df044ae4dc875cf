// What the server saves, and the rules that it follows. Rows are held in memory, and each change is
// synced to a log on disk before the reply is sent.
import server/members
import server/private_rows { Private }
import server/saved_state
import server/store
import ./events { Entry, Event, KnownAs }
import ./job { Details, Job }
import ./job_rules { JobChange }
import ./mail_queue { Notice }
import ./roles { Role }
import ./standing { Standing }

// A form shows the message that follows each `where`.
pub type UserName = Text
  where not it.is_blank() and it.char_count() <= 100, "Enter a name of up to 100 characters."

pub type Phone = Text
  where it.size <= 30 and it.bytes.all(c => c is '0'..='9' | '+' | '-' | '(' | ')' | '.' | ' '),
    "Enter a phone number, or leave this blank."

pub data JobIndexes { person: store.Index<Text> }

pub JobIndexes is store.Indexes<Text, Private<Job>> {
  fn add_keys(edit self, _id: Text, stored: Private<Job>) {
    spec saved = job_in(stored).details
    claim every id: Text {
      @person.has(id)
        == ((old @person).has(id)
          or id == saved.plumber_id
          or id == saved.boss_id
          or id == saved.owner_id
          or saved.has_tenant(id))
    }

    details = copy stored.read_for_index(@person).details
    @person.add(details.plumber_id)
    @person.add(details.boss_id)
    @person.add(details.owner_id)
    for tenant in details.tenants { @person.add(tenant.id) }
  }
}

pub type Samples = unused | shown | put_away

// Several people share a job, so a private row's owner is the job's id. access.stet opens them.
pub type State {
  // By user id. Show these to others, and not email addresses.
  pub names: store.Table<Text, UserName> = store.Table(),
  pub phones: store.Table<Text, Phone> = store.Table(),  // by user id
  pub standings: store.Table<Text, Standing> = store.Table(),  // by user id
  pub jobs: store.Table<Text, Private<Job>, store.InMemory, JobIndexes> = store.Table(),  // by id
  pub history: store.Table<(Text, Text), Private<Entry>> = store.Table(),  // by job, in order
  pub samples: Samples = :unused,
  repairs: Int = 0,
  held_mail: store.Table<(Text, Text), Notice> = store.Table(),  // by thread, in order
}

pub State is store.Tables

// Lets this change clear an open job's answers, and do nothing else but say so in its history.
pub fn State.mark_as_repair(edit self) { @repairs += 1 }

pub fn State.hold_mail(edit self, edit tx: saved_state.Tx, thread: Str, notice: Notice) {
  @held_mail.insert((thread, tx.new_id()), notice)
}

pub fn State.first_mail(self, thread: Str) -> Notice? {
  @held_mail.all().under(thread).limit(1).values().first()
}

pub fn State.remove_first_mail(edit self, thread: Str) {
  for key in @held_mail.all().under(thread).limit(1).keys() { @held_mail.remove(key) }
}

// Call this in each change that adds an account or alters one.
pub fn State.copy_standing(edit self, tx: saved_state.Tx, user_id: Str) {
  member = tx.members.get(user_id) else panic("the caller has just used this account")
  @standings.put(user_id, standing.of(member))
}

pub fn State.is_sample_person(self, user_id: Str) -> Bool {
  @standings.get(user_id)?.is_sample == true
}

pub fn State.is_on_staff(self, user_id: Str) -> Bool {
  @standings.get(user_id)?.is_on_staff == true
}

pub fn State.add_job(edit self, id: Str, added: Job) { @jobs.insert(id, Private(id, added)) }

pub fn State.save_job(edit self, id: Str, changed: Job) {
  claim @holds_job(id, changed)

  @jobs.put(id, Private(id, changed))
}

// Returns the new entry's id.
pub fn State.record(edit self, edit tx: saved_state.Tx, job_id: Str, take event: Event) -> Text {
  claim every key: (Text, Text) {
    identical(@history.row(key), (old @history).row(key))
      or (key.0 == job_id
        and @history.row(key) is some(row)
        and identical(row, Private(job_id, Entry {
          event: old event,
          user_id: tx.user_id,
          name: @names.get(tx.user_id),
          others: others_in(old event, @names),
          at: tx.now,
        })))
  }

  claim @saved_entry(job_id, result)?.event == old event
  claim @history.count_in(:under(job_id)) > (old @history).count_in(:under(job_id))

  others = others_in(event, @names)
  entry = Entry { event, user_id: tx.user_id, name: @names.get(tx.user_id), others, at: tx.now }
  id = tx.new_id()
  @history.insert((job_id, id), Private(job_id, entry))
  id
}

fn others_in(event: Event, names: store.Table<Text, UserName>) -> List<KnownAs> {
  events.people_named(event).map(user_id => KnownAs { user_id, name: names.get(user_id) })
}

// Claims read the tables with these.
pub spec fn State.holds_job(self, id: Str, expected: Job) -> Bool {
  @jobs.row(id) is some(row) and identical(job_in(row), expected)
}

pub spec fn State.saved_entry(self, job_id: Str, entry_id: Str) -> Entry? {
  (try @history.row((job_id, entry_id))).read(private_rows.read_as(job_id))
}

// The job with this id, unless it's a sample that has been put away.
pub spec fn State.live_job(self, id: Str) -> Job? {
  found = job_in(try @jobs.row(id))
  if found.is_sample and @samples is :put_away { none } else { found }
}

// This belongs with loop_facts.stet, but it names a private table.
pub spec fn State.only_holds_mail_since(self, before: State) -> Bool {
  identical(self, State { ..before, held_mail: @held_mail })
}

pub const database = saved_state.Database<State>.new()

// Users sign in with an email address that they've shown is theirs. Their session is in a cookie.
pub const store_options: saved_state.Options = saved_state.Options {
  members: members.Options {
    token_transport: :cookie,
    names: :confirmed_emails,
    // So that a boss who leaves can be removed by another.
    top_role: Role.boss.rank(),
  },
}

pub State is saved_state.Stored {
  keeps_members = true
  keeps_jobs = true
  staff_role = Role.plumber.rank()  // The lowest rank for an export that takes `Staff`.

  // This runs after every change, whichever mutation, job or sign-up made it. If a rule is broken,
  // nothing is saved. It's also proved that no mutation breaks one that says `keeps_rule`.
  fn rules(before: State, after: State, edit tx: saved_state.Tx) {
    // A new table won't compile until it's listed here. Give it a rule, or write `name: _`.
    State { names, phones, standings, jobs, history, samples, repairs, held_mail: _ } = after

    is_repair = repairs != before.repairs
    only_clears = not is_repair
      or (samples == before.samples
        and names.all_changes(before.names, (_, _, _) => false)
        and phones.all_changes(before.phones, (_, _, _) => false)
        and standings.all_changes(before.standings, (_, _, _) => false)
        and every_job_change(before, after, tx, change => change.only_clears_answers())
        and history.all_changes(before.history, ((id, _), old_row, new_row) => {
          (none, some(row)) = (old_row, new_row) else return false
          row.read(private_rows.read_as(id))?.event is some(:asked_again(_))
        }))

    kept_only_clears =
      tx.keeps_rule("a repair only clears an open job's answers, and says so", only_clears)
    proved require kept_only_clears

    only_own = names.all_changes(before.names, (member_id, _, _) => member_id == tx.user_id)
      and phones.all_changes(before.phones, (member_id, _, _) => member_id == tx.user_id)
    tx.guard_rule(
      "only staff can set someone else's name or phone",
      only_own or tx.role >= Role.plumber.rank(),
    )

    begins_blank = jobs.all_changes(before.jobs, (_, old_row, new_row) => {
      new_row is some(row) and (old_row is not none or job_rules.may_add(job_in(row), tx.role))
    })

    kept_begins_blank =
      tx.keeps_rule("staff open a job with no answers, and nobody removes one", begins_blank)
    proved require kept_begins_blank

    are_apart =
      jobs.all_new_values(before.jobs, row => job_in(row).details, job_rules.has_each_customer_once)
    tx.guard_rule("a job's owner and tenants have no other place on it", are_apart)

    stay_real = jobs.all_changes(before.jobs, (_, old_row, new_row) => {
      row = new_row else return true
      job_in(row).is_sample
        or adds_no_sample_person(before, tx.user_id, old_row.map(job_in), job_in(row))
    })

    kept_real = tx.keeps_rule("no sample person opens, changes or is put on a real job", stay_real)
    proved require kept_real

    in_order = every_job_change(before, after, tx, change => change.moves_in_order())
    kept_in_order = tx.keeps_rule("work starts only when every approval stands", in_order)
    proved require kept_in_order

    final = every_job_change(before, after, tx, change => change.keeps_what_was_agreed())
    kept_final = tx.keeps_rule("what was agreed can't change once work has started", final)
    proved require kept_final

    in_charge = every_job_change(before, after, tx, change => change.is_by_someone_in_charge())
    kept_in_charge =
      tx.keeps_rule("only a job's plumber or a boss changes more than an answer", in_charge)
    proved require kept_in_charge

    same_people = every_job_change(before, after, tx, change => change.keeps_who_is_asked())
    kept_same_people =
      tx.keeps_rule("after a request, only a boss stops someone from being asked", same_people)
    proved require kept_same_people

    own_answers = every_job_change(before, after, tx, change => change.has_only_own_answers())
    kept_own_answers =
      tx.keeps_rule("nobody answers for someone else, or to old terms", own_answers)
    proved require kept_own_answers

    same_house = every_job_change(before, after, tx, change => change.takes_no_answer_elsewhere())
    kept_same_house = tx.keeps_rule("no answer is kept for another address", same_house)
    proved require kept_same_house

    // What a repair may clear is in its own rule, above.
    clearing = is_repair
      or every_job_change(before, after, tx, change => change.clears_just_what_it_touches())
    kept_clearing =
      tx.keeps_rule("a change clears the answers that it touches, and no others", clearing)
    proved require kept_clearing

    is_recorded = jobs.all_changes(
      before.jobs,
      (id, _, _) => history.count_under(id) > before.history.count_under(id),
    )
    kept_recorded = tx.keeps_rule("every change to a job is in its history", is_recorded)
    proved require kept_recorded

    is_truthful = history.all_changes(before.history, ((id, _), _, new_row) => {
      row = new_row else return true
      entry = row.read(private_rows.read_as(id)) else return false
      changed = jobs.get(id) else return false
      entry.user_id == tx.user_id
        and entry.at == tx.now
        and (is_repair or entry.event is not :asked_again(_))
        and job_rules.is_true_of(entry, before.jobs.get(id).map(job_in), job_in(changed))
    })

    kept_truthful = tx.keeps_rule("an entry says truly who did what, and when", is_truthful)
    proved require kept_truthful

    is_fixed = history.all_old_rows(before.history, _ => false)
    kept_fixed = tx.keeps_rule("nobody rewrites the history", is_fixed)
    proved require kept_fixed
  }

  // This also runs when a new build starts, with every row counted as new.
  fn invariants(before: State, after: State, edit checks: saved_state.Checks) {
    // A proof starts from any rows at all, so it has to let off one that was already wrong.
    are_current = after.jobs.all_changes(before.jobs, (_, old_row, new_row) => {
      has_only_current_answers(new_row) or not has_only_current_answers(old_row)
    })

    kept_current = checks.keeps_rule("every saved answer is to the current proposal", are_current)
    proved require kept_current
  }
}

// Those whom an earlier release put on the job may stay, though they can't see it.
fn adds_no_sample_person(db: State, user_id: Str, was: Job?, changed: Job) -> Bool {
  Details { plumber_id, boss_id, owner_id, tenants, .. } = changed.details
  not db.is_sample_person(user_id)
    and (was?.details.plumber_id == plumber_id or not db.is_sample_person(plumber_id))
    and (was?.details.boss_id == boss_id or not db.is_sample_person(boss_id))
    and (was?.details.owner_id == owner_id or not db.is_sample_person(owner_id))
    and tenants.all(
      it => (was is some(earlier) and earlier.details.has_tenant(it.id))
        or not db.is_sample_person(it.id)
    )
}

fn has_only_current_answers(stored: Private<Job>?) -> Bool {
  row = stored else return true
  job_rules.has_only_current_answers(job_in(row))
}

fn every_job_change(
  before: State,
  after: State,
  tx: saved_state.Tx,
  holds: fn(JobChange) -> Bool,
) -> Bool {
  after.jobs.all_changes(before.jobs, (_, old_row, new_row) => {
    (some(was), some(changed)) = (old_row, new_row) else return true
    holds(JobChange {
      before: job_in(was),
      after: job_in(changed),
      user_id: tx.user_id,
      rank: tx.role,
      now: tx.now,
    })
  })
}

// The rules and the claims may look inside every job. main.stet keeps other code from calling this.
pub fn job_in(row: Private<Job>) -> Job { row.read(private_rows.read_as(row.owner)) else never }
