// What the server saves. Rows are held in memory, and each change is held to state_rules.stet and
// synced to a log on disk before the reply is sent.
import server/members
import server/private_rows { Private }
import server/saved_state
import server/store
import ./events { Entry, Event, KnownAs }
import ./job { Job }
import ./mail_queue { Notice }
import ./roles { Role }
import ./standing { Standing }
import ./state_rules

// A form shows the message that follows each `where`.
pub type UserName = Text
  where not it.is_blank() and it.char_count() <= 100, "Enter a name of up to 100 characters."

pub type Phone = Text
  where it.size <= 30 and it.bytes.all(c => c is '0'..='9' | '+' | '-' | '(' | ')' | '.' | ' '),
    "Enter a phone number, or leave this blank."

pub data JobIndexes { person: store.Index<Text> }

pub JobIndexes is store.Indexes<Text, Private<Job>> {
  fn add_keys(edit self, _id: Text, stored: Private<Job>) {
    spec saved = job_in(stored).details
    claim every id: Text {
      @person.has(id)
        == ((old @person).has(id)
          or id == saved.plumber_id
          or id == saved.boss_id
          or id == saved.owner_id
          or saved.has_tenant(id))
    }

    details = copy stored.read_for_index(@person).details
    @person.add(details.plumber_id)
    @person.add(details.boss_id)
    @person.add(details.owner_id)
    for tenant in details.tenants { @person.add(tenant.id) }
  }
}

pub type Samples = unused | shown | put_away

// Several people share a job, so a private row's owner is the job's id. access.stet opens them.
pub type State {
  // By user id. Show these to others, and not email addresses.
  pub names: store.Table<Text, UserName> = store.Table(),
  pub phones: store.Table<Text, Phone> = store.Table(),  // by user id
  pub standings: store.Table<Text, Standing> = store.Table(),  // by user id
  pub jobs: store.Table<Text, Private<Job>, store.InMemory, JobIndexes> = store.Table(),  // by id
  pub history: store.Table<(Text, Text), Private<Entry>> = store.Table(),  // by job, in order
  pub samples: Samples = :unused,
  repairs: Int = 0,
  held_mail: store.Table<(Text, Text), Notice> = store.Table(),  // by thread, in order
}

pub State is store.Tables

// Lets this change clear an open job's answers, and do nothing else but say so in its history.
pub fn State.mark_as_repair(edit self) { @repairs += 1 }

pub fn State.hold_mail(edit self, edit tx: saved_state.Tx, thread: Str, notice: Notice) {
  @held_mail.insert((thread, tx.new_id()), notice)
}

pub fn State.first_mail(self, thread: Str) -> Notice? {
  @held_mail.all().under(thread).limit(1).values().first()
}

pub fn State.remove_first_mail(edit self, thread: Str) {
  for key in @held_mail.all().under(thread).limit(1).keys() { @held_mail.remove(key) }
}

// Call this in each change that adds an account or alters one.
pub fn State.copy_standing(edit self, tx: saved_state.Tx, user_id: Str) {
  member = tx.members.get(user_id) else panic("the caller has just used this account")
  @standings.put(user_id, standing.of(member))
}

pub fn State.is_sample_person(self, user_id: Str) -> Bool {
  @standings.get(user_id)?.is_sample == true
}

pub fn State.is_on_staff(self, user_id: Str) -> Bool {
  @standings.get(user_id)?.is_on_staff == true
}

pub fn State.add_job(edit self, id: Str, added: Job) { @jobs.insert(id, Private(id, added)) }

pub fn State.save_job(edit self, id: Str, changed: Job) {
  claim @holds_job(id, changed)

  @jobs.put(id, Private(id, changed))
}

// Returns the new entry's id.
pub fn State.record(edit self, edit tx: saved_state.Tx, job_id: Str, take event: Event) -> Text {
  claim every key: (Text, Text) {
    identical(@history.row(key), (old @history).row(key))
      or (key.0 == job_id
        and @history.row(key) is some(row)
        and identical(row, Private(job_id, Entry {
          event: old event,
          user_id: tx.user_id,
          name: @names.get(tx.user_id),
          others: others_in(old event, @names),
          at: tx.now,
        })))
  }

  claim @saved_entry(job_id, result)?.event == old event
  claim @history.count_in(:under(job_id)) > (old @history).count_in(:under(job_id))

  others = others_in(event, @names)
  entry = Entry { event, user_id: tx.user_id, name: @names.get(tx.user_id), others, at: tx.now }
  id = tx.new_id()
  @history.insert((job_id, id), Private(job_id, entry))
  id
}

fn others_in(event: Event, names: store.Table<Text, UserName>) -> List<KnownAs> {
  events.people_named(event).map(user_id => KnownAs { user_id, name: names.get(user_id) })
}

// Claims read the tables with these.
pub spec fn State.holds_job(self, id: Str, expected: Job) -> Bool {
  @jobs.row(id) is some(row) and identical(job_in(row), expected)
}

pub spec fn State.saved_entry(self, job_id: Str, entry_id: Str) -> Entry? {
  (try @history.row((job_id, entry_id))).read(private_rows.read_as(job_id))
}

// The job with this id, unless it's a sample that has been put away.
pub spec fn State.live_job(self, id: Str) -> Job? {
  found = job_in(try @jobs.row(id))
  if found.is_sample and @samples is :put_away { none } else { found }
}

// This belongs with loop_facts.stet, but it names a private table.
pub spec fn State.only_holds_mail_since(self, before: State) -> Bool {
  identical(self, State { ..before, held_mail: @held_mail })
}

pub const database = saved_state.Database<State>.new()

// Users sign in with an email address that they've shown is theirs. Their session is in a cookie.
pub const store_options: saved_state.Options = saved_state.Options {
  members: members.Options {
    token_transport: :cookie,
    names: :confirmed_emails,
    // So that a boss who leaves can be removed by another.
    top_role: Role.boss.rank(),
  },
}

pub State is saved_state.Stored {
  keeps_members = true
  keeps_jobs = true
  staff_role = Role.plumber.rank()  // The lowest rank for an export that takes `Staff`.

  // This runs after every change, whichever mutation or background job made it.
  fn rules(before: State, after: State, edit tx: saved_state.Tx) {
    // A new table won't compile until it's listed here. Decide which rules it needs.
    State {
      names: _,
      phones: _,
      standings: _,
      jobs: _,
      history: _,
      samples: _,
      repairs,
      held_mail: _,
    } = after

    is_repair = repairs != before.repairs
    only_clears = not is_repair or state_rules.only_clears_answers(before, after, tx)
    kept_only_clears =
      tx.keeps_rule("a repair only clears an open job's answers, and says so", only_clears)
    proved require kept_only_clears

    state_rules.check_profiles(before, after, edit tx)
    state_rules.check_jobs(before, after, edit tx)
    state_rules.check_steps(before, after, edit tx)
    state_rules.check_answers(before, after, edit tx, is_repair)
    state_rules.check_history(before, after, edit tx, is_repair)
  }

  // This also runs when a new build starts, with every row counted as new.
  fn invariants(before: State, after: State, edit checks: saved_state.Checks) {
    are_current = state_rules.answers_stay_current(before, after)
    kept_current = checks.keeps_rule("every saved answer is to the current proposal", are_current)
    proved require kept_current
  }
}

// The rules and the claims may look inside every job. main.stet keeps other code from calling this.
pub fn job_in(row: Private<Job>) -> Job { row.read(private_rows.read_as(row.owner)) else never }
