// What the proof of `State.rules` needs to know of the loops that edit the State. None of it runs.
import server/private_rows
import server/saved_state
import ./job { Details, Job }
import ./job_rules
import ./state { State, job_in }

pub spec fn keeps_history(before: State, after: State) -> Bool {
  every key: (Text, Text) {
    before.history.row(key) is none or identical(after.history.row(key), before.history.row(key))
  }
}

// For the loop that loads the samples.
pub spec fn only_adds_samples(before: State, after: State, user_id: Str, now: Moment) -> Bool {
  keeps_history(before, after)
    and only_records_samples(before, after, user_id, now)
    and every id: Text {
      after.history.count_in(:under(id)) >= before.history.count_in(:under(id))
        and (identical(after.jobs.row(id), before.jobs.row(id))
          or (before.jobs.row(id) is none
            and after.jobs.row(id) is some(row)
            and job_in(row).is_sample
            and job_rules.has_only_current_answers(job_in(row))
            and after.history.count_in(:under(id)) > before.history.count_in(:under(id))))
    }
}

spec fn only_records_samples(before: State, after: State, user_id: Str, now: Moment) -> Bool {
  every key: (Text, Text) {
    if before.history.row(key) is none and after.history.row(key) is some(row) {
      row.read(private_rows.read_as(key.0)) is some(entry)
        and entry.event is :made_up(_)
        and entry.user_id == user_id
        and entry.at == now
        and before.jobs.row(key.0) is none
        and after.jobs.row(key.0) is not none
    }
  }
}

// For the loop that hands over a leaver's jobs.
pub spec fn only_hands_over(before: State, after: State, tx: saved_state.Tx) -> Bool {
  keeps_history(before, after)
    and only_records_handovers(before, after, tx.user_id, tx.now)
    and every id: Text {
      after.history.count_in(:under(id)) >= before.history.count_in(:under(id))
        and (identical(after.jobs.row(id), before.jobs.row(id))
          or (before.jobs.row(id) is some(was)
            and after.jobs.row(id) is some(row)
            and is_handover(job_in(was), job_in(row), tx.user_id, tx.role)
            and after.history.count_in(:under(id)) > before.history.count_in(:under(id))))
    }
}

// A boss has become an open job's plumber or its boss, and nothing else about it has changed.
pub spec fn is_handover(was: Job, now: Job, user_id: Str, rank: Int) -> Bool {
  Details { plumber_id, boss_id, .. } = now.details
  was.stage is :open
    and was.seat_of(user_id, rank) is some(:boss)
    and identical(now, Job { ..was, details: Details { ..was.details, plumber_id, boss_id } })
    and (plumber_id == was.details.plumber_id or plumber_id == user_id)
    and (boss_id == was.details.boss_id or boss_id == user_id)
}

pub spec fn only_records_handovers(before: State, after: State, user_id: Str, now: Moment) -> Bool {
  every key: (Text, Text) {
    if before.history.row(key) is none and after.history.row(key) is some(row) {
      row.read(private_rows.read_as(key.0)) is some(entry)
        and entry.user_id == user_id
        and entry.at == now
        and before.jobs.row(key.0) is some(was)
        and after.jobs.row(key.0) is some(changed)
        and job_in(was).details != job_in(changed).details
        and entry.event is :corrected(earlier, details, cleared)
        and earlier == job_in(was).details
        and details == job_in(changed).details
        and cleared.is_empty()
    }
  }
}

pub spec fn is_same_change(a: saved_state.Tx, b: saved_state.Tx) -> Bool {
  a.role == b.role and a.user_id == b.user_id and a.now == b.now
}
