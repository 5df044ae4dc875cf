// A boss can load sample jobs once, with made-up people to sign in as, and put them away later.
import calls { PasswordText }
import server/backend { After, Staff, Tx }
import server/members { PasswordHash }
import ./access
import ./job { Details, Job, Tenant }
import ./job_rules
import ./jobs
import ./loop_facts { is_same_change, only_adds_samples }
import ./roles { Role }
import ./sample_jobs { Sample }
import ./standing { sample_domain }
import ./state { Phone, Samples, State, UserName, database }
import ./handover

export query status(staff: Staff, db: State) -> Samples {
  roles.check_is_boss(staff.role)
  db.samples
}

export mutation load(staff: Staff, zone: Text, password: PasswordText) -> After<Loading, ()> {
  roles.check_is_boss(staff.role)
  jobs.check_zone(zone)
  After(Loading { zone, password: members.hash_password(password, database) })
}

data Loading { zone: Text, password: PasswordHash }

Loading is backend.Change {
  fn save(self, staff: Staff, edit db: State, edit tx: Tx) {
    access.check_is_real(db, tx.user_id)
    if db.samples is not :unused { fail calls.invalid("The samples have already been loaded.") }
    db.samples = :shown
    main = Details {
      address: "14 Alder Street",
      boss_id: staff.id,
      plumber_id: @add_person(edit db, edit tx, "plumber", "Pete Novak", "503 555 0101"),
      owner_id: @add_person(edit db, edit tx, "owner", "Olga Reyes", "503 555 0102"),
      tenants: [
        Tenant { id: @add_person(edit db, edit tx, "tenant", "Tom Baker", "503 555 0103") },
      ],
    }

    other = Details {
      ..main,
      plumber_id: @add_person(edit db, edit tx, "dana", "Dana Cho", "503 555 0104"),
      owner_id: @add_person(edit db, edit tx, "walt", "Walt Fisher", "503 555 0105"),
      tenants: [
        Tenant { id: @add_person(edit db, edit tx, "imani", "Imani Cole", "503 555 0106") },
      ],
    }

    neighbor_id = @add_person(edit db, edit tx, "ravi", "Ravi Shah", "503 555 0107")
    for id in [main.plumber_id, other.plumber_id] {
      members.set_role(edit tx, id, Role.plumber.rank(), members.as_staff(staff), database)
      db.copy_standing(tx, id)
    }

    roles.check_is_boss(tx.role)
    add_jobs(edit db, edit tx, sample_jobs.all(main, other, neighbor_id, @zone, tx.now))
  }
}

fn Loading.add_person(
  self,
  edit db: State,
  edit tx: Tx,
  login: Str,
  name: UserName,
  phone: Phone,
) -> Text {
  member = members.add_account(edit tx, "{login}{sample_domain}", @password, database)
  db.names.put(member.id, name)
  db.phones.put(member.id, phone)
  db.copy_standing(tx, member.id)
  member.id
}

fn add_jobs(edit db: State, edit tx: Tx, samples: [Sample]) {
  claim only_adds_samples(old db, db, tx.user_id, tx.now) and is_same_change(tx, old tx)

  for sample in samples {
    invariant only_adds_samples(old db, db, tx.user_id, tx.now) and is_same_change(tx, old tx)

    add_job(edit db, edit tx, sample)
  }
}

fn add_job(edit db: State, edit tx: Tx, sample: Sample) {
  require job_rules.has_only_current_answers(sample.job)
  claim only_adds_samples(old db, db, tx.user_id, tx.now) and is_same_change(tx, old tx)

  id = tx.new_id()
  db.add_job(id, Job { ..sample.job, is_sample: true })
  prove db.holds_job(id, Job { ..sample.job, is_sample: true })
  _ = db.record(edit tx, id, :made_up(sample.history))
  prove every other: Text {
    db.history.count_in(:under(other)) >= (old db).history.count_in(:under(other))
  }
}

// The jobs are no longer shown to anyone, and the sample people can't sign in.
export mutation put_away(staff: Staff, edit db: State, edit tx: Tx) {
  roles.check_is_boss(staff.role)
  access.check_is_real(db, tx.user_id)
  db.samples = :put_away
  ids = tx.members.list().items.map(member => copy member.id).filter(id => db.is_sample_person(id))
  for id in ids {
    members.disable(edit tx, id, members.as_staff(staff), database)
    db.copy_standing(tx, id)
  }

  handover.take_over_from(edit db, edit tx, ids)
}
