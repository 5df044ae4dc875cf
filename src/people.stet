// What plumbers and bosses do to other people's accounts. A plumber can only invite customers, and
// withdraw those invitations. Bosses also give roles and disable people, including each other.
// Nobody can change their own account here, so a boss is always left.
//
// Nothing here sets a password or an address, since whoever can do that can sign in as anyone, and
// read what's private to them. People choose their own passwords, by a link that's mailed to them.
import calls
import server/backend { After, Staff, Tx }
import server/members
import server/password_reset
import ./access
import ./account
import ./account { Phone, UserName }
import ./account_mail
import ./handover
import ./roles
import ./roles { Role }
import ./state { database, State }

// If the role went to whoever joined first, a stranger could take over a new server. If no admin
// can sign in, a new ADMIN_EMAIL adds another, who can then disable the old ones.
pub fn add_first_admin() {
  members.add_admin_from_env_with(
    "ADMIN_EMAIL",
    "ADMIN_PASSWORD",
    database,
    Role.boss.rank(),
    (draft, admin) => { draft.state.names.insert(admin.id, "The boss") },
  )
}

pub data Person {
  key id: Text,
  name: Text,
  email: Text,
  phone: Text,
  role: Role,
  is_me: Bool,
  is_invited: Bool,
  is_disabled: Bool,
  is_sample: Bool,
  may_change: Bool,
}

export query list(staff: Staff) -> List<Person> {
  access.check_is_real(database.state(), staff.id)
  database.members().list().items.map(member => Person {
    id: member.id,
    name: account.name_of(database.state(), member.id),
    email: member.name,
    phone: account.phone_of(database.state(), member.id),
    role: roles.with_rank(member.role),
    is_me: member.id == staff.id,
    is_invited: member.invited,
    is_disabled: member.disabled,
    is_sample: database.state().is_sample_person(member.id),
    may_change: if staff.role >= Role.boss.rank() {
      member.id != staff.id
    } else {
      member.invited and member.role < staff.role
    },
  })
}

// Adds a member, and mails them a link. Until they've used it, inviting them again sends a new one.
// Checking the mail settings needs a port, which a transaction can't use. So this returns `After`,
// and Invitation's `save` is the transaction.
export mutation invite(
  _: Staff,
  name: UserName,
  email: Text,
  role: Role,
  phone: Phone = "",
) -> After<Invitation, ()> {
  account_mail.check_can_send()
  After(Invitation { name, email, role, phone })
}

data Invitation { name: UserName, email: Text, role: Role, phone: Phone }

Invitation is backend.Change {
  fn save(self, staff: Staff, edit db: State, edit tx: Tx) {
    access.check_is_real(db, tx.user_id)
    if @role is not :customer { roles.check_is_boss(staff.role) }
    member = password_reset.invite(edit tx, @email, members.as_staff(staff), database)
    members.set_role(edit tx, member.id, @role.rank(), members.as_staff(staff), database)
    db.names.put(member.id, @name)
    db.phones.put(member.id, @phone)
    db.copy_standing(tx, member.id)
    handover.take_over_from(edit db, edit tx, [member.id])  // They may have had another role.
  }
}

// Removes someone who hasn't accepted, which ends their link and frees their address.
export mutation withdraw(staff: Staff, edit db: State, edit tx: Tx, id: Text) {
  access.check_is_real(db, tx.user_id)
  members.withdraw_invitation(edit tx, id, members.as_staff(staff), database)
  if db.jobs.count_by(it => it.person, id) > 0 {
    fail calls.invalid("They're on a job. Put someone else on it, or disable them instead.")
  }

  db.names.remove(id)
  db.phones.remove(id)
  db.standings.remove(id)
}

export mutation set_role(staff: Staff, edit db: State, edit tx: Tx, id: Text, role: Role) {
  roles.check_is_boss(staff.role)
  access.check_is_real(db, tx.user_id)
  members.set_role(edit tx, id, role.rank(), members.as_staff(staff), database)
  db.copy_standing(tx, id)
  handover.take_over_from(edit db, edit tx, [id])
}

// For someone who has left. They're signed out and can't sign in, and their rows stay.
export mutation set_disabled(
  staff: Staff,
  edit db: State,
  edit tx: Tx,
  id: Text,
  is_disabled: Bool,
) {
  roles.check_is_boss(staff.role)
  access.check_is_real(db, tx.user_id)
  if is_disabled {
    members.disable(edit tx, id, members.as_staff(staff), database)
    handover.take_over_from(edit db, edit tx, [id])
  } else {
    members.enable(edit tx, id, members.as_staff(staff), database)
  }

  db.copy_standing(tx, id)
}
