// What coordinators do to other people's accounts. They can demote or disable each other too, but
// nobody can change their own, so a coordinator is always left.
//
// Nothing here sets a password or an address, since whoever can do that can sign in as anyone, and
// read what's private to them. People choose their own passwords, by a link that's mailed to them.
import calls { Edit }
import fields
import server/backend { After, Staff, Tx }
import server/members
import server/password_reset
import ./account { UserName }
import ./account_mail
import ./alerts
import ./roles
import ./roles { Role }
import ./state { database, State }
import ./wardens

// If the role went to whoever joined first, a stranger could take over a new server. If no
// coordinator can sign in, a new ADMIN_EMAIL adds another, who can then disable the old ones.
pub fn add_first_coordinator() {
  members.add_admin_from_env_with(
    "ADMIN_EMAIL",
    "ADMIN_PASSWORD",
    database,
    Role.coordinator.rank(),
    (draft, admin) => {
      draft.state.people.insert(admin.id, state.Person { name: "Coordinator" })
    },
  )
}

pub data Person {
  key id: Text,
  name: UserName,
  email: Text,
  role: Role,
  is_invited: Bool,
  is_disabled: Bool,
  may_change: Bool,
}

pub Person is fields.Fields

export query list(staff: Staff) -> List<Person> {
  database.members().list().items.map(member => Person {
    id: member.id,
    name: database.state().people.get(member.id)?.name else "Someone",
    email: member.name,
    role: roles.with_rank(member.role),
    is_invited: member.invited,
    is_disabled: member.disabled,
    may_change: member.id != staff.id,
  })
}

// Adds a member, and mails them a link. Until they've used it, inviting them again sends a new one.
// Checking the mail settings needs a port, which a transaction can't use. So this returns `After`,
// and Invitation's `save` is the transaction.
export mutation invite(_: Staff, name: UserName, email: Text, role: Role) -> After<Invitation, ()> {
  account_mail.check_can_send()
  After(Invitation { name, email, role })
}

data Invitation { name: UserName, email: Text, role: Role }

Invitation is backend.Change {
  fn save(self, staff: Staff, edit db: State, edit tx: Tx) {
    member = password_reset.invite(edit tx, @email, members.as_staff(staff), database)
    earlier_key = wardens.name_key(db, tx, member.id)
    members.set_role(edit tx, member.id, @role.rank(), members.as_staff(staff), database)
    db.keep_name_on_viewings(member.id)
    db.people.put(member.id, state.Person { name: @name })
    wardens.check_name(db, tx, member.id, earlier_key)
  }
}

export mutation rename(
  _: Staff,
  edit db: State,
  edit tx: Tx,
  id: Text,
  change: Edit<UserName>,
) -> UserName {
  var person = db.people.get(id) else fail calls.not_found("That person has been removed.")
  earlier_key = wardens.name_key(db, tx, id)
  person.name = change.over(person.name)
  db.keep_name_on_viewings(id)
  db.people.put(id, person)
  wardens.check_name(db, tx, id, earlier_key)
  person.name
}

// Removes someone who hasn't accepted, which ends their link and frees their address.
export mutation withdraw(staff: Staff, edit db: State, edit tx: Tx, id: Text) {
  members.withdraw_invitation(edit tx, id, members.as_staff(staff), database)
  db.keep_name_on_viewings(id)
  db.people.remove(id)
}

export mutation set_role(staff: Staff, edit db: State, edit tx: Tx, id: Text, role: Role) {
  (was_serving, earlier_key) = (wardens.is_serving_in(tx, id), wardens.name_key(db, tx, id))
  members.set_role(edit tx, id, role.rank(), members.as_staff(staff), database)
  wardens.check_name(db, tx, id, earlier_key)
  wardens.note_role(edit db, tx, id)
  if not was_serving { alerts.after_appointing(db, edit tx, id) }
}

// Someone who is disabled is signed out and can't sign in. Their homes stay, but open to nobody,
// since they could no longer see who looked or take back their trust.
export mutation set_disabled(
  staff: Staff,
  edit db: State,
  edit tx: Tx,
  id: Text,
  is_disabled: Bool,
) {
  // The rules keep a home shut by this copy, since they can't see the account itself.
  claim if succeeds and db.people.has(id) { db.is_disabled(id) == is_disabled }

  _ = db.people.update(id, person => { person.is_disabled = is_disabled })
  if is_disabled {
    members.disable(edit tx, id, members.as_staff(staff), database)
  } else {
    members.enable(edit tx, id, members.as_staff(staff), database)
  }

  wardens.note_role(edit db, tx, id)
}
