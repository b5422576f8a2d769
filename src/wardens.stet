// The wardens whom a householder can choose from.
import calls
import unicode
import server/backend { Now, Tx, User }
import server/members { Member }
import ./blanks { is_blank }
import ./roles
import ./state { database, State }

pub data Warden { key id: Text, name: Text, phone: Text, is_off_duty: Bool }

// Someone who hasn't accepted their invitation couldn't come yet.
pub fn is_serving(member: Member) -> Bool {
  roles.is_warden(member.role) and not member.disabled and not member.invited
}

pub fn is_serving_in(tx: Tx, person_id: Str) -> Bool {
  tx.members.get(person_id) is some(member) and is_serving(member)
}

// Call this after changing someone's role, disabling or enabling them, or taking their first
// password.
pub fn note_role(edit db: State, tx: Tx, person_id: Str) {
  if tx.members.get(person_id) is some(member) and is_serving(member) {
    role = roles.with_rank(member.role)
    if db.serving.get(person_id) != role { db.serving.put(person_id, role) }
  } else {
    db.serving.remove(person_id)
  }
}

// Leaves out the caller, who can't be their own warden.
export query others(user: User, now: Now) -> List<Warden> {
  (everyone, db) = (database.members().list().items, database.state())
  everyone
    .filter(member => is_serving(member) and member.id != user.id)
    .map(member => Warden {
      id: member.id,
      name: db.name_of(member.id),
      phone: db.phone_of(member.id),
      is_off_duty: db.is_off_duty(member.id, now),
    })
    .sorted_by(warden => warden.name.lower_ascii())
}

// What their name is compared by, or none for a householder. Someone who is only invited or is
// disabled has one too, since they may come to serve.
pub fn name_key(db: State, tx: Tx, person_id: Str) -> Text? {
  member = try tx.members.get(person_id)
  if not roles.is_warden(member.role) { return none }
  var joined = ""
  for c in db.name_of(person_id).chars {
    if not is_blank(c) { joined.push_char(c) }
  }

  unicode.name_key(joined)
}

// Owners choose and check wardens by name. So call this after changing someone's name or role, with
// their `name_key` from before. A name that they already shared may stay.
pub fn check_name(db: State, tx: Tx, person_id: Str, earlier_key: Text?) {
  key = name_key(db, tx, person_id) else return
  if key == earlier_key { return }
  for other_id in db.people.all().keys() {
    if other_id != person_id and name_key(db, tx, other_id) == key {
      advice = "Add their street to this person's name, so that owners can tell the two apart."
      fail calls.invalid(
        "A warden or coordinator is already called {db.name_of(other_id)}. {advice}"
      )
    }
  }
}
