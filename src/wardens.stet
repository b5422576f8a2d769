// The wardens whom a householder can choose from.
import server/backend { Tx, User }
import server/members { Member }
import ./roles
import ./state { database }

pub data Warden { key id: Text, name: Text, phone: Text }

// Someone who hasn't accepted their invitation couldn't come yet.
pub fn is_serving(member: Member) -> Bool {
  roles.is_warden(member.role) and not member.disabled and not member.invited
}

pub fn is_serving_in(tx: Tx, person_id: Str) -> Bool {
  tx.members.get(person_id) is some(member) and is_serving(member)
}

// Leaves out the caller, who can't be their own warden.
export query others(user: User) -> List<Warden> {
  (everyone, db) = (database.members().list().items, database.state())
  everyone
    .filter(member => is_serving(member) and member.id != user.id)
    .map(member => Warden {
      id: member.id,
      name: db.name_of(member.id),
      phone: db.phone_of(member.id),
    })
    .sorted_by(warden => warden.name.lower_ascii())
}
