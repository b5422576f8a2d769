// The wardens whom a householder can choose from.
import server/backend { User }
import server/members { Member }
import ./roles
import ./state { database }

pub data Warden { key id: Text, name: Text }

// Someone who hasn't accepted their invitation couldn't come yet.
pub fn is_serving(member: Member) -> Bool {
  roles.is_warden(member.role) and not member.disabled and not member.invited
}

// Leaves out the caller, who can't be their own warden.
export query others(user: User) -> List<Warden> {
  database.members()
    .list().items
    .filter(member => is_serving(member) and member.id != user.id)
    .map(member => Warden { id: member.id, name: database.state().name_of(member.id) })
    .sorted_by(warden => warden.name.lower_ascii())
}
