// What coordinators are told of the homes that need help, if their owners allow it.
import server/backend { Now, User }
import ./access
import ./roles
import ./state { Home, State }

pub data WaitingHome {
  key id: Text,
  address: Text,
  waiting_since: Moment,
  owner: Contact,
  wardens: List<Contact>,
}

pub data Contact { name: Text, phone: Text, is_off_duty: Bool = false }

// Gives the longest waiting first.
export query list(user: User, db: State, now: Now) -> List<WaitingHome> {
  // Only a coordinator gets the list, which has each ticked home that needs help and no others.
  claim succeeds == roles.is_coordinator(user.role)
  claim if succeeds {
    every listed in result {
      db.homes.row(listed.id) is some(home)
        and home.details.tells_coordinators
        and db.needs_help(listed.id, home, now)
        and (listed.address, listed.waiting_since)
          == (home.details.address, db.waits.row(listed.id))
    }
  }

  claim if succeeds {
    every (id, home) in db.homes.entries() {
      if home.details.tells_coordinators and db.needs_help(id, home, now) {
        result.any(listed => listed.id == id)
      }
    }
  }

  claim if succeeds { result.is_sorted_by(it => it.waiting_since) }

  caller = access.reader(user)
  caller.check_coordinator()
  waiting_homes(caller, db, now).sorted_by(it => it.waiting_since)
}

pub fn waiting_homes(caller: access.Caller, db: State, now: Moment) -> List<WaitingHome> {
  caller.homes_to_ring_round(db, now).map(((id, home)) => waiting_home(db, id, home, now))
}

fn waiting_home(db: State, id: Str, home: Home, now: Moment) -> WaitingHome {
  WaitingHome {
    id,
    address: home.details.address,
    waiting_since: db.waits.get(id) else panic("a home that needs help is waiting"),
    owner: Contact { name: db.name_of(home.owner_id), phone: db.phone_of(home.owner_id) },

    // Someone who has stood down is a householder again, whose number is private.
    wardens: home.details.warden_ids.filter(it => db.serving.has(it)).map(it => Contact {
      name: db.name_of(it),
      phone: db.phone_of(it),
      is_off_duty: db.is_off_duty(it, now),
    }),
  }
}
