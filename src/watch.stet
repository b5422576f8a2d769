// The homes that someone has reason to watch, which are their own and those that trust them. The
// chart marks their levels, and every screen says if one needs attention.
import server/backend { User }
import ../share/levels { Level }
import ./access
import ./state { Home, State }
import ./threat { Danger }

pub data WatchedHome {
  key id: Text,
  address: Text,
  level: Level,
  danger: Danger,
  is_own: Bool = false,
  needs_new_code: Bool = false,
}

export query homes(user: User, db: State) -> List<WatchedHome> {
  // Every screen reminds an owner of each of their homes whose code was viewed, and of no other.
  claim succeeds and every id: Text {
    (db.homes.row(id)?.owner_id == user.id and db.has_viewed_code(id))
      == result.any(home => home.id == id and home.needs_new_code)
  }

  caller = access.reader(user)
  lowest_first(own(caller, db) + entrusted(caller, db))
}

fn lowest_first(unsorted: [WatchedHome]) -> List<WatchedHome> {
  unsorted.sorted_by(home => home.level)
}

pub fn own(caller: access.Caller, db: State) -> List<WatchedHome> {
  claim every id: Text {
    (db.homes.row(id)?.owner_id == caller.id and db.has_viewed_code(id))
      == result.any(home => home.id == id and home.needs_new_code)
  }

  caller.own_homes(db).map(((id, home)) => WatchedHome {
    ..watched(db, id, home),
    is_own: true,
    needs_new_code: db.needs_new_code(id, home),
  })
}

pub fn entrusted(caller: access.Caller, db: State) -> List<WatchedHome> {
  caller.entrusted_homes(db).map(((id, home)) => watched(db, id, home))
}

fn watched(db: State, id: Str, home: Home) -> WatchedHome {
  level = home.details.level
  WatchedHome { id, address: home.details.address, level, danger: db.danger(level) }
}
