// The homes that someone has reason to watch, which are their own and those that trust them. The
// chart marks their levels, and every screen says if one needs attention.
import server/backend { User }
import ../share/levels { Level }
import ./access
import ./state { Home, State }
import ./threat { Danger }

pub data WatchedHome {
  key id: Text,
  address: Text,
  level: Level,
  danger: Danger,
  is_own: Bool = false,
  needs_new_code: Bool = false,
}

// Gives the lowest first.
export query homes(user: User, db: State) -> List<WatchedHome> {
  // Every screen reminds an owner of each of their homes whose code was viewed, and of no other.
  claim succeeds and every id: Text {
    (db.homes.row(id)?.owner_id == user.id and db.has_viewed_code(id))
      == result.any(home => home.id == id and home.needs_new_code)
  }

  caller = access.reader(user)
  entrusted = caller.entrusted_homes(db).map(((id, home)) => watched(db, id, home))
  own = caller.own_homes(db).map(((id, home)) => WatchedHome {
    ..watched(db, id, home),
    is_own: true,
    needs_new_code: db.needs_new_code(id, home),
  })

  prove every id: Text {
    if db.homes.row(id)?.owner_id == user.id and db.has_viewed_code(id) {
      own.any(home => home.id == id and home.needs_new_code)
    }
  }

  (own + entrusted).sorted_by(home => home.level)
}

fn watched(db: State, id: Str, home: Home) -> WatchedHome {
  level = home.details.level
  WatchedHome { id, address: home.details.address, level, danger: db.danger(level) }
}
