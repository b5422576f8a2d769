// Who has looked at an owner's codes.
import fields
import server/backend { User }
import ../share/levels { Level }
import ./access
import ./state { Reading, State, Viewing }

pub data ListedViewing {
  key id: Text,
  viewed_at: Moment,
  warden: Text,
  renamed_to: Text?,
  address: Text,
  readings: ShownReadings,
  is_code_in_use: Bool,
}

pub ListedViewing is fields.Fields

// If one reading was both, it's only given as `opened_by`.
pub data ShownReadings {
  opened_by: ShownReading?,
  latest_high: ShownReading?,
  struck_beforehand: List<ShownStrike>,
}

pub data ShownReading { level: Level, taken_at: Moment, is_their_own: Bool, is_struck_out: Bool }

pub data ShownStrike { level: Level, taken_at: Moment, struck_by: Text, renamed_to: Text? }

// Includes those of homes that have since been removed.
export query mine(user: User, db: State) -> List<ListedViewing> {
  // The list has each of this owner's viewings, just once, and nobody else's.
  claim succeeds and every id: Text {
    (db.viewings.row((user.id, id)) is not none) == result.any(listed => listed.id == id)
  }

  claim succeeds and every i in 0..result.size {
    every j in 0..i { result[i].id != result[j].id }
  }

  claim succeeds and every listed in result {
    db.viewings.row((user.id, listed.id)) is some(viewing) and tells_of(db, viewing, listed)
  }

  // "Still in use" means that one of the owner's key boxes has the code that was seen.
  claim succeeds and every listed in result {
    listed.is_code_in_use == any home_id: Text {
      db.homes.row(home_id)?.owner_id == user.id
        and db.key_boxes.row(home_id)?.code == db.viewings.row((user.id, listed.id))?.code
    }
  }

  caller = access.reader(user)
  codes_in_use = caller.own_homes(db).map(((id, _)) => db.key_box(id).code)
  prove every id: Text {
    if db.homes.row(id)?.owner_id == user.id {
      db.key_boxes.row(id) is some(box) and codes_in_use.has(box.code)
    }
  }

  caller.own_viewings(db).map((((_, id), viewing)) => ListedViewing {
    id,
    viewed_at: viewing.viewed_at,
    warden: db.name_on(viewing),
    renamed_to: renamed_to(db, viewing.warden_id, db.name_on(viewing)),
    address: viewing.address,
    readings: shown_readings(db, viewing),
    is_code_in_use: codes_in_use.has(viewing.code),
  })
}

spec fn tells_of(db: State, viewing: Viewing, listed: ListedViewing) -> Bool {
  (listed.viewed_at, listed.address) == (viewing.viewed_at, viewing.address)
    and listed.warden == db.name_on(viewing)
    and (if viewing.warden_name is some(name) { listed.warden == name })
    and (listed.renamed_to else listed.warden) == db.name_of(viewing.warden_id)
    and listed.readings == shown_readings(db, viewing)
}

// Without this, a coordinator could take another warden's name for a viewing, and then change it
// back.
fn renamed_to(db: State, person_id: Str, name_then: Str) -> Text? {
  claim (result is none) == (db.name_of(person_id) == name_then)

  name = db.name_of(person_id)
  if name == name_then { none } else { name }
}

fn shown_readings(db: State, viewing: Viewing) -> ShownReadings {
  // Which readings these are depends on the viewing alone, and that never changes.
  claim result.opened_by.map(it => (it.taken_at, it.level))
    == viewing.opened_by.map(((taken_at, it)) => (taken_at, it.level))
  claim (result.latest_high is none) == (viewing.opened_by?.0 == viewing.latest_high_taken_at)
  claim if result.latest_high is some(it) {
    (it.taken_at, it.level) == (viewing.latest_high_taken_at, viewing.latest_high.level)
  }

  claim result.struck_beforehand.map(it => (it.level, it.taken_at, it.struck_by))
    == viewing.struck_beforehand.map(it => (it.struck.reading.level, it.struck.taken_at, it.name))

  // An owner can always tell what whoever struck one out is called now.
  claim result.struck_beforehand.map(it => it.renamed_to else it.struck_by)
    == viewing.struck_beforehand.map(it => db.name_of(it.struck.struck_by))

  latest_high = shown(db, viewing, viewing.latest_high_taken_at, viewing.latest_high)
  opened_by = viewing.opened_by.map(((taken_at, reading)) => shown(db, viewing, taken_at, reading))
  is_same = opened_by?.taken_at == latest_high.taken_at
  ShownReadings {
    opened_by,
    latest_high: if is_same { none } else { latest_high },
    struck_beforehand: viewing.struck_beforehand.map(it => ShownStrike {
      level: it.struck.reading.level,
      taken_at: it.struck.taken_at,
      struck_by: it.name,
      renamed_to: renamed_to(db, it.struck.struck_by, it.name),
    }),
  }
}

fn shown(db: State, viewing: Viewing, taken_at: Moment, reading: Reading) -> ShownReading {
  ShownReading {
    level: reading.level,
    taken_at,
    is_their_own: reading.recorded_by == viewing.warden_id,
    is_struck_out: db.struck_readings.has(reading.id),
  }
}
