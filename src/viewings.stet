// Who has looked at an owner's codes.
import fields
import server/backend { User }
import ../share/levels { Level }
import ./access
import ./state { State, Viewing }

pub data ListedViewing {
  key id: Text,
  viewed_at: Moment,
  warden: Text,
  address: Text,
  reading: OpeningReading,
  is_code_in_use: Bool,
}

pub ListedViewing is fields.Fields

// The reading that had reached the home's level when the warden looked.
pub data OpeningReading { level: Level, taken_at: Moment, is_their_own: Bool, is_struck_out: Bool }

// Includes those of homes that have since been removed.
export query mine(user: User, db: State) -> List<ListedViewing> {
  caller = access.reader(user)
  codes_in_use = caller.own_homes(db).map(((id, _)) => db.key_box(id).code)
  caller.own_viewings(db).map((((_, id), viewing)) => ListedViewing {
    id,
    viewed_at: viewing.viewed_at,
    warden: db.name_of(viewing.warden_id),
    address: viewing.address,
    reading: opening_reading(db, viewing),
    is_code_in_use: codes_in_use.has(viewing.code),
  })
}

fn opening_reading(db: State, viewing: Viewing) -> OpeningReading {
  OpeningReading {
    level: viewing.reading.level,
    taken_at: viewing.reading_taken_at,
    is_their_own: viewing.reading.recorded_by == viewing.warden_id,
    is_struck_out: db.struck_readings.has(viewing.reading.id),
  }
}
