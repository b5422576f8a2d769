// The one place where a code is taken out of its key box. A claim in main.stet keeps it so.
import server/backend { Tx }
import server/private_rows
import ../share/levels { Level }
import ./access
import ./emails
import ./outbox
import ./roles
import ./state { Home, NamedStrike, State, Viewing }
import ./threat

// Returns a home's code, and in the same change records the viewing and tells its owner.
pub fn open_key_box(edit db: State, edit tx: Tx, home_id: Str) -> Text {
  spec home = (old db).homes.row(home_id)
  spec levels = (old db).readings.entries().map(((_, reading)) => reading.level)

  // This says when a warden is let in as well as when they aren't, since refusing them all would
  // keep every other rule and flood the house.
  claim succeeds
    == (roles.is_warden(old tx.role)
      and home is some(it)
      and it.details.warden_ids.has(old tx.user_id)
      and (old db).people.row(it.owner_id)?.is_disabled != true
      and threat.follows_rule(levels, it.details.level))

  // Whoever gets a code is on its owner's list of viewings, with that very code.
  claim if succeeds { adds_viewing(old db, db, home_id, old tx.user_id, result) }

  // And its owner is then reminded to change it.
  claim if succeeds {
    home is some(it)
      and db.key_boxes.row(home_id) is some(box)
      and db.has_been_seen(it.owner_id, box.code)
  }

  threatened = access.writer(tx).threatened_home(db, home_id)
  viewing = viewing_of(db, tx, home_id, threatened)
  reader = private_rows.read_as(viewing.code.owner)
  code = copy (viewing.code.read(reader) else panic("the reader is for its owner")).text
  db.viewings.insert((threatened.owner_id, tx.new_id()), viewing)
  outbox.add(edit tx, emails.viewed(threatened, db.name_of(tx.user_id), tx.now))
  code
}

pub spec fn adds_viewing(
  before: State,
  after: State,
  home_id: Str,
  warden_id: Str,
  code: Str,
) -> Bool {
  before.homes.row(home_id) is some(home) and any id: Text {
    before.viewings.row((home.owner_id, id)) is none
      and after.viewings.row((home.owner_id, id)) is some(viewing)
      and (viewing.home_id, viewing.warden_id) == (home_id, warden_id)
      and viewing.code.read(private_rows.read_as(viewing.code.owner))?.text == code
  }
}

fn viewing_of(db: State, tx: Tx, home_id: Str, home: Home) -> Viewing {
  // A false reading that held the home open is on the record, even once it's struck out.
  claim db.readings.row(result.latest_high_taken_at) == result.latest_high
    and result.latest_high.level >= home.details.level
    and every (taken_at, reading) in db.readings.entries() {
      taken_at <= result.latest_high_taken_at or reading.level < home.details.level
    }

  (taken_at, latest_high) = db.latest_high(home.details.level) else panic("the home is threatened")
  began = db.threat_began(home.details.level) else panic("the home is threatened")

  Viewing {
    home_id,
    address: home.details.address,
    code: db.key_box(home_id).code,
    warden_id: tx.user_id,
    warden_name: db.name_of(tx.user_id),
    viewed_at: tx.now,
    latest_high,
    latest_high_taken_at: taken_at,
    opened_by: (began, db.readings.get(began) else panic("a reading began the threat")),
    struck_beforehand: low_strikes(db, home.details.level, taken_at),
  }
}

// The struck readings that would have counted towards locking the home, in the order taken.
fn low_strikes(db: State, home_level: Level, latest_high_at: Moment) -> List<NamedStrike> {
  db.struck_readings.all()
    .values()
    .filter(it => it.reading.level < home_level and it.taken_at > latest_high_at)
    .map(struck => NamedStrike { struck, name: db.name_of(struck.struck_by) })
    .sorted_by(it => it.struck.taken_at)
}
