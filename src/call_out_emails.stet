// Emails a warden that homes have opened to them, or holds that back for up to an hour.
import server/saved_state { Tx }
import ./emails
import ./outbox
import ./state { State }
import ./wardens

// This may include a warden who has stood down, whom `send` leaves out.
pub fn wardens_called(db: State, home_id: Str) -> List<Text> {
  home = db.homes.get(home_id) else return []
  if db.is_open(home) { home.details.warden_ids.filter(id => not db.is_disabled(id)) } else { [] }
}

pub fn count_homes_calling(db: State, warden_id: Str) -> Int {
  db.homes.all().keys().count(id => wardens_called(db, id).has(warden_id))
}

pub fn send(edit tx: Tx, warden_id: Str, homes: Int) {
  if homes > 0 and wardens.is_serving_in(tx, warden_id) {
    outbox.add(edit tx, emails.call_out(warden_id, homes))
  }
}

// Anyone can join, so without this they could fill a warden's inbox by editing a home over and
// over.
const least_gap = 1h

// For homes that their owner's own change has opened. The key is the owner and the warden.
pub fn send_or_hold(edit db: State, edit tx: Tx, key: (Text, Text), homes: Int) {
  if db.last_calls.get(key) is some(last) and tx.now - last < least_gap {
    db.held_calls.put(key, last + least_gap)
  } else {
    db.held_calls.remove(key)
    db.last_calls.put(key, tx.now)
    send(edit tx, key.1, homes)
  }
}

// This runs when the hour is up, and counts that owner's homes which are open to the warden then.
pub fn send_held(edit db: State, edit tx: Tx, key: (Text, Text)) {
  db.held_calls.remove(key)
  count = db.homes.all()
    .to_list()
    .count(((id, home)) => home.owner_id == key.0 and wardens_called(db, id).has(key.1))
  if count > 0 { send_or_hold(edit db, edit tx, key, count) }
}
