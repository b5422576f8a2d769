// Who is emailed as homes open and lock.
import server/saved_state { Tx }
import ../share/village_time
import ./emails
import ./outbox
import ./state { Home, State }
import ./wardens

// This follows every change, since a reading, a correction or an owner's edit can each open a home.
pub fn after_change(before: State, edit after: State, edit tx: Tx) {
  has_river_changed = not after.readings.all_changes(before.readings, (_, _, _) => false)
  has_home_changed = not after.homes.all_changes(before.homes, (_, _, _) => false)
  if not has_river_changed and not has_home_changed { return }
  if has_river_changed { tell_owners(before, after, edit tx) }
  for warden_id, count in new_call_outs(before, after) {
    if not (tx.members.get(warden_id) is some(member) and wardens.is_serving(member)) { continue }
    if has_river_changed or may_call(edit after, tx, warden_id) {
      outbox.add(edit tx, emails.call_out(warden_id, count))
    }
  }
}

fn tell_owners(before: State, after: State, edit tx: Tx) {
  for (id, home) in after.homes.all().to_list() {
    match (before.threatens(home.details.level), after.threatens(home.details.level)) {
      (false, true) => outbox.add(edit tx, emails.threatened(home))
      (true, false) if after.needs_new_code(id, home) => outbox.add(edit tx, emails.reminder(home))
      (true, false) => outbox.add(edit tx, emails.locked(home))
      else => {}
    }
  }
}

// How many homes have just opened to each warden.
fn new_call_outs(before: State, after: State) -> Map<Text, Int> {
  var counts = Map<Text, Int>()
  for id in after.homes.all().keys() {
    called_before = wardens_called(before, id)
    for warden_id in wardens_called(after, id) {
      if not called_before.has(warden_id) { counts.get_or_insert(warden_id, 0) += 1 }
    }
  }

  counts
}

fn wardens_called(db: State, home_id: Str) -> List<Text> {
  home = db.homes.get(home_id) else return []
  is_open = db.threatens(home.details.level) and not db.has_left(home.owner_id)
  if is_open { home.details.warden_ids } else { [] }
}

// Anyone can join, so without this they could fill a warden's inbox by editing a home over and
// over.
fn may_call(edit db: State, tx: Tx, warden_id: Str) -> Bool {
  key = (copy tx.user_id, Text(warden_id))
  if db.last_calls.get(key) is some(last) and tx.now - last < 1h { return false }
  db.last_calls.put(key, tx.now)
  true
}

// This runs each morning, and reminds people on Saturdays, when they may have time to see to it.
pub fn remind_owners(edit db: State, edit tx: Tx) {
  if village_time.date(tx.now).weekday() != 6 { return }
  for (id, home) in db.homes.all().to_list() {
    if db.needs_new_code(id, home) and not db.threatens(home.details.level) {
      outbox.add(edit tx, emails.reminder(home))
    }
  }
}
