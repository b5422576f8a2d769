// Who is emailed as homes open and lock.
import server/saved_state { Tx }
import ./call_out_emails { count_homes_calling, wardens_called }
import ./changes { has_changed }
import ./emails
import ./outbox { HomeStatus }
import ./state { Home, State }

// This follows every change, since a reading, a correction, an owner's edit or enabling an account
// can each open a home.
pub fn after_change(before: State, edit after: State, edit tx: Tx) {
  is_owners_edit = has_changed(before.homes, after.homes)
  may_open_or_lock = is_owners_edit
    or has_changed(before.readings, after.readings)
    or has_changed(before.people, after.people)
  if not may_open_or_lock { return }

  tell_owners(before, after, edit tx)
  for warden_id, count in new_call_outs(before, after) {
    if is_owners_edit {
      call_out_emails.send_or_hold(edit after, edit tx, (copy tx.user_id, copy warden_id), count)
    } else {
      call_out_emails.send(edit tx, warden_id, count)
    }
  }
}

// Roles aren't in the State, so `after_change` can't see when someone becomes a warden again.
pub fn after_appointing(db: State, edit tx: Tx, warden_id: Str) {
  call_out_emails.send(edit tx, warden_id, count_homes_calling(db, warden_id))
}

fn tell_owners(before: State, after: State, edit tx: Tx) {
  for (id, home) in after.homes.all().to_list() {
    is_news =
      before.is_open(home) != after.is_open(home) or after.floods_again(before, home.details.level)
    if is_news and not after.is_disabled(home.owner_id) {
      outbox.add(edit tx, emails.home_is(id, home, status_of(after, id, home)))
    }
  }
}

pub fn status_of(db: State, id: Str, home: Home) -> HomeStatus {
  if db.is_open(home) { return :open }
  if db.needs_new_code(id, home) { :locked_but_seen } else { :locked_and_unseen }
}

// How many homes have just opened to each warden, or have flooded again.
fn new_call_outs(before: State, after: State) -> Map<Text, Int> {
  var counts = Map<Text, Int>()
  for (id, home) in after.homes.all().to_list() {
    is_second_flood = after.floods_again(before, home.details.level)
    called_before = if is_second_flood { [] } else { wardens_called(before, id) }
    for warden_id in wardens_called(after, id) {
      if not called_before.has(warden_id) { counts.get_or_insert(warden_id, 0) += 1 }
    }
  }

  counts
}
