// Keeps track of the open homes that nobody is seeing to.
import server/saved_state { Tx }
import ./alerts
import ./state { State }

// This follows every change, since so many can begin or end a wait.
pub fn after_change(before: State, edit after: State, edit tx: Tx) {
  is_all_the_same = after.readings.all_changes(before.readings, (_, _, _) => false)
    and after.homes.all_changes(before.homes, (_, _, _) => false)
    and after.people.all_changes(before.people, (_, _, _) => false)
    and after.reports.all_changes(before.reports, (_, _, _) => false)
    and after.owner_promises.all_changes(before.owner_promises, (_, _, _) => false)
  if not is_all_the_same { update(before, edit after, edit tx) }
}

// For when nothing has changed but the time, or the release.
pub fn catch_up(edit db: State, edit tx: Tx) { update(copy db, edit db, edit tx) }

fn update(before: State, edit db: State, edit tx: Tx) {
  for (id, home) in db.homes.all().to_list() {
    db.time_wait(id, home, alerts.floods_again(before, db, home), tx.now)
  }
}
