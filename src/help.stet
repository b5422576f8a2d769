// Keeps track of the open homes that nobody is seeing to.
import server/saved_state { Tx }
import ./help_emails
import ./state { Home, Need, State }

// This follows every change, since so many can begin or end a wait, or change whom it concerns.
pub fn after_change(before: State, edit after: State, edit tx: Tx) {
  claim backdates_nothing(old after, after, old tx.now)

  is_all_the_same = after.readings.all_changes(before.readings, (_, _, _) => false)
    and after.homes.all_changes(before.homes, (_, _, _) => false)
    and after.people.all_changes(before.people, (_, _, _) => false)
    and after.reports.all_changes(before.reports, (_, _, _) => false)
    and after.taken_back.all_changes(before.taken_back, (_, _, _) => false)
    and after.owner_promises.all_changes(before.owner_promises, (_, _, _) => false)
    and after.serving.all_changes(before.serving, (_, _, _) => false)
    and after.off_duty_until.all_changes(before.off_duty_until, (_, _, _) => false)
  if is_all_the_same { return }

  for (id, home) in after.homes.all().to_list() {
    invariant backdates_nothing(old after, after, tx.now)

    is_second_flood = after.floods_again(before, home.details.level)
    if is_second_flood { after.needs.remove(id) }
    if is_second_flood or may_change_wait(before, after, id, home) {
      after.time_wait(id, home, is_second_flood, tx.now)
    }
  }

  chase(edit after, edit tx)
}

spec fn backdates_nothing(before: State, after: State, now: Moment) -> Bool {
  every id: Text {
    if after.waits.row(id) is some(since) { since >= now or before.waits.row(id) == since }
  }
}

// Timing a wait reads back through the whole threat, so it's only done when it could matter.
fn may_change_wait(before: State, after: State, id: Str, home: Home) -> Bool {
  after.may_move_threat(before, id, home)
    or before.is_open(home) != after.is_open(home)
    or not after.reports.all_changes(before.reports, ((home_id, _), _, _) => home_id != id)
    or not after.taken_back.all_changes(before.taken_back, ((home_id, _), _, _) => home_id != id)
    or before.owner_promises.get(id) != after.owner_promises.get(id)
}

// An earlier release may have left homes waiting, without timing them.
pub fn at_start(edit db: State, edit tx: Tx) {
  claim backdates_nothing(old db, db, old tx.now)

  for (id, home) in db.homes.all().to_list() {
    invariant backdates_nothing(old db, db, tx.now)

    db.time_wait(id, home, false, tx.now)
  }

  // A warden's return may have ended a need while the server was stopped, and then another began.
  for (id, due_at) in db.reviews.all().to_list().filter(((_, it)) => it <= tx.now) {
    if db.homes.get(id) is some(home) and not db.needs_help(id, home, due_at) {
      db.needs.remove(id)
    }
  }

  chase(edit db, edit tx)
}

// This sees to every home, so that those which are due together share an email.
pub fn review(edit db: State, edit tx: Tx, _home_id: Str) { chase(edit db, edit tx) }

fn chase(edit db: State, edit tx: Tx) {
  for (id, home) in db.homes.all().to_list() {
    if not db.needs_help(id, home, tx.now) {
      db.needs.remove(id)
    } else if not db.needs.has(id) {
      db.needs.put(id, Need { began: tx.now })
    }

    match next_review(db, id, home, tx.now) {
      some(due_at) => if db.reviews.get(id) != due_at { db.reviews.put(id, due_at) }
      none => db.reviews.remove(id)
    }
  }

  help_emails.queue(db, edit tx)
}

fn next_review(db: State, id: Str, home: Home, now: Moment) -> Moment? {
  since = try db.waits.get(id)
  serving_ids = home.details.warden_ids.filter(warden_id => db.serving.has(warden_id))
  returns = serving_ids.filter_map(warden_id => db.off_duty_until.get(warden_id))
  ([since, since + state.longest_wait] + returns).filter(it => it > now).min()
}
