// Keeps track of the open homes that nobody is seeing to.
import server/saved_state { Tx }
import ./changes { changed_keys, has_changed }
import ./help_emails
import ./state { Home, Need, State }

// This follows every change, since so many can begin or end a wait, or change whom it concerns.
pub fn after_change(before: State, edit after: State, edit tx: Tx) {
  claim backdates_nothing(old after, after, old tx.now)

  touched = touched_by(before, after)
  if touched == Touched {} { return }

  for (id, home) in after.homes.all().to_list() {
    invariant backdates_nothing(old after, after, tx.now)

    is_second_flood = after.floods_again(before, home.details.level)
    if is_second_flood { after.needs.remove(id) }
    if is_second_flood or touched.may_change_wait(before, after, id, home) {
      after.time_wait(id, home, is_second_flood, tx.now)
    }
  }

  chase(edit after, edit tx)
}

spec fn backdates_nothing(before: State, after: State, now: Moment) -> Bool {
  every id: Text {
    if after.waits.row(id) is some(since) { since >= now or before.waits.row(id) == since }
  }
}

// What a change has touched, of all that decides whether a home is chased and whom that concerns.
type Touched {
  is_river_or_home: Bool = false,  // or an owner, since disabling them locks their homes
  is_duty: Bool = false,
  homes_with_news: List<Text> = [],
}

// This is the only list of those tables.
fn touched_by(before: State, after: State) -> Touched {
  reported =
    changed_keys(before.reports, after.reports) + changed_keys(before.taken_back, after.taken_back)
  Touched {
    is_river_or_home: has_changed(before.readings, after.readings)
      or has_changed(before.homes, after.homes)
      or has_changed(before.people, after.people),
    is_duty: has_changed(before.serving, after.serving)
      or has_changed(before.off_duty_until, after.off_duty_until),
    homes_with_news: reported.map(((home_id, _)) => home_id)
      + changed_keys(before.owner_promises, after.owner_promises),
  }
}

// Timing a wait reads back through the whole threat, so it's only done when it could matter.
fn Touched.may_change_wait(self, before: State, after: State, id: Str, home: Home) -> Bool {
  if @homes_with_news.has(id) { return true }
  @is_river_or_home
    and (after.may_move_threat(before, id, home) or before.is_open(home) != after.is_open(home))
}

// An earlier release may have left homes waiting, without timing them.
pub fn at_start(edit db: State, edit tx: Tx) {
  claim backdates_nothing(old db, db, old tx.now)

  for (id, home) in db.homes.all().to_list() {
    invariant backdates_nothing(old db, db, tx.now)

    db.time_wait(id, home, false, tx.now)
  }

  // A warden's return may have ended a need while the server was stopped, and then another began.
  for (id, due_at) in db.reviews.all().to_list().filter(((_, it)) => it <= tx.now) {
    if db.homes.get(id) is some(home) and not db.needs_help(id, home, due_at) {
      db.needs.remove(id)
    }
  }

  chase(edit db, edit tx)
}

// This sees to every home, so that those which are due together share an email.
pub fn review(edit db: State, edit tx: Tx, _home_id: Str) { chase(edit db, edit tx) }

fn chase(edit db: State, edit tx: Tx) {
  for (id, home) in db.homes.all().to_list() {
    if not db.needs_help(id, home, tx.now) {
      db.needs.remove(id)
    } else if not db.needs.has(id) {
      db.needs.put(id, Need { began: tx.now })
    }

    match next_review(db, id, home, tx.now) {
      some(due_at) => if db.reviews.get(id) != due_at { db.reviews.put(id, due_at) }
      none => db.reviews.remove(id)
    }
  }

  help_emails.queue(db, edit tx)
}

fn next_review(db: State, id: Str, home: Home, now: Moment) -> Moment? {
  since = try db.waits.get(id)
  serving_ids = home.details.warden_ids.filter(warden_id => db.serving.has(warden_id))
  returns = serving_ids.filter_map(warden_id => db.off_duty_until.get(warden_id))
  ([since, since + state.longest_wait] + returns).filter(it => it > now).min()
}
