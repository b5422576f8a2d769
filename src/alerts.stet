// Who is emailed as homes open and lock.
import server/members { Member }
import server/saved_state { Tx }
import ../share/village_time
import ./emails
import ./outbox { Email, Premise, Standing }
import ./state { Home, Retraction, State }
import ./threat
import ./wardens

// This follows every change, since a reading, a correction, an owner's edit or enabling an account
// can each open a home.
pub fn after_change(before: State, edit after: State, edit tx: Tx) {
  has_river_changed = not after.readings.all_changes(before.readings, (_, _, _) => false)
  has_home_changed = not after.homes.all_changes(before.homes, (_, _, _) => false)
  has_person_changed = not after.people.all_changes(before.people, (_, _, _) => false)
  if not has_river_changed and not has_home_changed and not has_person_changed { return }
  tell_owners(before, after, edit tx)
  for warden_id, count in new_call_outs(before, after) {
    if has_home_changed {
      call_or_hold(edit after, edit tx, (copy tx.user_id, copy warden_id), count)
    } else {
      call(edit tx, warden_id, count)
    }
  }
}

// Roles aren't in the State, so `after_change` can't see when someone becomes a warden again.
pub fn after_appointing(db: State, edit tx: Tx, warden_id: Str) {
  call(edit tx, warden_id, count_call_outs(db, warden_id))
}

fn tell_owners(before: State, after: State, edit tx: Tx) {
  for (id, home) in after.homes.all().to_list() {
    is_news = before.is_open(home) != after.is_open(home) or floods_again(before, after, home)
    if is_news and not after.has_left(home.owner_id) {
      outbox.add(edit tx, emails.standing(id, home, standing_of(after, id, home)))
    }
  }
}

// The outbox asks this just before it sends an email.
pub fn is_true(db: State, to: Member, premise: Premise, now: Moment) -> Bool {
  match premise {
    :has_call_outs => count_call_outs(db, to.id) > 0
    :needs_reading => is_asked_for_reading(db, to, now)
    :home_is(id, standing) =>
      db.homes.get(id) is some(home) and standing_of(db, id, home) == standing
    :report_stands(home_id, id) => not db.taken_back.has((home_id, id))
  }
}

// An earlier release queued a report's email with no premise, at the moment of that report.
pub fn is_old_email_taken_back(db: State, email: Email, queued_at: Moment) -> Bool {
  email.only_while is none
    and email.subject is "Your barriers are up" | "A warden had a problem"
    and db.taken_back.all().values().has(Retraction { owner_id: email.to_id, made_at: queued_at })
}

// It asks this too, since wardens may have come or gone while the email waited.
pub fn text_to_send(db: State, email: Email, now: Moment) -> Text {
  if email.only_while is some(:home_is(id, :open))
      and db.homes.get(id) is some(home)
      and not db.has_warden_on_duty(home, now) {
    return emails.threatened_with_nobody_on_duty(home)
  }

  email.text
}

fn standing_of(db: State, id: Str, home: Home) -> Standing {
  if db.is_open(home) { return :open }
  if db.needs_new_code(id, home) { :locked_but_seen } else { :locked_and_unseen }
}

fn count_call_outs(db: State, warden_id: Str) -> Int {
  db.homes.all().keys().count(id => wardens_called(db, id).has(warden_id))
}

// Whether this change has brought a second flood.
pub fn floods_again(before: State, after: State, home: Home) -> Bool {
  (last_at, _) = before.latest_high(home.details.level) else return false
  (latest_at, _) = after.latest_high(home.details.level) else return false
  latest_at - last_at > threat.longest_lull
}

// How many homes have just opened to each warden, or have flooded again.
fn new_call_outs(before: State, after: State) -> Map<Text, Int> {
  var counts = Map<Text, Int>()
  for (id, home) in after.homes.all().to_list() {
    called_before = if floods_again(before, after, home) { [] } else { wardens_called(before, id) }
    for warden_id in wardens_called(after, id) {
      if not called_before.has(warden_id) { counts.get_or_insert(warden_id, 0) += 1 }
    }
  }

  counts
}

fn wardens_called(db: State, home_id: Str) -> List<Text> {
  home = db.homes.get(home_id) else return []
  if db.is_open(home) { home.details.warden_ids.filter(id => not db.has_left(id)) } else { [] }
}

fn call(edit tx: Tx, warden_id: Str, homes: Int) {
  if homes > 0 and wardens.is_serving_in(tx, warden_id) {
    outbox.add(edit tx, emails.call_out(warden_id, homes))
  }
}

// Anyone can join, so without this they could fill a warden's inbox by editing a home over and
// over. The key is the owner and the warden.
fn call_or_hold(edit db: State, edit tx: Tx, key: (Text, Text), homes: Int) {
  if db.last_calls.get(key) is some(last) and tx.now - last < 1h {
    db.held_calls.put(key, last + 1h)
  } else {
    db.held_calls.remove(key)
    db.last_calls.put(key, tx.now)
    call(edit tx, key.1, homes)
  }
}

// This runs when the hour is up, and counts that owner's homes which are open to the warden then.
pub fn make_held_call(edit db: State, edit tx: Tx, key: (Text, Text)) {
  db.held_calls.remove(key)
  count = db.homes.all()
    .to_list()
    .count(((id, home)) => home.owner_id == key.0 and wardens_called(db, id).has(key.1))
  if count > 0 { call_or_hold(edit db, edit tx, key, count) }
}

pub const reminder_hour = 9

// This runs each morning. A run that was missed is made when the server starts, so an early one is
// the day before's.
pub fn send_reminders(edit db: State, edit tx: Tx) {
  now = village_time.clocks.to_local(tx.now)
  if now.time.hour < reminder_hour { return }
  ask_for_reading(db, edit tx)

  // Owners may have time to see to it on a Saturday.
  if now.date.weekday() == 6 { remind_owners(db, edit tx) }
}

fn ask_for_reading(db: State, edit tx: Tx) {
  for member in tx.members.list().items {
    if is_asked_for_reading(db, member, tx.now) {
      outbox.add(edit tx, emails.reading_wanted(member.id))
    }
  }
}

// Only readings can lock a home. They're timed to the minute, so their age is too.
fn is_asked_for_reading(db: State, member: Member, now: Moment) -> Bool {
  wardens.is_serving(member)
    and db.last_two_readings().first() is some((taken_at, _))
    and now.round_down(1m) - taken_at > 24h
    and count_call_outs(db, member.id) > 0
}

fn remind_owners(db: State, edit tx: Tx) {
  for (id, home) in db.homes.all().to_list() {
    if db.needs_new_code(id, home) and not db.threatens(home.details.level) {
      outbox.add(edit tx, emails.standing(id, home, :locked_but_seen))
    }
  }
}
