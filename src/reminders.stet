// The emails that go each morning: to wardens for a reading, and to owners to change a seen code.
import server/members { Member }
import server/saved_state { Tx }
import ../share/village_time
import ./call_out_emails
import ./emails
import ./outbox
import ./state { State }
import ./wardens

pub const hour = 9

// This runs each morning. A run that was missed is made when the server starts, so an early one is
// the day before's.
pub fn send(edit db: State, edit tx: Tx) {
  now = village_time.clocks.to_local(tx.now)
  if now.time.hour < hour { return }
  ask_for_reading(db, edit tx)

  // Owners may have time to see to it on a Saturday.
  if now.date.weekday() == 6 { remind_owners(db, edit tx) }
}

fn ask_for_reading(db: State, edit tx: Tx) {
  for member in tx.members.list().items {
    if is_asked_for_reading(db, member, tx.now) {
      outbox.add(edit tx, emails.reading_wanted(member.id))
    }
  }
}

// Only readings can lock a home. They're timed to the minute, so their age is too.
pub fn is_asked_for_reading(db: State, member: Member, now: Moment) -> Bool {
  wardens.is_serving(member)
    and db.last_two_readings().first() is some((taken_at, _))
    and now.round_down(1m) - taken_at > 24h
    and call_out_emails.count_homes_calling(db, member.id) > 0
}

fn remind_owners(db: State, edit tx: Tx) {
  for (id, home) in db.homes.all().to_list() {
    if db.needs_new_code(id, home) and not db.threatens(home.details.level) {
      outbox.add(edit tx, emails.home_is(id, home, :locked_but_seen))
    }
  }
}
