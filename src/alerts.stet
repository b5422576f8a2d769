// Who is emailed as homes open and lock.
import server/members { Member }
import server/saved_state { Tx }
import ./call_out_emails { count_homes_calling, wardens_called }
import ./emails
import ./outbox { Email, Premise, Standing }
import ./reminders
import ./state { Home, Retraction, State }

// This follows every change, since a reading, a correction, an owner's edit or enabling an account
// can each open a home.
pub fn after_change(before: State, edit after: State, edit tx: Tx) {
  has_river_changed = not after.readings.all_changes(before.readings, (_, _, _) => false)
  has_home_changed = not after.homes.all_changes(before.homes, (_, _, _) => false)
  has_person_changed = not after.people.all_changes(before.people, (_, _, _) => false)
  if not has_river_changed and not has_home_changed and not has_person_changed { return }
  tell_owners(before, after, edit tx)
  for warden_id, count in new_call_outs(before, after) {
    if has_home_changed {
      call_out_emails.send_or_hold(edit after, edit tx, (copy tx.user_id, copy warden_id), count)
    } else {
      call_out_emails.send(edit tx, warden_id, count)
    }
  }
}

// Roles aren't in the State, so `after_change` can't see when someone becomes a warden again.
pub fn after_appointing(db: State, edit tx: Tx, warden_id: Str) {
  call_out_emails.send(edit tx, warden_id, count_homes_calling(db, warden_id))
}

fn tell_owners(before: State, after: State, edit tx: Tx) {
  for (id, home) in after.homes.all().to_list() {
    is_news =
      before.is_open(home) != after.is_open(home) or after.floods_again(before, home.details.level)
    if is_news and not after.has_left(home.owner_id) {
      outbox.add(edit tx, emails.standing(id, home, standing_of(after, id, home)))
    }
  }
}

// The outbox asks this just before it sends an email.
pub fn is_true(db: State, to: Member, premise: Premise, now: Moment) -> Bool {
  match premise {
    :has_call_outs => count_homes_calling(db, to.id) > 0
    :needs_reading => reminders.is_asked_for_reading(db, to, now)
    :home_is(id, standing) =>
      db.homes.get(id) is some(home) and standing_of(db, id, home) == standing
    :report_stands(home_id, id) => not db.taken_back.has((home_id, id))
  }
}

// An earlier release queued a report's email with no premise, at the moment of that report.
pub fn is_old_email_taken_back(db: State, email: Email, queued_at: Moment) -> Bool {
  email.only_while is none
    and email.subject is "Your barriers are up" | "A warden had a problem"
    and db.taken_back.all().values().has(Retraction { owner_id: email.to_id, made_at: queued_at })
}

// It asks this too, since wardens may have come or gone while the email waited.
pub fn text_to_send(db: State, email: Email, now: Moment) -> Text {
  if email.only_while is some(:home_is(id, :open))
      and db.homes.get(id) is some(home)
      and not db.has_warden_on_duty(home, now) {
    return emails.threatened_with_nobody_on_duty(home)
  }

  email.text
}

fn standing_of(db: State, id: Str, home: Home) -> Standing {
  if db.is_open(home) { return :open }
  if db.needs_new_code(id, home) { :locked_but_seen } else { :locked_and_unseen }
}

// How many homes have just opened to each warden, or have flooded again.
fn new_call_outs(before: State, after: State) -> Map<Text, Int> {
  var counts = Map<Text, Int>()
  for (id, home) in after.homes.all().to_list() {
    is_second_flood = after.floods_again(before, home.details.level)
    called_before = if is_second_flood { [] } else { wardens_called(before, id) }
    for warden_id in wardens_called(after, id) {
      if not called_before.has(warden_id) { counts.get_or_insert(warden_id, 0) += 1 }
    }
  }

  counts
}
