// An email may wait for days, so the outbox checks it against how things are just before it goes.
import server/members { Member }
import ./alerts
import ./call_out_emails
import ./emails
import ./outbox { Email, HomeStatus }
import ./reminders
import ./state { Retraction, State }

// Returns what the email should say now, or none if it's no longer true.
pub fn text_to_send(db: State, to: Member, email: Email, queued_at: Moment, now: Moment) -> Text? {
  is_true = match email.only_while {
    some(:home_is(id, status)) => return text_about_home(db, id, status, email.text, now)
    some(:has_call_outs) => call_out_emails.count_homes_calling(db, to.id) > 0
    some(:needs_reading) => reminders.is_asked_for_reading(db, to, now)
    some(:report_stands(home_id, id)) => not db.taken_back.has((home_id, id))
    none => not is_old_report_taken_back(db, email, queued_at)
  }

  if is_true { email.text } else { none }
}

// The home has to be as the email says. Its wardens may have come or gone meanwhile, so whether one
// is on duty is only decided now.
fn text_about_home(db: State, id: Str, status: HomeStatus, queued: Str, now: Moment) -> Text? {
  home = try db.homes.get(id)
  if alerts.status_of(db, id, home) != status { return none }
  if status is :open and not db.has_warden_on_duty(home, now) {
    return emails.threatened_with_nobody_on_duty(home)
  }

  queued
}

// Before reports could be taken back, their emails were queued with no premise, under these
// subjects. They're what is in the queue, so they mustn't follow a rewording in emails.stet.
const old_report_subjects = ["Your barriers are up", "A warden had a problem"]

// Such an email was queued at the moment of its report, which is all that ties the two together.
fn is_old_report_taken_back(db: State, email: Email, queued_at: Moment) -> Bool {
  old_report_subjects.has(email.subject)
    and db.taken_back.all().values().has(Retraction { owner_id: email.to_id, made_at: queued_at })
}
