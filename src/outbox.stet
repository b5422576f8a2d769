// Sends the board's emails. Each is queued in the change that causes it, so a crash can't lose it.
import error
import json { Json }
import smtp
import server/jobs
import server/mail
import server/saved_state { Tx }
import ./alerts
import ./mail_settings { Mailer }
import ./state { database }

// The screen that an email links to.
pub type Screen = homes | call_outs | river
pub Screen is Json

pub type Standing = open | locked_and_unseen | locked_but_seen
pub Standing is Json

// What an email says of how things stand. It may wait for hours, and be overtaken by a later one.
pub type Premise = has_call_outs | home_is(home_id: Text, standing: Standing) | needs_reading
pub Premise is Json

pub data Email {
  to_id: Text,
  subject: Text,
  text: Text,
  screen: Screen,
  only_while: Premise? = none,
}

pub Email is Json { is_saved = true }

data Outbox {}

Outbox is jobs.Queue {
  name = "outbox"
  Value = Email
}

pub fn add(edit tx: Tx, email: Email) { Outbox {}.add(edit tx, email.to_id, email) }

// Runs until the server stops. account_mail logs what's wrong with the settings, if anything is.
pub fn send_all() {
  (mailer, site_url) = (mail_settings.mailer(), mail_settings.site_url()) catch _ { return }

  options = jobs.Options {
    max_concurrent_per_owner: 1,  // so that a slow email isn't overtaken after it's been checked
    give_up: :not_ever,  // A refusal may only mean a full mailbox, so `send` says when to give up.
  }

  Outbox {}.run_calls(database, :one_peer, job => send(mailer, site_url, job), options: options)
}

const keep_trying_for = 336h

fn send(mailer: Mailer, site_url: Href, job: jobs.Job<Email>) {
  Email { to_id, subject, screen, only_while, .. } = job.value
  member = database.members().get(to_id) else return
  if member.disabled { return }
  (db, now) = (database.state(), Clock.now())
  if only_while is some(it) and not alerts.is_true(db, member, it, now) { return }
  text = alerts.text_to_send(db, job.value, now)

  address =
    smtp.Address.parse_international(member.name) else fail jobs.give_up(error.other("bad address"))

  link: Href = match screen {
    :homes => "{site_url}/homes"
    :call_outs => "{site_url}/call-outs"
    :river => "{site_url}/"
  }

  message = smtp.Mail {
    sender: smtp.Mailbox { name: "Flood board", address: mailer.sender },
    to: [smtp.Mailbox { name: "", address }],
    subject,
    text: "{text}\n\n{link}\n",
  }

  jobs.require_sent(mail.try_send_smtp(mailer.relay, job.idempotency_key, message)) catch e {
    if Clock.now() - job.added_at > keep_trying_for { fail jobs.give_up(e) }
    fail e
  }
}
