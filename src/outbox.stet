// Sends the board's emails. Each is queued in the change that causes it, so a crash can't lose it.
import error
import json { Json }
import smtp
import server/jobs
import server/mail
import server/members { Member }
import server/saved_state { Tx }
import ./last_check
import ./mail_settings { Mailer }
import ./state { database }

// The screen that an email links to.
pub type Screen = homes | call_outs | river | ring_round
pub Screen is Json

// Whether a home is open, and if not, whether a warden has seen the code that's saved for it.
pub type HomeStatus = open | locked_and_unseen | locked_but_seen
pub HomeStatus is Json

// What an email says of how things are. last_check.stet drops it if that has changed meanwhile.
pub type Premise =
  | has_call_outs
  | home_is(home_id: Text, status: HomeStatus)
  | needs_reading
  | report_stands(home_id: Text, id: Text)

pub Premise is Json

pub data Email {
  to_id: Text,
  subject: Text,
  text: Text,
  screen: Screen,
  only_while: Premise? = none,
}

pub Email is Json { is_saved = true }

data Outbox {}

Outbox is jobs.Queue {
  name = "outbox"
  Value = Email
}

pub fn add(edit tx: Tx, email: Email) { Outbox {}.add(edit tx, email.to_id, email) }

pub const options: jobs.Options = jobs.Options {
  max_concurrent_per_owner: 1,  // so that a slow email isn't overtaken after it's been checked
  give_up: :not_ever,  // A refusal may only mean a full mailbox, so `deliver` says when to give up.
}

// Runs until the server stops. account_mail logs what's wrong with the settings, if anything is.
pub fn send_all() {
  (mailer, site_url) = (mail_settings.mailer(), mail_settings.site_url()) catch _ { return }
  Outbox {}.run_calls(database, :one_peer, job => send(mailer, site_url, job), options: options)
}

fn send(mailer: Mailer, site_url: Href, job: jobs.Job<Email>) {
  Email { to_id, subject, screen, .. } = job.value
  member = database.members().get(to_id) else return
  if member.disabled { return }
  text = last_check.text_to_send(database.state(), member, job.value, job.added_at, Clock.now())
    else return
  letter = Letter { subject, text, screens: [screen], key: job.idempotency_key }
  deliver(mailer, site_url, member, letter, job.added_at)
}

// An email as it's about to be sent. It ends with a link to each of the screens.
pub data Letter { subject: Text, text: Text, screens: List<Screen>, key: Text }

const keep_trying_for = 336h

pub fn deliver(mailer: Mailer, site_url: Href, to: Member, letter: Letter, queued_at: Moment) {
  address =
    smtp.Address.parse_international(to.name) else fail jobs.give_up(error.other("bad address"))

  links = letter.screens.map(screen => "{link_to(site_url, screen)}\n").join("")
  message = smtp.Mail {
    sender: smtp.Mailbox { name: "Flood board", address: mailer.sender },
    to: [smtp.Mailbox { name: "", address }],
    subject: letter.subject,
    text: "{letter.text}\n\n{links}",
  }

  jobs.require_sent(mail.try_send_smtp(mailer.relay, letter.key, message)) catch e {
    if Clock.now() - queued_at > keep_trying_for { fail jobs.give_up(e) }
    fail e
  }
}

fn link_to(site_url: Href, screen: Screen) -> Href {
  match screen {
    :homes => "{site_url}/homes"
    :call_outs => "{site_url}/call-outs"
    :river => "{site_url}/"
    :ring_round => "{site_url}/ring-round"
  }
}
