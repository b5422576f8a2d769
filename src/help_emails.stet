// Tells people of the homes that need help. A job has only someone's id, and their email is written
// as it's sent, since it may wait for their last to be 30 minutes old or for the mail to come back.
import server/jobs
import server/saved_state { Tx }
import ./emails
import ./mail_settings { Mailer }
import ./outbox { Screen }
import ./state { database, Home, State }

data HelpEmails {}
HelpEmails is jobs.Queue { name = "help emails" }

const least_gap = 30m

// A home that someone is still to be told of. Only its owner is given its address.
data Untold { home_id: Text, need_began: Moment, address: Text?, screen: Screen }

fn untold(db: State, person_id: Str, now: Moment) -> List<Untold> {
  // Someone whom its owner didn't choose hears of a home only as a coordinator, while that's
  // allowed.
  claim every it in result {
    db.homes.row(it.home_id) is some(home)
      and db.needs_help(it.home_id, home, now)
      and (it.address is not none) == (home.owner_id == person_id)
      and (home.owner_id == person_id
        or home.details.warden_ids.has(person_id)
        or (home.details.tells_coordinators and db.serving.row(person_id) is some(:coordinator)))
  }

  db.needs.all().to_list().filter_map(((id, need)) => {
    home = try db.homes.get(id)
    if need.told_ids.has(person_id) or not db.needs_help(id, home, now) { return none }
    Untold {
      home_id: id,
      need_began: need.began,
      address: if home.owner_id == person_id { home.details.address } else { none },
      screen: try screen_for(db, person_id, home, now),
    }
  })
}

// Where they can see that the home needs help, or none if they aren't to be told.
fn screen_for(db: State, person_id: Str, home: Home, now: Moment) -> Screen? {
  if home.owner_id == person_id { return :homes }
  if home.details.warden_ids.has(person_id) and db.is_on_duty(person_id, now) { return :call_outs }
  is_coordinator = db.serving.get(person_id) is some(:coordinator)
  if home.details.tells_coordinators and is_coordinator { :ring_round } else { none }
}

// Adds a job for each person who is still to be told of a home, unless they have one.
pub fn queue(db: State, edit tx: Tx) {
  coordinator_ids = db.serving.all().keys().filter(id => db.serving.get(id) is some(:coordinator))
  for (id, need) in db.needs.all().to_list() {
    home = db.homes.get(id) else panic("a need goes with its home")
    for person_id in [home.owner_id] + home.details.warden_ids + coordinator_ids[..] {
      if not need.told_ids.has(person_id)
          and screen_for(db, person_id, home, tx.now) is not none
          and HelpEmails {}.count_for(tx, person_id) == 0 {
        HelpEmails {}.add(edit tx, person_id, person_id)
      }
    }
  }
}

// Runs until the server stops. account_mail logs what's wrong with the settings, if anything is.
pub fn send_all() {
  (mailer, site_url) = (mail_settings.mailer(), mail_settings.site_url()) catch _ { return }
  HelpEmails {}.run(
    database,
    :one_peer,
    job => send(mailer, site_url, job),
    note_sent,
    options: outbox.options,
  )
}

// Returns the homes that the email covered.
fn send(mailer: Mailer, site_url: Href, job: jobs.Job<Text>) -> List<Untold> {
  (person_id, db, now) = (job.value, database.state(), Clock.now())
  homes = untold(db, person_id, now)
  latest = homes.max_by(it => it.need_began) else return []
  if db.last_help_emails.get(person_id) is some(last) and now - last < least_gap {
    fail jobs.again_in(last + least_gap - now)
  }

  member = database.members().get(person_id) else panic("only an invitation can be removed")
  letter = outbox.Letter {
    subject: "A home needs help",
    text: emails.help_needed(
      homes.filter_map(it => it.address),
      homes.count(it => it.address is none),
    ),
    screens: Screen.all.filter(screen => homes.any(it => it.screen == screen)),

    // A mailbox hides a second email with the same key, so one that covers other homes has its own.
    key: "{job.idempotency_key}-{homes.size}-{latest.need_began.ms()}",
  }

  if not member.disabled {
    outbox.deliver(mailer, site_url, member, letter, job.added_at)
  }

  homes
}

fn note_sent(edit db: State, edit tx: Tx, person_id: Text, homes: List<Untold>) {
  if not homes.is_empty() { db.last_help_emails.put(person_id, tx.now) }
  for home in homes {
    _ = db.needs.update(home.home_id, need => {
      if need.began == home.need_began { need.told_ids.push(person_id) }
    })
  }

  // `queue` passed over them while this job was running.
  if not untold(db, person_id, tx.now).is_empty() {
    HelpEmails {}.add(edit tx, person_id, person_id)
  }
}
