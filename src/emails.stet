// What each email says. A subject has nothing that a user typed, and a warden's email has no
// address, since it would say which houses may be empty.
import ../share/levels { metres }
import ../share/village_time { day_and_time }
import ./outbox { Email, HomeStatus }
import ./state { Home, News, Report }

pub fn call_out(warden_id: Str, homes: Int) -> Email {
  Email {
    to_id: warden_id,
    subject: "Flood call-out",
    text: "The river has begun to threaten {homes.with_noun("home that trusts", "homes that trust")} you.",
    screen: :call_outs,
    only_while: :has_call_outs,
  }
}

pub fn reading_wanted(warden_id: Str) -> Email {
  Email {
    to_id: warden_id,
    subject: "Please read the river gauge",
    text: "Please read the gauge, and record the level. The latest reading is over 24 hours old, and a home that trusts you stays open until two in a row are below its level.",
    screen: :river,
    only_while: :needs_reading,
  }
}

// It names the reader's own homes, and only counts the others.
pub fn help_needed(own_addresses: [Text], others: Int) -> Text {
  var places = own_addresses.list()
  noun = if places.is_empty() { "home" } else { "other home" }
  if others > 0 { places.push(others.with_noun(noun, "{noun}s")) }
  them = if own_addresses.size + others == 1 { "it" } else { "them" }
  "Help is needed at {places.join(" and at ")}. The river threatens {them}, and nobody is seeing to {them}."
}

fn to_owner(home: Home, subject: Str, text: Str) -> Email {
  Email { to_id: home.owner_id, subject, text, screen: :homes }
}

pub fn home_is(home_id: Str, home: Home, status: HomeStatus) -> Email {
  email = match status {
    :open => threatened(home)
    :locked_and_unseen => locked(home)
    :locked_but_seen => reminder(home)
  }

  Email { ..email, only_while: :home_is(home_id, status) }
}

fn threatened(home: Home) -> Email {
  (address, level) = (home.details.address, metres(home.details.level))
  to_owner(
    home,
    "The river threatens your home",
    "The river has reached {level}, so the wardens you chose for {address} can now see its code.",
  )
}

// This takes the place of that text if no warden is on duty when it's sent.
pub fn threatened_with_nobody_on_duty(home: Home) -> Text {
  (address, level) = (home.details.address, metres(home.details.level))
  "The river has reached {level} and threatens {address}, which has no warden on duty."
}

pub fn viewed(home: Home, warden: Str, at: Moment) -> Email {
  to_owner(
    home,
    "A warden has seen your key box code",
    "{warden} saw the code for {home.details.address} on {day_and_time(at)}. Please change it once the river has fallen.",
  )
}

// That a warden has set off is for the other wardens, and isn't worth an email.
pub fn reported(home: Home, warden: Str, news: News) -> Email? {
  address = home.details.address
  match news {
    :on_my_way => none
    :fitted => to_owner(home, "Your barriers are up", "{warden} fitted the barriers at {address}.")
    :problem(_) => to_owner(home, "A warden had a problem", "{warden} had a problem at {address}.")
  }
}

// This says when the report was made, since it may arrive after the email about a fresh one.
pub fn taken_back(home: Home, warden: Str, report: Report) -> Email? {
  kind = match report.news {
    :on_my_way => return none
    :fitted => "Barriers fitted"
    :problem(_) => "Problem"
  }

  to_owner(
    home,
    "A warden took back a report",
    "{warden} took back \"{kind}\" at {home.details.address}. That report was made on {day_and_time(report.made_at)}, and no longer counts. The flood board has any that still stand.",
  )
}

fn locked(home: Home) -> Email {
  to_owner(
    home,
    "Your key box code is locked again",
    "The river no longer threatens {home.details.address}. No warden has seen the code that's saved.",
  )
}

fn reminder(home: Home) -> Email {
  to_owner(
    home,
    "Time to change your key box code",
    "The river no longer threatens {home.details.address}, but a warden has seen its code. Please set a new one on the box, and then save it on the flood board.",
  )
}
