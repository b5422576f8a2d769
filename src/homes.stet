// A householder's own homes. Nothing here sends a code to anyone, even to its owner.
import calls { Edit, Seen }
import server/backend { Now, Tx, User }
import ./access
import ./key_box { Code, KeyBox }
import ./reports { ListedReport }
import ./state { Home, HomeDetails, State }
import ./threat { Danger }
import ./wardens

pub data OwnHome { key id: Text, details: HomeDetails, code_saved_at: Moment, needs_new_code: Bool }

// A home, with what can change harmlessly while its owner is deciding to remove it.
pub data ListedHome {
  home: OwnHome,
  danger: Danger,
  needs_help: Bool,
  is_seeing_to_it: Bool,
  reports: List<ListedReport>,
  has_reports: Bool,  // even if they've all been taken back
}

// This keeps one account from flooding the wardens' lists.
const most_homes = 5

export query mine(user: User, db: State, now: Now) -> List<ListedHome> {
  // The list has each of the caller's homes and no others, and each reminds them exactly while its
  // code is one that was viewed.
  claim succeeds and every id: Text {
    (db.homes.row(id)?.owner_id == user.id) == result.any(listed => listed.home.id == id)
  }

  claim succeeds and every listed in result {
    listed.home.needs_new_code == db.has_viewed_code(listed.home.id)
  }

  // Later reports never hide a problem of the last 30 days, unless its warden has taken it back.
  claim succeeds and every listed in result {
    reports.has_problems(
      listed.reports,
      db,
      listed.home.id,
      (made_at, is_taken_back) => now - made_at < 720h and not is_taken_back,
    )
  }

  claim succeeds and every listed in result {
    listed.reports.all(shown => not db.taken_back.has((listed.home.id, shown.id)))
  }

  claim succeeds and every listed in result {
    db.homes.row(listed.home.id) is some(home)
      and listed.needs_help == db.needs_help(listed.home.id, home, now)
  }

  access.reader(user).own_homes(db).map(((id, home)) => ListedHome {
    home: shown(db, id, home),
    danger: db.danger(home.details.level),
    needs_help: db.needs_help(id, home, now),
    is_seeing_to_it: db.is_owner_seeing_to(id, home),
    reports: reports.latest(db, id, now).filter(it => not it.is_taken_back),
    has_reports: db.reports.all().under(id).limit(1).count() > 0,
  })
}

export query one(user: User, db: State, id: Text) -> OwnHome {
  claim succeeds == (db.homes.row(id)?.owner_id == user.id)
  claim if succeeds { result.needs_new_code == db.has_viewed_code(id) }

  shown(db, id, access.reader(user).own_home(db, id))
}

fn shown(db: State, id: Str, home: Home) -> OwnHome {
  OwnHome {
    id,
    details: home.details,
    code_saved_at: db.key_box(id).saved_at,
    needs_new_code: db.needs_new_code(id, home),
  }
}

export mutation add(edit db: State, edit tx: Tx, details: HomeDetails, code: Code) -> Text {
  claim if succeeds {
    db.homes.row(result) == Home { owner_id: old tx.user_id, details }
      and db.key_boxes.row(result)?.code == key_box.sealed(old tx.user_id, code)
  }

  if access.writer(tx).own_homes(db).size >= most_homes {
    fail calls.invalid("One account can have up to {most_homes} homes.")
  }

  check_choice(tx, details.warden_ids, [])
  id = tx.new_id()
  db.homes.insert(id, Home { owner_id: tx.user_id, details })
  db.key_boxes.insert(id, KeyBox { code: key_box.sealed(tx.user_id, code), saved_at: tx.now })
  id
}

export mutation update(
  edit db: State,
  edit tx: Tx,
  id: Text,
  change: Edit<HomeDetails>,
) -> HomeDetails {
  // Every other claim trusts the saved level and wardens, so an untick that was lost would keep
  // them all true.
  claim if succeeds {
    (old db).homes.row(id) is some(it)
      and change.over(it.details) returns typed
      and db.homes.row(id) == Home { owner_id: old tx.user_id, details: typed }
  }

  home = access.writer(tx).own_home(db, id)
  details = change.over(home.details)
  check_choice(tx, details.warden_ids, home.details.warden_ids)
  db.homes.put(id, Home { ..home, details })
  details
}

// Someone who has stood down may stay on the list, so that they don't hold up another change.
fn check_choice(tx: Tx, chosen: [Text], chosen_before: [Text]) {
  if Set.of(chosen).size != chosen.size { fail calls.invalid("Choose each warden only once.") }
  for id in chosen {
    if id == tx.user_id { fail calls.invalid("Choose wardens other than yourself.") }
    if not wardens.is_serving_in(tx, id) and not chosen_before.has(id) {
      fail calls.invalid("Someone you chose is no longer a warden. Untick them, and save again.")
    }
  }
}

// A code that was `seen_before` is saved too, since it has to match what's on the box.
pub type CodeOutcome = saved | seen_before | unchanged

export mutation set_code(edit db: State, edit tx: Tx, id: Text, code: Code) -> CodeOutcome {
  // An owner can always save a new code, and is only told that it's a fresh one if the reminder
  // has gone.
  claim succeeds
    == ((old db).homes.row(id)?.owner_id == old tx.user_id
      and key_box.sealed(old tx.user_id, code) returns _)
  claim if succeeds {
    db.key_boxes.row(id)?.code == key_box.sealed(old tx.user_id, code)
  }

  claim if succeeds and result is not :unchanged {
    db.has_viewed_code(id) == (result is :seen_before)
  }

  _ = access.writer(tx).own_home(db, id)
  (box, new_code) = (db.key_box(id), key_box.sealed(tx.user_id, code))
  if new_code == box.code { return :unchanged }
  db.key_boxes.put(id, KeyBox { ..box, code: new_code, saved_at: tx.now })
  if db.has_been_seen(tx.user_id, new_code) { :seen_before } else { :saved }
}

// Says "I'll see to it myself", or takes that back.
export mutation see_to(edit db: State, edit tx: Tx, id: Text, is_seeing_to_it: Bool) {
  claim succeeds
    == ((old db).homes.row(id) is some(it)
      and it.owner_id == old tx.user_id
      and (old db).is_open(it))
  claim if succeeds {
    db.owner_promises.row(id) == (if is_seeing_to_it { some(old tx.now) } else { none })
  }

  if not db.is_open(access.writer(tx).own_home(db, id)) {
    fail calls.invalid("The river doesn't threaten that home now.")
  }

  if is_seeing_to_it { db.owner_promises.put(id, tx.now) } else { db.owner_promises.remove(id) }
}

export mutation remove(edit db: State, edit tx: Tx, seen: Seen<OwnHome>) {
  id = seen.value.id
  seen.check_unchanged(shown(db, id, access.writer(tx).own_home(db, id)))
  db.homes.remove(id)
  db.key_boxes.remove(id)
  db.spells.remove(id)
  db.owner_promises.remove(id)
  db.waits.remove(id)
  db.needs.remove(id)
  db.reviews.remove(id)
  _ = db.reports.remove_range(:under(id))
}
