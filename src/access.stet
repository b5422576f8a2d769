// Who may see and do what. Queries and mutations get their rows from these functions, and don't
// test the user themselves.
import calls
import server/backend { Tx, User }
import ./roles
import ./state { Home, Reading, Report, State, Viewing }

// Who is asking. Only this module can make one, so an export can't ask as someone else.
pub check Caller { pub readonly id: Text, pub readonly rank: Int }

pub fn reader(user: User) -> Caller { Caller { id: user.id, rank: user.role } }

// A mutation asks as the Tx's user, since that's whom the rules are about.
pub fn writer(tx: Tx) -> Caller { Caller { id: tx.user_id, rank: tx.role } }

pub fn Caller.check_warden(self) {
  if not roles.is_warden(@rank) { fail calls.forbidden("Only a flood warden can do that.") }
}

pub fn Caller.check_coordinator(self) {
  if not roles.is_coordinator(@rank) { fail calls.forbidden("Only a coordinator can do that.") }
}

// ## Readings
// Everyone who is signed in may see them all.

pub fn Caller.may_strike_out(self, reading: Reading) -> Bool {
  roles.is_coordinator(@rank) or (roles.is_warden(@rank) and reading.recorded_by == @id)
}

pub fn Caller.reading_to_strike_out(self, db: State, taken_at: Moment, id: Str) -> Reading {
  @check_warden()
  if db.struck_readings.has(id) {
    fail calls.invalid("That reading has already been struck out.")
  }

  reading = db.readings.get(taken_at) else fail calls.not_found("There's no such reading.")
  if reading.id != id { fail calls.not_found("There's no such reading.") }
  if not @may_strike_out(reading) {
    fail calls.forbidden("Only the warden who recorded it, or a coordinator, can strike it out.")
  }

  reading
}

// ## An owner's homes

pub fn Caller.own_homes(self, db: State) -> List<(Text, Home)> {
  claim every (id, home) in result {
    home.owner_id == @id and identical(db.homes.row(id), some(home))
  }

  claim every id: Text {
    if db.homes.row(id)?.owner_id == @id { result.any(((found, _)) => found == id) }
  }

  db.homes.all().to_list().filter(((_, home)) => home.owner_id == @id)
}

// Someone else's home gets the same answer as one that doesn't exist.
pub fn Caller.own_home(self, db: State, id: Str) -> Home {
  if db.homes.get(id) is some(home) and home.owner_id == @id { return home }
  fail calls.not_found("That home isn't one of yours. It may have been removed.")
}

pub fn Caller.own_viewings(self, db: State) -> List<((Text, Text), Viewing)> {
  claim every (key, viewing) in result {
    key.0 == @id and identical(db.viewings.row(key), some(viewing))
  }

  claim every id: Text {
    if db.viewings.row((@id, id)) is not none { result.any(((key, _)) => key.1 == id) }
  }

  db.viewings.all().under(@id).to_list()
}

// ## The homes that trust a warden

fn Caller.is_trusted_with(self, db: State, home: Home) -> Bool {
  roles.is_warden(@rank) and home.details.warden_ids.has(@id) and not db.is_disabled(home.owner_id)
}

pub fn Caller.entrusted_homes(self, db: State) -> List<(Text, Home)> {
  claim every (_, home) in result { home.details.warden_ids.has(@id) }

  db.homes.all().to_list().filter(((_, home)) => @is_trusted_with(db, home))
}

// Trust is tested first, so that a stranger can't use the refusal to find a home's level.
pub fn Caller.threatened_home(self, db: State, id: Str) -> Home {
  not_trusted = "That home isn't on your list. Its owner may have changed their wardens."
  @check_warden()
  home = db.homes.get(id) else fail calls.not_found(not_trusted)
  if not @is_trusted_with(db, home) { fail calls.not_found(not_trusted) }
  if not db.threatens(home.details.level) {
    fail calls.forbidden("The river doesn't threaten that home now, so it's locked.")
  }

  home
}

// ## A warden's own reports
// First check that they could still report on the home.

const time_to_take_back = 1h

pub fn Caller.may_take_back(
  self,
  db: State,
  key: (Text, Text),
  report: Report,
  now: Moment,
) -> Bool {
  report.warden_id == @id
    and now - report.made_at < time_to_take_back
    and not db.taken_back.has(key)
}

pub fn Caller.report_to_take_back(self, db: State, home_id: Str, id: Str, now: Moment) -> Report {
  report = db.reports.get((home_id, id)) else fail calls.not_found("There's no such report.")
  if report.warden_id != @id {
    fail calls.forbidden("Only the warden who made a report can take it back.")
  }

  if db.taken_back.has((home_id, id)) {
    fail calls.invalid("That report has already been taken back.")
  }

  if now - report.made_at >= time_to_take_back {
    fail calls.invalid("A report can only be taken back within an hour. Make a new one instead.")
  }

  report
}

// ## The homes that a coordinator is told of

// This may have homes that don't trust them, so don't pass on the directions or the reports.
pub fn Caller.homes_to_ring_round(self, db: State, now: Moment) -> List<(Text, Home)> {
  db.homes.all().to_list().filter(((id, home)) => {
    roles.is_coordinator(@rank) and home.details.tells_coordinators and db.needs_help(id, home, now)
  })
}
