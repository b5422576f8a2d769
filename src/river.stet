// The gauge readings, which wardens type in and everyone who is signed in can see.
import calls { Edit }
import fields
import time
import server/backend { Now, Staff, Tx, User }
import ../share/levels { Height, Level, metres }
import ../share/spans { Span }
import ../share/village_time
import ./access
import ./roles
import ./state { GaugeName, Reading, State, StruckReading }
import ./threat

pub data ListedReading {
  key id: Text,
  taken_at: Moment,
  level: Level,
  recorded_by: Text,
  struck_by: Text? = none,
  may_strike_out: Bool = false,
}

pub ListedReading is fields.Fields

pub data Latest {
  taken_at: Moment,
  level: Level,
  recorded_by: Text,
  change: Change?,
  threatens_up_to: Level,
}

// How the river has moved since the reading before. A fall is a negative rise.
pub data Change { rise: Height, since: Moment }

// Anything older is more likely to be a mistyped date than news of the river.
const oldest_reading = 720h

export query gauge(_: User, db: State) -> GaugeName { db.gauge }

export mutation name_gauge(_: Staff, edit db: State, change: Edit<GaugeName>) -> GaugeName {
  db.gauge = change.over(db.gauge)
  db.gauge
}

export query latest(_: User, db: State) -> Latest? {
  // The page goes by this, and has no copy of the rule.
  claim succeeds and every level: Level {
    db.threatens(level) == (result is some(it) and level <= it.threatens_up_to)
  }

  last_two = db.last_two_readings()
  (taken_at, reading) = try last_two.first()
  Latest {
    taken_at,
    level: reading.level,
    recorded_by: db.name_of(reading.recorded_by),
    change: last_two.get(1)
      .map(((since, earlier)) => Change { rise: reading.level - earlier.level, since }),
    threatens_up_to: max(reading.level, last_two.get(1)?.1.level else reading.level),
  }
}

// Gives them in the order that they were taken, including those that have been struck out.
export query readings(user: User, db: State, now: Now, span: Span) -> List<ListedReading> {
  // Each reading in the span is listed with its own time and level, and a struck one says by whom.
  claim succeeds and every (taken_at, reading) in db.readings.entries() {
    if taken_at >= now - span.length {
      result.any(it => lists(it, taken_at, reading) and it.struck_by is none)
    }
  }

  claim succeeds and every (_, struck) in db.struck_readings.entries() {
    if struck.taken_at >= now - span.length { result.any(it => lists_as_struck(db, it, struck)) }
  }

  // The chart draws only those that stand, and in the order that they were taken.
  claim succeeds and every it in result {
    if it.struck_by is none { db.readings.row(it.taken_at)?.level == it.level }
  }

  claim succeeds and every i in 1..result.size { result[i - 1].taken_at <= result[i].taken_at }

  (caller, start) = (access.reader(user), now - span.length)
  unstruck = db.readings.all().from(start).to_list().map(((taken_at, reading)) => ListedReading {
    ..listed(db, taken_at, reading),
    may_strike_out: caller.may_strike_out(reading),
  })

  (struck_since(db, start) + unstruck).sorted_by(reading => reading.taken_at)
}

fn struck_since(db: State, start: Moment) -> List<ListedReading> {
  claim every (_, struck) in db.struck_readings.entries() {
    if struck.taken_at >= start { result.any(it => lists_as_struck(db, it, struck)) }
  }

  claim every it in result { it.struck_by is not none }

  db.struck_readings.all()
    .to_list()
    .filter(((_, it)) => it.taken_at >= start)
    .map(((_, it)) => ListedReading {
      ..listed(db, it.taken_at, it.reading),
      struck_by: db.name_of(it.struck_by),
    })
}

spec fn lists_as_struck(db: State, it: ListedReading, struck: StruckReading) -> Bool {
  lists(it, struck.taken_at, struck.reading) and it.struck_by == db.name_of(struck.struck_by)
}

spec fn lists(it: ListedReading, taken_at: Moment, reading: Reading) -> Bool {
  (it.id, it.taken_at, it.level) == (reading.id, taken_at, reading.level)
}

fn listed(db: State, taken_at: Moment, reading: Reading) -> ListedReading {
  ListedReading {
    id: reading.id,
    taken_at,
    level: reading.level,
    recorded_by: db.name_of(reading.recorded_by),
  }
}

// ## Recording a reading
// A reading counts from when it was taken, and there are three ways to say when that was.
// - `record` is for "I took it earlier", where the warden types the time. The other two end in it.
// - `record_now` is for a reading that's sent as it's taken. A phone's clock may be wrong, so the
//   page says how long ago "Record reading" was pressed, and the server counts back by its own.
// - `send_again` is for one of those that got no answer. It's timed in the same way, but first
//   looks for the earlier try, since one low reading that was saved twice would lock the wardens
//   out.

// With no `taken_at`, it was taken at this moment.
export mutation record(edit db: State, edit tx: Tx, level: Level, taken_at: Moment?) {
  spec given = taken_at else old tx.now
  spec its_minute = given.round_down(1m)

  // A warden's reading is accepted for any free minute of the last 30 days.
  claim succeeds
    == (roles.is_warden(old tx.role)
      and old tx.now - 720h <= its_minute <= old tx.now
      and (old db).readings.row(its_minute) is none)

  // It's saved with the level given, under the minute when it was taken, and nothing else changes.
  claim if succeeds {
    its_minute <= given < its_minute + 1m
      and db.readings.row(its_minute)?.level == level
      and db.readings.differs_only_at((old db).readings, its_minute)
      and identical(db, State { ..old db, readings: db.readings })
  }

  access.writer(tx).check_warden()
  minute = (taken_at else tx.now).round_down(1m)
  check_time(db, minute, tx.now)
  reading = Reading { id: tx.new_id(), level, recorded_by: tx.user_id, recorded_at: tx.now }
  db.readings.insert(minute, reading)
}

fn check_time(db: State, minute: Moment, now: Moment) {
  if minute > now {
    fail calls.invalid("That time hasn't come yet. Check the date and the time.")
  }

  if minute < now - oldest_reading {
    fail calls.invalid("That's over 30 days ago. Check the date.")
  }

  if db.readings.get(minute) is some(other) {
    (name, when) = (db.name_of(other.recorded_by), village_time.day_and_time(minute))
    advice = "If yours is a new reading, record it for the next minute."
    fail calls.invalid("{name} has already recorded {metres(other.level)} for {when}. {advice}")
  }
}

// It was taken `age` ago, which may be minutes if the page stopped to ask whether the level was
// right. A page that an earlier release served sends no `age`, and may still be open.
//
// `_pressed_at` is there only to make each call different. A steady river gives the same level
// twice, and the page takes a call that's the same as an unanswered one for another try at it.
export mutation record_now(
  edit db: State,
  edit tx: Tx,
  level: Level,
  _pressed_at: Moment,
  age: time.Milliseconds = 0ms,
) {
  record(edit db, edit tx, level, tx.now - age)
}

// It was taken `age` ago, and may have arrived then.
export mutation send_again(edit db: State, edit tx: Tx, level: Level, age: time.Milliseconds) {
  spec given = old tx.now - age
  spec is_repeat = was_ever_saved(old db, old tx.user_id, level, given)

  // One that arrived is never saved again, whatever has become of it since.
  claim if is_repeat { identical(db, old db) }

  // Any other is accepted just as if it had been typed in with its time.
  claim if not is_repeat {
    succeeds
      == (roles.is_warden(old tx.role)
        and old tx.now - 720h <= given.round_down(1m) <= old tx.now
        and (old db).readings.row(given.round_down(1m)) is none)
  }

  claim if not is_repeat and succeeds { db.readings.row(given.round_down(1m))?.level == level }

  access.writer(tx).check_warden()
  resent = Resent { warden_id: tx.user_id, level, taken_at: tx.now - age }
  if has_arrived(db, resent) { return }
  check_not_struck_out(db, resent)
  record(edit db, edit tx, level, resent.taken_at)
}

// Whether that warden has a reading of that level within two minutes, even one that's struck out.
spec fn was_ever_saved(db: State, warden_id: Str, level: Level, taken_at: Moment) -> Bool {
  every_reading =
    db.readings.entries() + db.struck_readings.entries().map(((_, it)) => (it.taken_at, it.reading))
  every_reading.any(((at, it)) => {
    (it.recorded_by, it.level) == (warden_id, level) and taken_at - 2m <= at <= taken_at + 2m
  })
}

// A reading that's being sent again.
type Resent { warden_id: Text, level: Level, taken_at: Moment }

// Two tries at sending one reading can put it this far apart, since each takes time to arrive.
const leeway = 2m

fn Resent.is_same_as(self, saved_for: Moment, saved: Reading) -> Bool {
  saved.recorded_by == @warden_id
    and saved.level == @level
    and @taken_at - leeway <= saved_for <= @taken_at + leeway
}

fn has_arrived(db: State, resent: Resent) -> Bool {
  nearby = db.readings.all().from(resent.taken_at - leeway).through(resent.taken_at + leeway)
  nearby.to_list().any(((taken_at, reading)) => resent.is_same_as(taken_at, reading))
}

// The page goes by the refusal's code, and stops offering that reading.
fn check_not_struck_out(db: State, resent: Resent) {
  for (_, it) in db.struck_readings.all().to_list() {
    if resent.is_same_as(it.taken_at, it.reading) {
      (name, when) = (db.name_of(it.struck_by), village_time.day_and_time(it.taken_at))
      level = metres(resent.level)
      news = "Your reading of {level} on {when} arrived, but was struck out by {name}."
      fail calls.invalid("{news} If it was right, type it in afresh.").with_code("struck_out")
    }
  }
}

// ## Striking out a reading

// A reading never changes, so its id is enough to say what the warden saw.
export mutation strike_out(edit db: State, edit tx: Tx, taken_at: Moment, id: Text) {
  spec target = (old db).readings.row(taken_at)

  // Its warden or a coordinator can always strike out a reading that stands.
  claim succeeds
    == (target is some(it)
      and it.id == id
      and (old db).struck_readings.row(id) is none
      and (roles.is_coordinator(old tx.role)
        or (roles.is_warden(old tx.role) and it.recorded_by == old tx.user_id)))

  // Access is then worked out from all the other readings, as if it had never been taken.
  claim if succeeds {
    every level: Level {
      others = (old db).readings.entries().filter(((at, _)) => at != taken_at)
      db.threatens(level) == threat.follows_rule(others.map(((_, it)) => it.level), level)
    }
  }

  reading = access.writer(tx).reading_to_strike_out(db, taken_at, id)
  db.readings.remove(taken_at)
  db.struck_readings.insert(id, StruckReading { taken_at, reading, struck_by: tx.user_id })
}
