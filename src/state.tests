// These tests break each rule in rules.stet on purpose. The mutations never do, so nothing else
// would notice if a rule were weakened or removed.
import ./helpers/times { march }

const now = march(1, "12:00")
const eleven = march(1, "11:00")

// Ann is a householder, Tom and Una are wardens, and Cat is the coordinator.
table role_of(person_id: Str) -> Role {
  "tom" or "una" => :warden
  "cat"          => :coordinator
  else           => :householder
}

fn reading_by(person_id: Str, level: Level) -> Reading {
  Reading { id: "reading at {level}", level, recorded_by: person_id, recorded_at: now }
}

// Each home trusts Tom, and Bo, who is no longer a warden.
fn add_home(edit db: State, id: Str, owner_id: Str, level: Level) {
  details = HomeDetails { address: "Mill Cottage", level, warden_ids: ["tom", "bo"] }
  db.homes.put(id, Home { owner_id, details })
  db.key_boxes.put(id, KeyBox { code: key_box.sealed(owner_id, "4821"), saved_at: now })
}

fn viewing_by(warden_id: Str, home_id: Str) -> Viewing {
  Viewing {
    home_id,
    address: "Mill Cottage",
    code: key_box.sealed("ann", "4821"),
    warden_id,
    warden_name: if warden_id == "tom" { "Tom" } else { "" },
    viewed_at: now,
    latest_high: reading_by("tom", 2.00),
    latest_high_taken_at: eleven,
    opened_by: (eleven, reading_by("tom", 2.00)),
  }
}

fn village() -> State {
  var db = State {}
  db.people.insert("tom", Person { name: "Tom" })
  db.readings.insert(eleven, reading_by("tom", 2.00))
  mistake = StruckReading { taken_at: eleven, reading: reading_by("tom", 9.00), struck_by: "tom" }
  db.struck_readings.insert("mistake", mistake)
  add_home(edit db, "mill", "ann", 2.00)
  add_home(edit db, "hill", "ann", 2.01)
  db.people.insert("di", Person { name: "Di", is_disabled: true })
  add_home(edit db, "sold", "di", 2.00)
  db.viewings.insert(("ann", "old"), viewing_by("tom", "mill"))
  db
}

// Returns whether the rules let this person make this edit to the village.
fn is_allowed(person_id: Str, make_edit: fn(edit State)) -> Bool {
  is_allowed_in(village(), person_id, make_edit)
}

fn is_allowed_in(before: State, person_id: Str, make_edit: fn(edit State)) -> Bool {
  var after = copy before, tx = saved_state.fake_tx(person_id, now, role_of(person_id).rank())
  make_edit(edit after)
  saved_state.run_rules(before, after, edit tx)
  tx.broken_rule is none
}

test "only a coordinator can change a name" {
  expect is_allowed("ann", db => db.people.put("ann", Person { name: "Ann" }))
  expect is_allowed("cat", db => db.people.put("tom", Person { name: "Thomas" }))
  expect not is_allowed(each("tom", "una"), db => db.people.put("tom", Person { name: "Una" }))
  expect not is_allowed("tom", db => { db.gauge = "The Styx" })
}

test "only a warden records a reading, in their own name, and not for the future" {
  expect is_allowed("tom", db => db.readings.put(now, reading_by("tom", 1.00)))
  expect not is_allowed("ann", db => db.readings.put(now, reading_by("ann", 1.00)))
  expect not is_allowed("una", db => db.readings.put(now, reading_by("tom", 1.00)))
  expect not is_allowed("tom", db => db.readings.put(now + 1m, reading_by("tom", 1.00)))
}

test "each minute has at most one reading" {
  expect not is_allowed("tom", db => db.readings.put(eleven + 1ms, reading_by("tom", 1.00)))
}

fn strike_out(edit db: State, struck_by: Str) {
  reading = db.readings.get(eleven) else panic("the village has that reading")
  db.readings.remove(eleven)
  db.struck_readings.put(reading.id, StruckReading { taken_at: eleven, reading, struck_by })
}

test "a reading is never altered or lost, but its warden or a coordinator can strike it out" {
  expect is_allowed("tom", db => strike_out(edit db, "tom"))
  expect is_allowed("cat", db => strike_out(edit db, "cat"))
  expect not is_allowed("una", db => strike_out(edit db, "una"))
  expect not is_allowed("cat", db => strike_out(edit db, "tom"))
  expect not is_allowed("tom", db => db.readings.remove(eleven))
  expect not is_allowed("tom", db => db.readings.put(eleven, reading_by("tom", 1.00)))
  expect not is_allowed("cat", db => db.struck_readings.remove("mistake"))
}

test "a reading that's listed as struck out did stand, and no longer does" {
  made_up = StruckReading { taken_at: now, reading: reading_by("una", 9.50), struck_by: "cat" }
  standing = StruckReading { taken_at: eleven, reading: reading_by("tom", 2.00), struck_by: "cat" }
  expect not is_allowed("cat", db => db.struck_readings.put(made_up.reading.id, made_up))
  expect not is_allowed("cat", db => db.struck_readings.put(standing.reading.id, standing))
  expect not is_allowed("cat", db => {
    strike_out(edit db, "cat")
    db.struck_readings.put("again", StruckReading { ..standing, struck_by: "una" })
  })
}

fn set_code(edit db: State, code: key_box.Code) {
  _ = db.key_boxes.update("mill", box => { box.code = key_box.sealed("ann", code) })
}

fn trust_una(edit db: State) {
  _ = db.homes.update("mill", home => home.details.warden_ids.push("una"))
}

fn remove_mill(edit db: State) {
  db.homes.remove("mill")
  db.key_boxes.remove("mill")
}

test "only its owner can change a home or its code" {
  who = each("ann", "tom", "una", "cat")
  expect is_allowed(who, db => add_home(edit db, "new", "ann", 1.00)) == (who == "ann")
  expect is_allowed(who, db => add_home(edit db, "mill", who, 1.00)) == (who == "ann")
  expect is_allowed(who, trust_una) == (who == "ann")
  expect is_allowed(who, db => set_code(edit db, "7350")) == (who == "ann")
  expect is_allowed(who, remove_mill) == (who == "ann")
}

test "a home and its key box go together" {
  expect not is_allowed("ann", db => db.homes.remove("mill"))
  expect not is_allowed("ann", db => db.key_boxes.remove("mill"))
}

fn may_add(person_id: Str, viewing: Viewing, owner_id: Str = "ann") -> Bool {
  is_allowed(person_id, db => db.viewings.insert((owner_id, "new"), viewing))
}

test "a code is only viewed by a chosen warden, while its home is threatened" {
  who = each("ann", "bo", "tom", "una", "cat")
  expect may_add(who, viewing_by(who, "mill")) == (who == "tom")
  expect not may_add(who, viewing_by(who, "hill"))
}

test "the code of someone who is disabled isn't viewed" {
  viewing = Viewing { ..viewing_by("tom", "sold"), code: key_box.sealed("di", "4821") }
  expect not may_add("tom", viewing, owner_id: "di")
}

test "a viewing says truly who saw which code and when, and goes to the home's owner" {
  true_one = viewing_by("tom", "mill")
  expect not may_add("tom", Viewing { ..true_one, warden_id: "una" })
  expect not may_add("tom", Viewing { ..true_one, warden_name: each(some("Una"), none) })
  expect not may_add("tom", Viewing { ..true_one, address: "Elsewhere" })
  expect not may_add("tom", Viewing { ..true_one, viewed_at: eleven })
  expect not may_add("tom", Viewing { ..true_one, code: key_box.sealed("ann", "0000") })
  expect not may_add("tom", true_one, owner_id: "tom")
}

test "a viewing names the reading that began the threat" {
  (ten, earlier, later) = (march(1, "10:00"), reading_by("una", 2.10), reading_by("tom", 2.00))
  var before = village()
  before.readings.insert(ten, earlier)
  opened_by = each(some((ten, earlier)), some((eleven, later)), some((ten, later)), none)
  viewing = Viewing { ..viewing_by("tom", "mill"), opened_by }
  expect is_allowed_in(before, "tom", db => db.viewings.insert(("ann", "new"), viewing))
    == (opened_by == (ten, earlier))
}

fn strike_at(clock: Str, level: Level) -> NamedStrike {
  reading = Reading { ..reading_by("tom", level), id: "struck at {clock}" }
  struck = StruckReading { taken_at: march(1, clock), reading, struck_by: "tom" }
  NamedStrike { struck, name: "Tom" }
}

test "a viewing names whoever had struck out a low reading since the latest high one" {
  (first, second) = (strike_at("11:10", 1.99), strike_at("11:20", 1.50))
  (too_early, too_high) = (strike_at("11:00", 1.00), strike_at("11:30", 2.00))
  var before = village()
  for it in [first, second, too_early, too_high] {
    before.struck_readings.insert(it.struck.reading.id, it.struck)
  }

  true_one = Viewing { ..viewing_by("tom", "mill"), struck_beforehand: [first, second] }
  viewing = each(
    true_one,
    Viewing { ..true_one, struck_beforehand: [] },
    Viewing { ..true_one, struck_beforehand: [first, first] },
    Viewing { ..true_one, struck_beforehand: [second, first] },
    Viewing { ..true_one, struck_beforehand: [too_early, first, second] },
    Viewing { ..true_one, struck_beforehand: [first, second, too_high] },
    Viewing { ..true_one, struck_beforehand: [first, NamedStrike { ..second, name: "Una" }] },
    Viewing { ..true_one, struck_beforehand: [], latest_high_taken_at: now },
  )

  expect is_allowed_in(before, "tom", db => db.viewings.insert(("ann", "new"), viewing))
    == (viewing == true_one)
}

test "a viewing is never changed or removed" {
  who = each("ann", "tom", "cat")
  edited = Viewing { ..viewing_by("tom", "mill"), address: "Elsewhere" }
  expect not is_allowed(who, db => db.viewings.remove(("ann", "old")))
  expect not is_allowed(who, db => db.viewings.put(("ann", "old"), edited))
}

fn rename_tom(edit db: State) { db.people.put("tom", Person { name: "Una" }) }

test "the name on a viewing never changes, even if it was saved without one" {
  var before = village()
  before.viewings.put(("ann", "old"), Viewing { ..viewing_by("tom", "mill"), warden_name: none })
  expect not is_allowed_in(before, "cat", rename_tom)
  expect not is_allowed_in(before, "cat", db => db.people.remove("tom"))
  expect not is_allowed_in(before, "cat", db => db.earlier_names.put("tom", "Una"))
  expect is_allowed_in(before, "cat", db => {
    db.keep_name_on_viewings("tom")
    rename_tom(edit db)
  })

  before.keep_name_on_viewings("tom")
  rename_tom(edit before)
  expect not is_allowed_in(before, "cat", db => db.earlier_names.remove("tom"))
}

test "only a chosen warden reports on a home, in their own name" {
  who = each("ann", "bo", "tom", "una", "cat")
  own = Report { warden_id: who, made_at: now, news: :fitted }
  expect is_allowed(who, db => db.reports.put(("mill", "1"), own)) == (who == "tom")
  expect is_allowed("tom", db => db.reports.put(("mill", "1"), own)) == (who == "tom")
}

test "a report is only made while its home is open, and says truly when" {
  report = Report { warden_id: "tom", made_at: now, news: :fitted }
  expect not is_allowed("tom", db => db.reports.put((each("hill", "sold", "gone"), "1"), report))
  expect not is_allowed("tom", db => db.reports.put(("mill", "1"), Report {
    ..report,
    made_at: eleven,
  }))
}

test "a report is never changed, and is only removed with its home" {
  report = Report { warden_id: "una", made_at: eleven, news: :problem("I broke a window.") }
  var before = village()
  before.reports.insert(("mill", "1"), report)
  rewritten = Report { warden_id: "tom", made_at: now, news: :fitted }
  expect not is_allowed_in(before, "tom", db => db.reports.put(("mill", "1"), rewritten))
  expect not is_allowed_in(
    before,
    each("ann", "tom", "cat"),
    db => db.reports.remove(("mill", "1")),
  )
  expect is_allowed_in(before, "ann", db => {
    remove_mill(edit db)
    db.reports.remove(("mill", "1"))
  })
}

fn may_take_back(before: State, person_id: Str, home_id: Str, retraction: Retraction) -> Bool {
  is_allowed_in(before, person_id, db => db.taken_back.put((home_id, "1"), retraction))
}

test "only its warden takes back a report, within the hour and while they could report" {
  (who, reporter) = (each("ann", "bo", "tom", "una", "cat"), each("bo", "tom", "una"))
  (home_id, owner_id) = each(("mill", "ann"), ("hill", "ann"), ("sold", "di"))
  made_at = each(eleven, eleven + 1ms)
  var before = village()
  before.reports.insert((home_id, "1"), Report { warden_id: reporter, made_at, news: :fitted })
  expect may_take_back(before, who, home_id, Retraction { owner_id, made_at })
    == (who == "tom" and reporter == "tom" and home_id == "mill" and made_at > eleven)
}

test "what's taken back is a real report, and stays taken back" {
  var before = village()
  true_one = Retraction { owner_id: "ann", made_at: now }
  expect not may_take_back(before, "tom", "mill", true_one)
  before.reports.insert(("mill", "1"), Report { warden_id: "tom", made_at: now, news: :fitted })
  expect not may_take_back(before, "tom", "mill", Retraction { ..true_one, owner_id: "di" })
  expect not may_take_back(before, "tom", "mill", Retraction { ..true_one, made_at: eleven })
  before.taken_back.insert(("mill", "1"), true_one)
  expect not is_allowed_in(before, each("ann", "tom"), db => db.taken_back.remove(("mill", "1")))
}

test "a reading that's typed in late counts from when it was taken" {
  var db = village()
  db.readings.insert(march(1, "11:40"), reading_by("tom", 1.50))
  db.readings.insert(march(1, "10:00"), reading_by("tom", 1.00))
  expect db.threatens(2.00) and not db.threatens(2.01)

  db.readings.insert(march(1, "11:20"), reading_by("tom", 1.80))
  expect db.threatens(1.80) and not db.threatens(1.81)

  db.readings.insert(march(1, "09:00"), reading_by("tom", 3.00))
  expect not db.threatens(1.81)
}

test "a threat dates from the first high reading after two low ones" (are_high: List<Bool>) {
  var db = State {}, began: Moment? = none
  for i, is_high in are_high {
    db.readings.insert(eleven + 1m * i, reading_by("tom", if is_high { 2.00 } else { 1.99 }))
    began = if db.threatens(2.00) { began else eleven + 1m * i } else { none }
    expect db.threat_began(2.00) == began
  }
}

test "nobody takes someone else off duty, or puts them back on" {
  var before = village()
  before.off_duty_until.put("tom", now + 12h)
  expect is_allowed_in(before, "tom", db => db.off_duty_until.put("tom", now + 36h))
  expect not is_allowed_in(before, each("una", "cat"), db => db.off_duty_until.remove("tom"))
  expect not is_allowed_in(before, "cat", db => db.off_duty_until.put("una", now + 12h))
}

test "a wait is never backdated" {
  since = each(now, now + 1h)
  expect is_allowed("tom", db => db.waits.put("mill", since))
  expect not is_allowed("tom", db => db.waits.put("mill", eleven))
}

test "only its owner says that they'll see to a home, or takes that back, while it's open" {
  expect is_allowed("ann", db => db.owner_promises.put("mill", now))
  expect not is_allowed(each("tom", "cat"), db => db.owner_promises.put("mill", now))
  expect not is_allowed("ann", db => db.owner_promises.put("hill", now))
  expect not is_allowed("ann", db => db.owner_promises.put("mill", now + 1h))

  var before = village()
  before.owner_promises.put("mill", eleven)
  expect is_allowed_in(before, "ann", db => db.owner_promises.remove("mill"))
  expect not is_allowed_in(before, "tom", db => db.owner_promises.remove("mill"))
}
