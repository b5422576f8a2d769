// Compares the waits, and who is told of them, with a model that applies the rules in NOTES.md
// afresh each minute. It leaves out the 30 minutes between emails, which help_emails.tests has.
import server/backend
import server/saved_state { Tx }
import ../share/levels { Level }
import ./access
import ./help
import ./help_emails { send_any_queued }
import ./homes
import ./key_box
import ./ring_round
import ./state { Home, HomeDetails, News, Person, Reading, Report, Retraction, State }
import ./helpers/times { march }

table Mark | level: Level {
  low      | 1.99
  at_mill  | 2.00
  at_forge | 2.30
}

// Ann owns both, and Cat is the coordinator.
type Place = mill | forge
type Warden = tom | cat
type Said = on_my_way | fitted | problem

table Pause | minutes: Int {
  short     | 14
  half      | 29
  hour      | 59
}

type Step =
  | record(Mark, is_late: Bool)
  | strike_out_latest
  | report(Place, Said)
  | take_back(Place, is_latest: Bool)
  | see_to(Place, Bool)
  | go_off(Warden, Pause)
  | come_back(Warden)
  | set_serving(Warden, Bool)
  | set_owner_disabled(Bool)
  | edit_home(Place, Mark, trusts_cat: Bool, is_ticked: Bool)
  | pause(Pause, is_stopped: Bool)
  | lull

// The model reads what people typed from the State, but none of what the board worked out.
data Tracked { waiting_since: Moment? = none, needs_help: Bool = false, told: List<Text> = [] }
type Model { homes: Map<Text, Tracked> = Map(), unthreatened_at: Map<Text, Moment> = Map() }

// When the reading was taken that began this threat, or brought its latest second flood.
fn counts_from(db: State, level: Level) -> Moment? {
  var from: Moment? = none, last_high = Moment.epoch(), lows = 0
  for (taken_at, reading) in db.readings.all().to_list() {
    if reading.level >= level {
      if from is none or taken_at > last_high + 24h * 7 { from = taken_at }
      (last_high, lows) = (taken_at, 0)
    } else {
      lows += 1
      if lows == 2 { from = none }
    }
  }

  from
}

fn is_waiting(db: State, id: Text, home: Home, unthreatened_at: Moment?, now: Moment) -> Bool {
  var from = counts_from(db, home.details.level) else return false
  if unthreatened_at is some(it) { from = max(from, it + 1ms) }
  if db.people.get("ann")?.is_disabled == true { return false }
  var is_fitted = false, is_coming = false
  for (key, report) in db.reports.all().under(id).to_list() {
    if report.made_at < from or db.taken_back.has(key) { continue }
    is_coming = report.news is :on_my_way and now - report.made_at < 60m
    if report.news is not :on_my_way { is_fitted = report.news is :fitted }
  }

  not is_fitted and not is_coming and not (db.owner_promises.get(id) is some(at) and at >= from)
}

fn on_duty(db: State, home: Home, now: Moment) -> List<Text> {
  home.details.warden_ids.filter(
    id => db.serving.has(id) and (db.off_duty_until.get(id) else now) <= now
  )
}

fn Model.look(edit self, db: State, now: Moment) {
  for (id, home) in db.homes.all().to_list() {
    if counts_from(db, home.details.level) is none { @unthreatened_at[id] = now }
    waits = is_waiting(db, id, home, @unthreatened_at.get(id), now)
    edit it = @homes.get_or_insert(id, Tracked {})
    it.waiting_since = if waits { it.waiting_since else now } else { none }
    it.needs_help =
      it.waiting_since is some(since) and (now >= since + 30m or on_duty(db, home, now).is_empty())
    if not it.needs_help { it.told.clear() }
  }
}

// A new reading at a home's level restarts its wait, if it's over seven days after all that were.
fn Model.hear_reading(edit self, db: State, level: Level, taken_at: Moment) {
  for (id, home) in db.homes.all().to_list() {
    highs = db.readings.all().to_list().filter(((_, it)) => it.level >= home.details.level)
    if level >= home.details.level and highs.all(((at, _)) => taken_at > at + 24h * 7) {
      @homes[id] = Tracked {}
    }
  }
}

fn Model.tell(edit self, db: State, person_id: Text, now: Moment) -> List<Text> {
  var covered = List<Text>()
  for (id, home) in db.homes.all().to_list() {
    edit it = @homes.get_or_insert(id, Tracked {})
    is_concerned = person_id == "ann"
      or on_duty(db, home, now).has(person_id)
      or (person_id == "cat" and db.serving.has("cat") and home.details.tells_coordinators)
    if it.needs_help and is_concerned and not it.told.has(person_id) {
      it.told.push(person_id)
      covered.push(id)
    }
  }

  covered
}

fn set_home(edit db: State, place: Place, level: Level, trusts_cat: Bool, is_ticked: Bool) {
  warden_ids: List<Text> = if trusts_cat { ["tom", "cat"] } else { ["tom"] }
  details = HomeDetails { address: "A home", level, warden_ids, tells_coordinators: is_ticked }
  db.homes.put(place.name, Home { owner_id: "ann", details })
  db.key_boxes.put(place.name, key_box.KeyBox {
    code: key_box.sealed("ann", "4821"),
    saved_at: march(1, "09:00"),
  })
}

fn apply(edit db: State, edit model: Model, step: Step, now: Moment) {
  match step {
    :record(mark, is_late) => {
      taken_at = if is_late { now - 45m } else { now }
      if db.readings.has(taken_at) { return }
      model.hear_reading(db, mark.level, taken_at)
      reading = Reading { id: "{now}", level: mark.level, recorded_by: "tom", recorded_at: now }
      db.readings.insert(taken_at, reading)
    }
    :strike_out_latest => if db.readings.all().keys().last() is some(it) { db.readings.remove(it) }
    :report(place, said) => {
      news: News = match said {
        :on_my_way => :on_my_way
        :fitted => :fitted
        :problem => :problem("It leaks")
      }

      db.reports.insert((place.name, "{now}"), Report { warden_id: "tom", made_at: now, news })
    }
    :take_back(place, is_latest) => {
      standing = db.reports.all()
        .under(place.name)
        .to_list()
        .filter(((key, it)) => now - it.made_at < 60m and not db.taken_back.has(key))
      (key, report) = (if is_latest { standing.last() } else { standing.first() }) else return
      db.taken_back.insert(key, Retraction { owner_id: "ann", made_at: report.made_at })
    }
    :see_to(place, true) => db.owner_promises.put(place.name, now)
    :see_to(place, false) => db.owner_promises.remove(place.name)
    :go_off(warden, pause) => db.off_duty_until.put(warden.name, now + 1m * pause.minutes)
    :come_back(warden) => db.off_duty_until.remove(warden.name)
    :set_serving(:tom, true) => db.serving.put("tom", :warden)
    :set_serving(:cat, true) => db.serving.put("cat", :coordinator)
    :set_serving(warden, false) => db.serving.remove(warden.name)
    :set_owner_disabled(is_disabled) => db.people.put("ann", Person { name: "Ann", is_disabled })
    :edit_home(place, mark, trusts_cat, is_ticked) =>
      set_home(edit db, place, mark.level, trusts_cat, is_ticked)
    :pause(_, _) | :lull => {}
  }
}

// Checks the screens and the emails, once the board has had its turn in `tx`.
fn compare(edit db: State, edit tx: Tx, edit model: Model) {
  model.look(db, tx.now)
  shown = homes.mine(backend.fake_user("ann"), db, tx.now)
  expect shown.map(it => (it.home.id, it.needs_help))
    == model.homes.map((id, it) => (id, it.needs_help))

  listed =
    ring_round.waiting_homes(access.writer(saved_state.fake_tx("cat", tx.now, role: 5)), db, tx.now)
  expect listed.map(it => (some(it.waiting_since), it.id))
    == model.homes
      .filter((id, it) => it.needs_help and db.homes.get(id)?.details.tells_coordinators == true)
      .map((id, it) => (it.waiting_since, id))

  for person_id in ["ann", "tom", "cat"] {
    expect send_any_queued(edit db, edit tx, person_id) == model.tell(db, person_id, tx.now)
  }
}

fn pass_minute(edit db: State, edit model: Model, now: Moment, is_starting: Bool = false) {
  var tx = saved_state.fake_tx("", now)
  if is_starting { help.at_start(edit db, edit tx) }
  if db.reviews.all().values().any(due_at => due_at <= now) { help.review(edit db, edit tx, "") }
  compare(edit db, edit tx, edit model)
}

fn play_steps(steps: [Step]) {
  var db = State {}, model = Model {}, now = march(1, "10:00")
  set_home(edit db, :forge, 2.30, trusts_cat: false, is_ticked: true)
  set_home(edit db, :mill, 2.00, trusts_cat: false, is_ticked: true)
  for step in [Step.set_serving(:tom, true), :set_serving(:cat, true), :record(:at_forge, false)]
      + steps {
    before = copy db
    var tx = saved_state.fake_tx("", now)
    apply(edit db, edit model, step, now)
    db.follow_spells(before, now)
    help.after_change(before, edit db, edit tx)
    compare(edit db, edit tx, edit model)

    (minutes, is_stopped) = match step {
      :pause(pause, stopped) => (pause.minutes, stopped)
      :lull => (100, false)
      else => (0, false)
    }

    for _ in 0..minutes {
      now += 1m
      if is_stopped { model.look(db, now) } else { pass_minute(edit db, edit model, now) }
    }

    now += if step is :lull { 168h } else { 1m }
    pass_minute(edit db, edit model, now, is_starting: is_stopped)
  }
}

test "homes need help, and people are told, just as a minute-by-minute model says" (
  steps: List<Step>,
) {
  play_steps(steps)
}

test "a home is chased as the model says after any two reports, of which either is taken back" {
  (first, second) =
    (each(Said.on_my_way, :fitted, :problem), each(Said.on_my_way, :fitted, :problem))
  play_steps([
    :report(:mill, first),
    :report(:mill, second),
    :pause(each(Pause.short, :half), false),
    :take_back(:mill, each(false, true)),
    :pause(:hour, false),
    :pause(:half, false),
  ])
}

test "nothing said before a home locked keeps it from being chased, however it opens again" {
  said = each(Step.report(:mill, :on_my_way), :report(:mill, :fitted), :see_to(:mill, true))
  locking: List<Step> = [:record(:low, false), :record(:low, false)]
  opening = each(Step.strike_out_latest, :edit_home(:mill, :low, false, true))
  play_steps([said] + locking + [opening, :pause(:hour, false)])
}

test "a need that ends and begins again while the server is stopped is a new one" {
  play_steps([:go_off(:tom, :short), :pause(:hour, true)])
}

test "a former warden's time off doesn't hide a need that restarts while the server is stopped" {
  play_steps([
    :go_off(:cat, :short),
    :set_serving(:cat, false),
    :edit_home(:mill, :at_mill, true, false),
    :go_off(:tom, :short),
    :pause(:half, true),
  ])
}

test "a second flood is a new need, even at a home that never stopped needing help" {
  play_steps([:set_serving(:tom, false), :lull, :record(:at_mill, false)])
}
