// Compares a call-out after each change with a model that remembers what the board has shown.
import server/saved_state
import ../share/levels { Level }
import ./access
import ./call_outs { Entry }
import ./key_box { KeyBox }
import ./roles { Role }
import ./state { Home, News, Person, Reading, Report, State }
import ./helpers/times { march }
import ./helpers/villages { details }

table Mark | level: Level {
  low      | 1.90
  middle   | 2.00
  high     | 2.30
}

// How many readings to count back from the latest.
type Back = Int where 0 <= it <= 3

type Said = on_my_way | fitted | problem

type Step =
  | record(Mark)
  | record_late(Mark, Back)
  | strike_out(Back)
  | set_level(Mark)
  | report(Said)
  | promise
  | disable_or_enable_owner
  | three_days_pass
  | upgrade

fn set_level(edit db: State, level: Level) {
  db.homes.put("mill", Home { owner_id: "ann", details: details("Mill Cottage", level, ["tom"]) })
}

fn record(edit db: State, mark: Mark, taken_at: Moment, now: Moment) {
  if db.readings.has(taken_at) { return }
  reading = Reading { id: "{now}", level: mark.level, recorded_by: "tom", recorded_at: now }
  db.readings.insert(taken_at, reading)
}

fn report(edit db: State, news: News, now: Moment) {
  if entry_of(db, now) is none { return }
  db.reports.insert(("mill", "{now}"), Report { warden_id: "tom", made_at: now, news })
}

fn apply(edit db: State, step: Step, now: Moment) {
  times = db.readings.all().reversed().keys()
  match step {
    :record(mark) => record(edit db, mark, now, now)
    :record_late(mark, back) => record(edit db, mark, (times.get(back) else now) - 1m, now)
    :strike_out(back) => if times.get(back) is some(it) { db.readings.remove(it) }
    :set_level(mark) => set_level(edit db, mark.level)
    :report(:on_my_way) => report(edit db, :on_my_way, now)
    :report(:fitted) => report(edit db, :fitted, now)
    :report(:problem) => report(edit db, :problem("It leaks"), now)
    :promise => if entry_of(db, now) is not none { db.owner_promises.put("mill", now) }
    :disable_or_enable_owner =>
      db.people.put("ann", Person { name: "Ann", is_disabled: not db.is_disabled("ann") })
    :three_days_pass | :upgrade => {}
  }
}

fn entry_of(db: State, now: Moment) -> Entry? {
  tom = access.writer(saved_state.fake_tx("tom", now, Role.warden.rank()))
  (try call_outs.call_outs_for(tom, db, now).first()).entry
}

// When the reading was taken that began the threat, going by those that stand.
fn threat_began(db: State) -> Moment? {
  level = (try db.homes.get("mill")).details.level
  var began: Moment? = none, lows = 0
  for (taken_at, reading) in db.readings.all().to_list() {
    lows = if reading.level < level { lows + 1 } else { 0 }
    if lows == 0 and began is none { began = taken_at }
    if lows == 2 { began = none }
  }

  began
}

// Each report is known by when it was made.
type Model { problems: Set<Moment> = Set(), unthreatened_at: Moment = Moment.epoch() }

fn Model.look(edit self, db: State, now: Moment) {
  began = threat_began(db) else {
    (@problems, @unthreatened_at) = (Set(), now)
    return
  }

  for report in db.reports.all().values() {
    if report.news is :problem(_) and report.made_at >= began { @problems.add(report.made_at) }
  }
}

fn compare(db: State, model: Model, now: Moment) {
  expect (entry_of(db, now) is not none)
    == (threat_began(db) is not none and not db.is_disabled("ann"))
  entry = entry_of(db, now) else return
  began = threat_began(db) else panic("the home is threatened")
  from = max(began, model.unthreatened_at + 1ms)
  var expected = List<Moment>()
  for i, it in db.reports.all().reversed().values() {
    is_current = if it.news is :problem(_) {
      model.problems.has(it.made_at)
    } else {
      i < 6 and it.made_at >= from
    }

    if is_current and now - it.made_at < 24h * 7 { expected.push(it.made_at) }
  }

  expect entry.reports.map(it => it.made_at) == expected

  // help_model.tests has second floods, which end a promise too.
  is_promised = db.owner_promises.get("mill") is some(said_at) and said_at >= from
  if not is_promised or now - began <= 24h * 7 { expect entry.is_owner_seeing_to_it == is_promised }
}

fn play_steps(steps: [Step]) {
  var db = State {}, model = Model {}, now = march(1, "10:00")
  set_level(edit db, 2.00)
  db.key_boxes.put("mill", KeyBox { code: key_box.sealed("ann", "4821"), saved_at: now })
  for step in steps {
    now += if step is :three_days_pass { 72h } else { 10m }
    if step is :upgrade {
      // An earlier release saved no spells, so only the readings are left to go by.
      db.spells.remove("mill")
      model = Model { unthreatened_at: (threat_began(db) else now) - 1ms }
    }

    before = copy db
    apply(edit db, step, now)
    db.follow_spells(before, now)
    model.look(db, now)
    compare(db, model, now)
  }
}

test "while a home stays threatened, only its age takes a problem off its call-out" (
  steps: List<Step>,
) {
  play_steps([Step.record(:middle), :report(:problem)] + steps)
}

test "no promise, and no report but a problem, comes back once a home has been unthreatened" (
  steps: List<Step>,
) {
  play_steps([Step.record(:middle), :report(:fitted), :promise, :record(:low)] + steps)
}
