// Compares the readings that an owner is shown with a plain model. This calls the exports with no
// server, so that it can try many more mornings than a scene could.
import calls { Edit }
import server/backend
import server/saved_state
import ../share/levels { Level }
import ./homes
import ./key_box { KeyBox }
import ./river
import ./roles { Role }
import ./state { HomeDetails }
import ./viewings { ShownReading, ShownReadings, ShownStrike }
import ./helpers/times { march }
import ./helpers/villages { details }

// With so few hours and heights, readings often come late, tie with the level or replace another.
type Hour = Int where 1 <= it <= 8

table Mark | level: Level {
  low      | 1.99
  high     | 2.00
  higher   | 2.01
}

type Warden = tom | una
type Step = record(Warden, Hour, Mark) | strike_out(Hour) | set_level(Mark) | rename_cat

// The model has the readings that stand and the struck ones, each in the order that they were
// taken, and Tom's viewings.
type Model {
  standing: List<ShownReading> = [],
  struck: List<ShownStrike> = [],
  viewings: List<ShownReadings> = [],
  level: Level,
}

// The first to reach the level since the last two in a row below it, or else the first ever.
fn Model.opened_by(self) -> ShownReading? {
  var start = 0
  for i in 1..@standing.size {
    if @standing[i - 1].level < @level and @standing[i].level < @level { start = i + 1 }
  }

  @standing[start..].first_where(it => it.level >= @level)
}

fn at_hour(hour: Hour) -> Moment { march(1, "00:00") + 1h * hour }

fn tx_of(person_id: Str, role: Role, now: Moment) -> Tx {
  saved_state.fake_tx(person_id, now, role.rank())
}

fn take_step(edit db: State, edit model: Model, step: Step, now: Moment) {
  match step {
    :record(warden, hour, mark) => {
      (level, taken_at, is_their_own) = (mark.level, at_hour(hour), warden is :tom)
      if db.readings.has(taken_at) { return }
      var tx = tx_of(warden.name, :warden, now)
      river.record(edit db, edit tx, level, taken_at)
      model.standing.push(ShownReading { level, taken_at, is_their_own, is_struck_out: false })
      model.standing.sort_by(it => it.taken_at)
    }
    :strike_out(hour) => {
      taken_at = at_hour(hour)
      reading = db.readings.get(taken_at) else return
      var tx = tx_of("cat", :coordinator, now)
      river.strike_out(edit db, edit tx, taken_at, reading.id)
      model.struck.push(ShownStrike {
        level: reading.level,
        taken_at,
        struck_by: db.name_of("cat"),
        renamed_to: none,
      })

      model.struck.sort_by(it => it.taken_at)
      model.standing.retain(it => it.taken_at != taken_at)
      for edit viewing in model.viewings {
        mark_if_struck_out(edit viewing.opened_by, taken_at)
        mark_if_struck_out(edit viewing.latest_high, taken_at)
      }
    }
    :set_level(mark) => {
      var tx = tx_of("ann", :householder, now)
      _ = homes.update(edit db, edit tx, "mill", Edit.of(mill(model.level), mill(mark.level)))
      model.level = mark.level
    }
    :rename_cat => {
      db.people.put("cat", state.Person { name: "Cat at {now}" })
      for edit it in model.struck { it.struck_by = "Cat at {now}" }
      for edit viewing in model.viewings {
        for edit it in viewing.struck_beforehand { it.renamed_to = "Cat at {now}" }
      }
    }
  }
}

fn mark_if_struck_out(edit reading: ShownReading?, struck_at: Moment) {
  if edit reading is some(it) and it.taken_at == struck_at { it.is_struck_out = true }
}

fn mill(level: Level) -> HomeDetails { details("Mill Cottage", level, ["tom"]) }

// Tom tries for the code after every step, and each time Ann reads back all of her viewings.
test "each viewing keeps its threat's high readings and its struck low ones, whatever happens next" (
  steps: List<Step>,
) {
  var db = State {}, model = Model { level: 2.00 }, now = march(1, "09:00")
  db.homes.insert("mill", Home { owner_id: "ann", details: mill(2.00) })
  db.key_boxes.insert("mill", KeyBox { code: key_box.sealed("ann", "4821"), saved_at: now })
  for step in steps {
    now += 1s
    take_step(edit db, edit model, step, now)
    var tx = tx_of("tom", :warden, now)
    if model.opened_by() is some(opened_by) {
      expect open_key_box(edit db, edit tx, "mill") == "4821"
      latest = model.standing.last_where(it => it.level >= model.level)
      latest_high = if latest == opened_by { none } else { copy latest }
      struck_beforehand = model.struck.filter(
        it => it.level < model.level and latest is some(high) and it.taken_at > high.taken_at
      )
      model.viewings.push(ShownReadings { opened_by, latest_high, struck_beforehand })
    } else {
      expect open_key_box(edit db, edit tx, "mill") fails e and e.kind is :forbidden
    }

    expect viewings.mine(backend.fake_user("ann"), db).map(it => it.readings) == model.viewings
  }
}
