// Compares the readings that an owner is shown with a plain model. This calls the exports with no
// server, so that it can try thousands of mornings.
import calls { Edit }
import server/backend
import server/saved_state
import ../share/levels { Level }
import ./homes
import ./key_box { KeyBox }
import ./main { march }
import ./river
import ./roles { Role }
import ./state { HomeDetails }
import ./viewings { OpeningReading }

// With so few hours and heights, readings often come late, tie with the level or replace another.
type Hour = Int where 1 <= it <= 8

table Mark | level: Level {
  low      | 1.99
  high     | 2.00
  higher   | 2.01
}

type Warden = tom | una
type Step = record(Warden, Hour, Mark) | strike_out(Hour) | set_level(Mark)

// The model has the readings that stand, in the order that they were taken, and Tom's viewings.
type Model {
  standing: List<OpeningReading> = [],
  viewings: List<OpeningReading> = [],
  level: Level,
}

// The first to reach the level since the last two in a row below it, or else the first ever.
fn Model.opened_by(self) -> OpeningReading? {
  var start = 0
  for i in 1..@standing.size {
    if @standing[i - 1].level < @level and @standing[i].level < @level { start = i + 1 }
  }

  @standing[start..].first_where(it => it.level >= @level)
}

fn at_hour(hour: Hour) -> Moment { march(1, "00:00") + 1h * hour }

fn tx_of(person_id: Str, role: Role, now: Moment) -> Tx {
  saved_state.fake_tx(person_id, now, role.rank())
}

fn take_step(edit db: State, edit model: Model, step: Step, now: Moment) {
  match step {
    :record(warden, hour, mark) => {
      (level, taken_at, is_their_own) = (mark.level, at_hour(hour), warden is :tom)
      if db.readings.has(taken_at) { return }
      var tx = tx_of(warden.name, :warden, now)
      river.record(edit db, edit tx, level, taken_at)
      model.standing.push(OpeningReading { level, taken_at, is_their_own, is_struck_out: false })
      model.standing.sort_by(it => it.taken_at)
    }
    :strike_out(hour) => {
      taken_at = at_hour(hour)
      reading = db.readings.get(taken_at) else return
      var tx = tx_of("cat", :coordinator, now)
      river.strike_out(edit db, edit tx, taken_at, reading.id)
      model.standing.retain(it => it.taken_at != taken_at)
      for edit it in model.viewings {
        if it.taken_at == taken_at { it.is_struck_out = true }
      }
    }
    :set_level(mark) => {
      var tx = tx_of("ann", :householder, now)
      _ = homes.update(edit db, edit tx, "mill", Edit.of(mill(model.level), mill(mark.level)))
      model.level = mark.level
    }
  }
}

fn mill(level: Level) -> HomeDetails { homes.details("Mill Cottage", level, ["tom"]) }

// Tom tries for the code after every step, and each time Ann reads back all of her viewings.
test "each viewing keeps the reading that began its threat, whatever happens next" (
  steps: List<Step>,
) {
  var db = State {}, model = Model { level: 2.00 }, now = march(1, "09:00")
  db.homes.insert("mill", Home { owner_id: "ann", details: mill(2.00) })
  db.key_boxes.insert("mill", KeyBox { code: key_box.sealed("ann", "4821"), saved_at: now })
  for step in steps {
    now += 1s
    take_step(edit db, edit model, step, now)
    var tx = tx_of("tom", :warden, now)
    if model.opened_by() is some(opened_by) {
      expect open_key_box(edit db, edit tx, "mill") == "4821"
      model.viewings.push(opened_by)
    } else {
      expect open_key_box(edit db, edit tx, "mill") fails e and e.kind is :forbidden
    }

    expect viewings.mine(backend.fake_user("ann"), db).map(it => it.reading) == model.viewings
  }
}
