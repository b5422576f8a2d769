// A home stays open if the readings stop, so the river may come back to one that never locked.
import server/scenarios { Checkpoint, TestClient, checkpoint, kill, start, wait }
import ../share/levels { Level }
import ./homes
import ./main { play }
import ./people
import ./river
import ./viewings
import ./helpers/accounts { id_of, joined, signed_in, warden }
import ./helpers/mailboxes { inbox, mail_to, one_home, sent_at }
import ./helpers/readings { read_gauge, read_gauge_at, read_gauge_now }
import ./helpers/times { checkpoint_at, march, wait_until }
import ./helpers/villages {
  Absence, Village, ask_for_code, details, set_absent, village, village_with_una,
}

with scenarios

const two_homes = "The river has begun to threaten 2 homes that trust you."

fn threat_to(address: Str, level: Str) -> Text {
  "The river has reached {level}, so the wardens you chose for {address} can now see its code."
}

test "a second flood calls the wardens and tells the owner, though the home never locked" {
  play(() => {
    ((Village { mill, .. }, una), _) = (village_with_una(), warden("vic"))
    una.send(Server.river.record(2.10, march(1, "08:00")))
    read_gauge_at("una", 1.90, march(1, "20:00"))

    since = checkpoint_at(march(20, "10:00"))
    read_gauge_now("una", 2.40)
    expect inbox("tom", since) == [one_home] and inbox("una", since) == [one_home]
    expect inbox("ann", since) == [threat_to("Mill Cottage", "2.00 m")]
    expect inbox("vic", since).is_empty()

    later = checkpoint_at(march(20, "11:00"))
    read_gauge_now("una", 2.45)
    wait_until(march(21, "23:59"))
    expect later.outgoing_calls("MAIL").is_empty()

    // It's still the same threat.
    expect ask_for_code(signed_in("tom"), mill) == "4821"
    opened_by = signed_in("ann").send(Server.viewings.mine())[0].readings.opened_by
    expect opened_by?.level == 2.10 and opened_by?.taken_at == march(1, "08:00")
  })
}

test "a second flood is over seven days after the last, and counts with homes that just opened" {
  play(() => {
    (Village { tom_id, .. }, _) = village_with_una()
    _ = joined("bo").send(Server.homes.add(details("The Forge", 2.30, [tom_id]), "7350"))
    read_gauge_at("una", 2.10, march(1, "10:00"))
    for (level, taken_at) in [(Level(2.20), march(8, "10:00")), (Level(1.90), march(20, "10:00"))] {
      quiet = checkpoint_at(taken_at)
      read_gauge_now("una", level)
      wait(10s)
      expect quiet.outgoing_calls("MAIL").is_empty()
    }

    since = checkpoint_at(march(20, "11:00"))
    read_gauge_now("una", 2.30)
    expect inbox("tom", since) == [two_homes]
    expect inbox("una", since) == [one_home]
    expect inbox("ann", since) == [threat_to("Mill Cottage", "2.00 m")]
    expect inbox("bo", since) == [threat_to("The Forge", "2.30 m")]
  })
}

// ## Asking for a reading

// The minutes when they've been asked.
fn times_asked(name: Str, since: Checkpoint) -> List<Moment> {
  mail_to(name, since)
    .filter(call => call.body.starts_with("Please read the gauge"))
    .map(call => sent_at(call).round_down(1m))
}

test "once the readings stop, the wardens of an open home are asked for one each morning" {
  play(() => {
    ((Village { ann, tom_id, .. }, una), _) = (village_with_una(), warden("vic"))
    _ = ann.send(Server.homes.add(details("The Barn", 1.95, [tom_id]), "7350"))
    una.send(Server.river.record(2.10, march(1, "08:00")))
    since = checkpoint_at(march(1, "20:00"))
    read_gauge_now("una", 1.90)
    wait_until(march(7, "08:00"))
    mornings = [3, 4, 5, 6].map(day => march(day, "09:00"))
    expect times_asked("tom", since) == mornings and times_asked("una", since) == mornings
    expect inbox("vic", since).is_empty() and inbox("ann", since).is_empty()
    for mail in since.outgoing_calls("MAIL") {
      expect mail.body.lines().last() == "https://app.example/"
      expect not mail.contains("Mill") and not mail.contains("Barn")
    }

    later = checkpoint_at(march(7, "08:30"))
    read_gauge_now("una", 1.80)
    wait(72h)
    expect times_asked("tom", later).is_empty()
  })
}

test "a reading is asked for only if the latest was taken over 24 hours before" {
  (clock, is_asked) = each(("08:59", true), ("09:00", false))
  play(() => {
    village().tom.send(Server.river.record(2.10, march(1, clock)))
    since = checkpoint()
    wait(25h)
    expect times_asked("tom", since).size == (if is_asked { 1 } else { 0 })
  })
}

test "a reading is asked for once a day, as soon after 09:00 as the server is up" {
  stops_at = each(march(2, "03:00"), march(3, "12:00"))
  starts_at = march(4, "00:30") + each(0h, 8h, 9h, 23h)
  play(() => {
    read_gauge(village().tom, [2.10])
    wait_until(stops_at)
    since = checkpoint()
    kill()
    wait_until(starts_at)
    start([])

    // Another restart doesn't repeat it.
    wait_until(march(4, "23:45"))
    kill()
    start([])
    wait_until(march(5, "12:00"))
    expect times_asked("tom", since) == [max(starts_at, march(4, "09:00")), march(5, "09:00")]
  })
}

type Change = nothing | gauge_is_read | absent(Absence) | owner_disabled

test "a warden isn't asked for a reading once there's no need, even by an email that was held up" {
  change =
    each(Change.nothing, :gauge_is_read, :absent(:stood_down), :absent(:disabled), :owner_disabled)
  changes_at = each(march(3, "08:50"), march(3, "09:10"))
  play(() => {
    it = village()
    read_gauge(it.tom, [2.10])
    wait_until(march(3, "08:00"))
    scenarios.set_peer("smtp", :down, optional: true)
    wait_until(changes_at)
    admin = signed_in("admin")
    match change {
      :nothing => {}
      :gauge_is_read => read_gauge(admin, [2.10])
      :absent(absence) => set_absent(it, "tom", absence, true)
      :owner_disabled => admin.send(Server.people.set_disabled(id_of(admin, "ann"), true))
    }

    wait_until(march(3, "09:20"))
    since = checkpoint()
    scenarios.set_peer("smtp", :ok, optional: true)
    wait(1h)
    expect times_asked("tom", since).size == (if change is :nothing { 1 } else { 0 })
  })
}

// ## A plain model of who is told
// Slots are three and a half days apart, so readings often come late, and are often just seven
// days apart or a minute more.
type Slot = Int where 0 <= it <= 6

table Mark | level: Level {
  low      | 1.99
  at_mill  | 2.00
  at_forge | 2.30
}

type Step = record(Slot, is_minute_late: Bool, Mark) | strike_out_latest
type Steps = List<Step> where it.size <= 10

// The readings that stand, in the order that they were taken.
type Readings = List<(Moment, Level)>

fn is_open(readings: Readings, home_level: Level) -> Bool {
  readings[max(0, readings.size - 2)..].any(((_, level)) => level >= home_level)
}

fn is_news(before: Readings, after: Readings, home_level: Level) -> Bool {
  if not is_open(after, home_level) { return false }
  if not is_open(before, home_level) { return true }
  highs = before.filter(((_, level)) => level >= home_level)
  after.any(((taken_at, level)) => {
    not before.has((taken_at, level))
      and level >= home_level
      and highs.all(((earlier, _)) => taken_at > earlier + 24h * 7)
  })
}

fn take_step(coordinator: TestClient, edit readings: Readings, step: Step) {
  match step {
    :record(slot, is_minute_late, mark) => {
      taken_at = march(1, "08:00") - 84h * slot + (if is_minute_late { 1m } else { 0m })
      if readings.any(((other, _)) => other == taken_at) { return }
      coordinator.send(Server.river.record(mark.level, taken_at))
      readings.push((taken_at, mark.level))
      readings.sort_by(((at, _)) => at)
    }
    :strike_out_latest => {
      (taken_at, _) = readings.pop() else return
      listed = coordinator.send(Server.river.readings(:month))
      it = listed.last_where(it => it.struck_by is none) else panic("a reading stands")
      coordinator.send(Server.river.strike_out(taken_at, it.id))
    }
  }
}

test "each flood is told once, in whatever order readings are typed in or struck out" (
  steps: Steps,
) {
  play(() => {
    (Village { tom_id, .. }, admin) = (village(), signed_in("admin"))
    _ = joined("bo").send(Server.homes.add(details("The Forge", 2.30, [tom_id]), "7350"))
    var readings: Readings = []
    for step in [Step.record(6, false, :at_mill)] + steps {
      (before, since) = (copy readings, checkpoint())
      take_step(admin, edit readings, step)
      (at_mill, at_forge) = (is_news(before, readings, 2.00), is_news(before, readings, 2.30))
      expect times_told("ann", since) == (if at_mill { 1 } else { 0 })
      expect times_told("bo", since) == (if at_forge { 1 } else { 0 })
      call_outs: List<Text> = match (at_mill, at_forge) {
        (true, true) => [two_homes]
        (false, false) => []
        else => [one_home]
      }

      expect inbox("tom", since) == call_outs
    }
  })
}

fn times_told(owner: Str, since: Checkpoint) -> Int {
  inbox(owner, since).count(line => line.starts_with("The river has reached"))
}
