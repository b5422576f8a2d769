// Recording the river's level in a scene, and striking it out.
import server/scenarios { TestClient, wait }
import ../../share/levels { Level }
import ../river
import ./accounts { signed_in }
import ./times { wait_until }

// Records each level in turn, a minute apart.
pub fn read_gauge(reader: TestClient, taken: [Level]) {
  for level in taken {
    wait(1m)
    reader.send(Server.river.record(level, none))
  }
}

// Has them sign in and record the level.
pub fn read_gauge_now(name: Str, level: Level) {
  signed_in(name).send(Server.river.record(level, none))
}

pub fn read_gauge_at(name: Str, level: Level, taken_at: Moment) {
  wait_until(taken_at)
  read_gauge_now(name, level)
}

// Strikes out the earliest reading of that level which still stands.
pub fn strike_out(caller: TestClient, level: Level) {
  listed = caller.send(Server.river.readings(:week))
  it = listed.first_where(it => it.level == level and it.struck_by is none) else panic("not listed")
  caller.send(Server.river.strike_out(it.taken_at, it.id))
}

pub fn strike_out_latest(client: TestClient) {
  latest = client.send(Server.river.readings(:week)).last() else panic("there are no readings")
  client.send(Server.river.strike_out(latest.taken_at, latest.id))
}
