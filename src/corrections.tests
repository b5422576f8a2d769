// What a correction or an edit does to the reports on a call-out.
import test_tabs
import server/scenarios { kill, start, wait }
import ../share/levels { Level }
import ./account { signed_in }
import ./call_outs { village_with_una }
import ./help { at, report_at }
import ./homes { change_home }
import ./main { play, play_on, wait_until }
import ./river { read_gauge_at }
import ./taking_back { nobody, shown }

with scenarios, test_tabs

// A client's own keys repeat from scene to scene, and the saved data below remembers some.
fn caller(name: Str) -> scenarios.TestClient {
  signed_in(name).with_header("idempotency-key", "try-{Clock.now().ms()}")
}

type Correction = una_strikes_out(Level) | ann_sets_level(Level)

fn correct(correction: Correction, time: Moment) {
  wait_until(time)
  match correction {
    :una_strikes_out(level) => {
      listed = signed_in("una").send(Server.river.readings(:week))
      it = listed.first_where(it => it.level == level) else panic("there's no such reading")
      caller("una").send(Server.river.strike_out(it.taken_at, it.id))
    }
    :ann_sets_level(level) => {
      mill = copy signed_in("ann").send(Server.homes.mine())[0].home.id
      change_home(caller("ann"), mill, home => { home.level = level })
    }
  }
}

// What happens to the server part-way through. For an upgrade, the scene starts there.
type Break = no_break | restart | upgrade

// Plays the first part, or starts at that time on what an earlier release saved in the same part.
fn play_across(kind: Break, time: Moment, saved: [(Str, [u8])], first: fn(Text), second: fn()) {
  play_on(if kind is :upgrade { saved } else { [] }, autostart: kind is not :upgrade, () => {
    if kind is not :upgrade { first(village_with_una().0.mill) }
    wait_until(time)
    if kind is :restart { kill() }
    if kind is not :no_break { start([]) }
    second()
  })
}

const problem_data: [(Str, [u8])] = embed "../test/problem_data/"

test "a problem stays on the call-out when the threat's start moves, until the home locks" {
  correction = each(Correction.una_strikes_out(2.10), :ann_sets_level(2.20))
  play_across(
    each(Break.all),
    at("10:22"),
    problem_data,
    mill => {
      read_gauge_at("una", 2.10, at("10:00"))
      report_at("tom", mill, :problem("Live wire in the hall"), at("10:15"))
      read_gauge_at("una", 2.30, at("10:20"))
    },
    () => {
      correct(correction, at("10:25"))
      for name in ["tom", "una"] {
        expect shown(name, "/call-outs") == ["tom had a problem: Live wire in the hall"]
      }

      for (level, clock) in [(Level(1.80), "11:00"), (1.70, "11:10"), (2.40, "12:00")] {
        wait_until(at(clock))
        caller("una").send(Server.river.record(level, none))
      }

      expect shown("una", "/call-outs") == [nobody]
    },
  )
}
