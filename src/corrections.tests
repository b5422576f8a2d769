// What a correction or an edit does to the reports on a call-out, and to whether a home is chased.
import test_tabs
import server/scenarios { checkpoint, kill, start }
import ../share/levels { Level }
import ./main { play, play_on }
import ./river
import ./helpers/accounts { signed_in }
import ./helpers/mailboxes { help_sent }
import ./helpers/readings { read_gauge_at, strike_out }
import ./helpers/screens { anns_promise, nobody_going, press_at, reports_on, shows }
import ./helpers/times { at, march, run_until, wait_until }
import ./helpers/villages {
  change_home, expect_need_from, first_home_id, needing_help, report_at, village_with_una,
}

with scenarios, test_tabs

// A client's own keys repeat from scene to scene, and the saved data below remembers some.
fn caller(name: Str) -> scenarios.TestClient {
  signed_in(name).with_header("idempotency-key", "try-{Clock.now().ms()}")
}

type Correction = una_strikes_out(Level) | ann_sets_level(Level)

fn correct(correction: Correction, time: Moment) {
  wait_until(time)
  match correction {
    :una_strikes_out(level) => strike_out(caller("una"), level)
    :ann_sets_level(level) => {
      mill = first_home_id(signed_in("ann"))
      change_home(caller("ann"), mill, home => { home.level = level })
    }
  }
}

// What happens to the server part-way through. For an upgrade, the scene starts there.
type Break = no_break | restart | upgrade

// Plays the first part, or starts at that time on what an earlier release saved in the same part.
fn play_across(kind: Break, time: Moment, saved: [(Str, [u8])], first: fn(Text), second: fn()) {
  play_on(if kind is :upgrade { saved } else { [] }, autostart: kind is not :upgrade, () => {
    if kind is not :upgrade { first(village_with_una().0.mill) }
    wait_until(time)
    if kind is :restart { kill() }
    if kind is not :no_break { start([]) }
    second()
  })
}

const problem_data: [(Str, [u8])] = embed "../test/problem_data/"

test "a problem stays on the call-out when the threat's start moves, until the home locks" {
  correction = each(Correction.una_strikes_out(2.10), :ann_sets_level(2.20))
  play_across(
    each(Break.all),
    at("10:22"),
    problem_data,
    mill => {
      read_gauge_at("una", 2.10, at("10:00"))
      report_at("tom", mill, :problem("Live wire in the hall"), at("10:15"))
      read_gauge_at("una", 2.30, at("10:20"))
    },
    () => {
      correct(correction, at("10:25"))
      for name in ["tom", "una"] {
        expect reports_on(name, "/call-outs") == ["tom had a problem: Live wire in the hall"]
      }

      for (level, clock) in [(Level(1.80), "11:00"), (1.70, "11:10"), (2.40, "12:00")] {
        wait_until(at(clock))
        caller("una").send(Server.river.record(level, none))
      }

      expect reports_on("una", "/call-outs") == [nobody_going]
    },
  )
}

const next_flood_data: [(Str, [u8])] = embed "../test/next_flood_data/"

// In the saved data, Tom fitted the barriers and Ann promised too.
test "what was said in a flood that has ended doesn't come back when the two floods become one" {
  correction = each(Correction.ann_sets_level(1.90), :una_strikes_out(1.85))
  (kind, is_promised) = each(
    (Break.no_break, false),
    (Break.no_break, true),
    (Break.restart, false),
    (Break.restart, true),
    (Break.upgrade, true),
  )

  play_across(
    kind,
    march(6, "10:05"),
    next_flood_data,
    mill => {
      read_gauge_at("una", 2.10, at("10:00"))
      if is_promised {
        press_at("ann", "I'll see to it myself", at("10:10"))
      } else {
        report_at("tom", mill, :fitted, at("10:10"))
      }

      read_gauge_at("una", 1.90, march(3, "10:00"))
      read_gauge_at("una", 1.85, march(3, "11:00"))
      read_gauge_at("una", 2.40, march(6, "10:00"))
    },
    () => {
      since = checkpoint()
      correct(correction, march(6, "10:10"))
      expect reports_on("una", "/call-outs") == [nobody_going]
      expect not shows("una", "/call-outs", anns_promise)
      expect shows("ann", "/homes", "I'll see to it myself")
      run_until(march(6, "10:29"))
      expect ["ann", "tom", "una"].all(name => help_sent(name, since).is_empty())
      expect_need_from(march(6, "10:30"))
      expect ["ann", "tom", "una"].all(name => help_sent(name, since).size == 1)
    },
  )
}

const stiff_lid = "tom had a problem: Stiff lid"
const fitted = "tom fitted the barriers"

test "after a home has locked by mistake, its problem comes back but its barriers don't" {
  is_tapped_again = each(false, true)
  play(() => {
    mill = village_with_una().0.mill
    read_gauge_at("una", 2.10, at("10:00"))
    report_at("tom", mill, :problem("Stiff lid"), at("10:05"))
    report_at("tom", mill, :fitted, at("10:10"))
    read_gauge_at("una", 1.80, at("10:20"))
    read_gauge_at("una", 1.70, at("10:25"))
    correct(:una_strikes_out(1.70), at("10:40"))
    expect reports_on("una", "/call-outs") == [stiff_lid]
    expect reports_on("ann", "/homes/{mill}/reports") == [fitted, stiff_lid]
    expect shows("tom", "/call-outs", "Your earlier reports")
    if is_tapped_again {
      report_at("tom", mill, :fitted, at("10:50"))
      expect reports_on("una", "/call-outs") == [fitted, stiff_lid]
      expect needing_help("ann", at("12:00")).is_empty()
    } else {
      expect_need_from(at("11:10"))
    }
  })
}

// This is the scene above, up to 10:10.
const fitted_data: [(Str, [u8])] = embed "../test/fitted_data/"

test "barriers that were fitted before an upgrade still count, through a later edit too" {
  play_on(fitted_data, autostart: false, () => {
    wait_until(at("10:20"))
    since = checkpoint()
    start([])
    expect reports_on("una", "/call-outs") == [fitted, stiff_lid]
    correct(:ann_sets_level(1.90), at("11:00"))
    expect reports_on("una", "/call-outs") == [fitted, stiff_lid]
    expect needing_help("ann", at("12:00")).is_empty()
    expect ["ann", "tom", "una"].all(name => help_sent(name, since).is_empty())
  })
}
