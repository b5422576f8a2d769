// What a correction or an edit does to the reports on a call-out, and to whether a home is chased.
import test_tabs
import server/scenarios { checkpoint, kill, start }
import ../share/levels { Level }
import ./main { play }
import ./river
import ./helpers/accounts { signed_in, with_new_key }
import ./helpers/mailboxes { help_sent, scene_start }
import ./helpers/readings { read_gauge_at, strike_out }
import ./helpers/screens { anns_promise, nobody_going, press_at, reports_on, shows }
import ./helpers/times { at, march, run_until, wait_until }
import ./helpers/upgrades {
  barriers_with_no_spell, play_upgrade, problem_with_no_spell, two_floods_with_no_spell,
}
import ./helpers/villages {
  change_home, expect_need_from, first_home_id, needing_help, report_at, village_with_una,
}

with scenarios, test_tabs

type Correction = una_strikes_out(Level) | ann_sets_level(Level)

fn correct(correction: Correction, time: Moment) {
  wait_until(time)
  match correction {
    :una_strikes_out(level) => strike_out(with_new_key(signed_in("una")), level)
    :ann_sets_level(level) => {
      mill = first_home_id(signed_in("ann"))
      change_home(with_new_key(signed_in("ann")), mill, home => { home.level = level })
    }
  }
}

fn restart() {
  kill()
  start([])
}

const moving_the_start: List<Correction> = [:una_strikes_out(2.10), :ann_sets_level(2.20)]

fn expect_problem_stays_until_locked(correction: Correction) {
  correct(correction, at("10:25"))
  for name in ["tom", "una"] {
    expect reports_on(name, "/call-outs") == ["tom had a problem: Live wire in the hall"]
  }

  for (level, clock) in [(Level(1.80), "11:00"), (1.70, "11:10"), (2.40, "12:00")] {
    wait_until(at(clock))
    with_new_key(signed_in("una")).send(Server.river.record(level, none))
  }

  expect reports_on("una", "/call-outs") == [nobody_going]
}

test "a problem stays on the call-out when the threat's start moves, until the home locks" {
  (correction, is_restarted) = (each(moving_the_start), each(false, true))
  play(() => {
    mill = village_with_una().0.mill
    read_gauge_at("una", 2.10, at("10:00"))
    report_at("tom", mill, :problem("Live wire in the hall"), at("10:15"))
    read_gauge_at("una", 2.30, at("10:20"))
    wait_until(at("10:22"))
    if is_restarted { restart() }
    expect_problem_stays_until_locked(correction)
  })
}

test "a problem from before an upgrade stays on the call-out when the threat's start moves" {
  correction = each(moving_the_start)
  play_upgrade(
    problem_with_no_spell,
    at("10:22"),
    () => expect_problem_stays_until_locked(correction),
  )
}

const joining_the_floods: List<Correction> = [:ann_sets_level(1.90), :una_strikes_out(1.85)]

fn expect_first_flood_stays_over(correction: Correction) {
  since = checkpoint()
  correct(correction, march(6, "10:10"))
  expect reports_on("una", "/call-outs") == [nobody_going]
  expect not shows("una", "/call-outs", anns_promise)
  expect shows("ann", "/homes", "I'll see to it myself")
  run_until(march(6, "10:29"))
  expect ["ann", "tom", "una"].all(name => help_sent(name, since).is_empty())
  expect_need_from(march(6, "10:30"))
  expect ["ann", "tom", "una"].all(name => help_sent(name, since).size == 1)
}

test "what was said in a flood that has ended doesn't come back when the two floods become one" {
  correction = each(joining_the_floods)
  (is_restarted, is_promised) = (each(false, true), each(false, true))
  play(() => {
    mill = village_with_una().0.mill
    read_gauge_at("una", 2.10, at("10:00"))
    if is_promised {
      press_at("ann", "I'll see to it myself", at("10:10"))
    } else {
      report_at("tom", mill, :fitted, at("10:10"))
    }

    read_gauge_at("una", 1.90, march(3, "10:00"))
    read_gauge_at("una", 1.85, march(3, "11:00"))
    read_gauge_at("una", 2.40, march(6, "10:00"))
    wait_until(march(6, "10:05"))
    if is_restarted { restart() }
    expect_first_flood_stays_over(correction)
  })
}

test "a flood that ended before an upgrade doesn't come back when the two floods become one" {
  correction = each(joining_the_floods)
  play_upgrade(
    two_floods_with_no_spell,
    march(6, "10:05"),
    () => expect_first_flood_stays_over(correction),
  )
}

const stiff_lid = "tom had a problem: Stiff lid"
const fitted = "tom fitted the barriers"

test "after a home has locked by mistake, its problem comes back but its barriers don't" {
  is_tapped_again = each(false, true)
  play(() => {
    mill = village_with_una().0.mill
    read_gauge_at("una", 2.10, at("10:00"))
    report_at("tom", mill, :problem("Stiff lid"), at("10:05"))
    report_at("tom", mill, :fitted, at("10:10"))
    read_gauge_at("una", 1.80, at("10:20"))
    read_gauge_at("una", 1.70, at("10:25"))
    correct(:una_strikes_out(1.70), at("10:40"))
    expect reports_on("una", "/call-outs") == [stiff_lid]
    expect reports_on("ann", "/homes/{mill}/reports") == [fitted, stiff_lid]
    expect shows("tom", "/call-outs", "Your earlier reports")
    if is_tapped_again {
      report_at("tom", mill, :fitted, at("10:50"))
      expect reports_on("una", "/call-outs") == [fitted, stiff_lid]
      expect needing_help("ann", at("12:00")).is_empty()
    } else {
      expect_need_from(at("11:10"))
    }
  })
}

test "barriers that were fitted before an upgrade still count, through a later edit too" {
  play_upgrade(barriers_with_no_spell, at("10:20"), () => {
    expect reports_on("una", "/call-outs") == [fitted, stiff_lid]
    correct(:ann_sets_level(1.90), at("11:00"))
    expect reports_on("una", "/call-outs") == [fitted, stiff_lid]
    expect needing_help("ann", at("12:00")).is_empty()
    expect ["ann", "tom", "una"].all(name => help_sent(name, scene_start).is_empty())
  })
}
