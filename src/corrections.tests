// What a correction or an edit does to the reports on a call-out, and to whether a home is chased.
import test_tabs
import server/scenarios { checkpoint, kill, start }
import ../share/levels { Level }
import ./homes
import ./main { play }
import ./people
import ./river
import ./helpers/accounts { id_of, signed_in, with_new_key }
import ./helpers/mailboxes { help_sent, inbox, one_home, scene_start, subjects }
import ./helpers/readings { read_gauge_at, strike_out }
import ./helpers/screens { anns_promise, nobody_going, press_at, reports_on, shows }
import ./helpers/times { at, checkpoint_at, march, run_until, wait_until }
import ./helpers/upgrades {
  barriers_with_no_spell, play_upgrade, problem_with_no_spell, two_floods_with_no_spell,
}
import ./helpers/villages {
  Village, change_home, expect_need_from, first_home_id, needing_help, remove_home, report_at,
  village_with_una,
}

with scenarios, test_tabs

type Correction = una_strikes_out(Level) | ann_sets_level(Level)

fn correct(correction: Correction, time: Moment) {
  wait_until(time)
  match correction {
    :una_strikes_out(level) => strike_out(with_new_key(signed_in("una")), level)
    :ann_sets_level(level) => {
      mill = first_home_id(signed_in("ann"))
      change_home(with_new_key(signed_in("ann")), mill, home => { home.level = level })
    }
  }
}

fn restart() {
  kill()
  start([])
}

const moving_the_start: List<Correction> = [:una_strikes_out(2.10), :ann_sets_level(2.20)]

fn expect_problem_stays_until_locked(correction: Correction) {
  correct(correction, at("10:25"))
  for name in ["tom", "una"] {
    expect reports_on(name, "/call-outs") == ["tom had a problem: Live wire in the hall"]
  }

  for (level, clock) in [(Level(1.80), "11:00"), (1.70, "11:10"), (2.40, "12:00")] {
    wait_until(at(clock))
    with_new_key(signed_in("una")).send(Server.river.record(level, none))
  }

  expect reports_on("una", "/call-outs") == [nobody_going]
}

test "a problem stays on the call-out when the threat's start moves, until the home locks" {
  (correction, is_restarted) = (each(moving_the_start), each(false, true))
  play(() => {
    mill = village_with_una().0.mill
    read_gauge_at("una", 2.10, at("10:00"))
    report_at("tom", mill, :problem("Live wire in the hall"), at("10:15"))
    read_gauge_at("una", 2.30, at("10:20"))
    wait_until(at("10:22"))
    if is_restarted { restart() }
    expect_problem_stays_until_locked(correction)
  })
}

test "a problem from before an upgrade stays on the call-out when the threat's start moves" {
  correction = each(moving_the_start)
  play_upgrade(
    problem_with_no_spell,
    at("10:22"),
    () => expect_problem_stays_until_locked(correction),
  )
}

const joining_the_floods: List<Correction> = [:ann_sets_level(1.90), :una_strikes_out(1.85)]

fn expect_first_flood_stays_over(correction: Correction) {
  since = checkpoint()
  correct(correction, march(6, "10:10"))
  expect reports_on("una", "/call-outs") == [nobody_going]
  expect not shows("una", "/call-outs", anns_promise)
  expect shows("ann", "/homes", "I'll see to it myself")
  run_until(march(6, "10:29"))
  expect ["ann", "tom", "una"].all(name => help_sent(name, since).is_empty())
  expect_need_from(march(6, "10:30"))
  expect ["ann", "tom", "una"].all(name => help_sent(name, since).size == 1)
}

test "what was said in a flood that has ended doesn't come back when the two floods become one" {
  correction = each(joining_the_floods)
  (is_restarted, is_promised) = (each(false, true), each(false, true))
  play(() => {
    mill = village_with_una().0.mill
    read_gauge_at("una", 2.10, at("10:00"))
    if is_promised {
      press_at("ann", "I'll see to it myself", at("10:10"))
    } else {
      report_at("tom", mill, :fitted, at("10:10"))
    }

    read_gauge_at("una", 1.90, march(3, "10:00"))
    read_gauge_at("una", 1.85, march(3, "11:00"))
    read_gauge_at("una", 2.40, march(6, "10:00"))
    wait_until(march(6, "10:05"))
    if is_restarted { restart() }
    expect_first_flood_stays_over(correction)
  })
}

test "a flood that ended before an upgrade doesn't come back when the two floods become one" {
  correction = each(joining_the_floods)
  play_upgrade(
    two_floods_with_no_spell,
    march(6, "10:05"),
    () => expect_first_flood_stays_over(correction),
  )
}

const stiff_lid = "tom had a problem: Stiff lid"
const fitted = "tom fitted the barriers"

test "after a home has locked by mistake, its problem comes back but its barriers don't" {
  is_tapped_again = each(false, true)
  play(() => {
    mill = village_with_una().0.mill
    read_gauge_at("una", 2.10, at("10:00"))
    report_at("tom", mill, :problem("Stiff lid"), at("10:05"))
    report_at("tom", mill, :fitted, at("10:10"))
    read_gauge_at("una", 1.80, at("10:20"))
    read_gauge_at("una", 1.70, at("10:25"))
    correct(:una_strikes_out(1.70), at("10:40"))
    expect reports_on("una", "/call-outs") == [stiff_lid]
    expect reports_on("ann", "/homes/{mill}/reports") == [fitted, stiff_lid]
    expect shows("tom", "/call-outs", "Your earlier reports")
    if is_tapped_again {
      report_at("tom", mill, :fitted, at("10:50"))
      expect reports_on("una", "/call-outs") == [fitted, stiff_lid]
      expect needing_help("ann", at("12:00")).is_empty()
    } else {
      expect_need_from(at("11:10"))
    }
  })
}

test "barriers that were fitted before an upgrade still count, through a later edit too" {
  play_upgrade(barriers_with_no_spell, at("10:20"), () => {
    expect reports_on("una", "/call-outs") == [fitted, stiff_lid]
    correct(:ann_sets_level(1.90), at("11:00"))
    expect reports_on("una", "/call-outs") == [fitted, stiff_lid]
    expect needing_help("ann", at("12:00")).is_empty()
    expect ["ann", "tom", "una"].all(name => help_sent(name, scene_start).is_empty())
  })
}

test "two low readings that are typed in behind a high one begin a new threat, and lock nothing" {
  play(() => {
    (Village { mill, .. }, una) = village_with_una()
    read_gauge_at("una", 2.10, at("10:00"))
    report_at("tom", mill, :problem("Stiff lid"), at("10:05"))
    report_at("tom", mill, :fitted, at("10:10"))
    read_gauge_at("una", 2.30, at("10:30"))
    since = checkpoint_at(at("10:40"))
    una.send(Server.river.record(1.80, at("10:15")))
    una.send(Server.river.record(1.70, at("10:20")))
    expect reports_on("una", "/call-outs") == [stiff_lid]
    run_until(at("11:08"))
    expect since.outgoing_calls("MAIL").is_empty()
    expect_need_from(at("11:10"))
  })
}

test "barriers that were fitted still count after their owner is disabled and enabled" {
  play(() => {
    (mill, admin) = (village_with_una().0.mill, signed_in("admin"))
    read_gauge_at("una", 2.10, at("10:00"))
    report_at("tom", mill, :fitted, at("10:10"))
    since = checkpoint_at(at("10:20"))
    admin.send(Server.people.set_disabled(id_of(admin, "ann"), true))
    run_until(at("10:30"))
    admin.send(Server.people.set_disabled(id_of(admin, "ann"), false))
    expect reports_on("una", "/call-outs") == [fitted]
    run_until(at("12:00"))
    expect subjects("ann", since) == ["The river threatens your home"]
    expect ["tom", "una"].all(name => subjects(name, since) == ["Flood call-out"])
  })
}

test "a home that's removed and added again has none of its reports, and no promise" {
  play(() => {
    (Village { ann, mill, .. }, _) = village_with_una()
    read_gauge_at("una", 2.10, at("10:00"))
    press_at("ann", "I'll see to it myself", at("10:05"))
    report_at("tom", mill, :problem("Stiff lid"), at("10:10"))
    wait_until(at("10:20"))
    as_it_was = ann.send(Server.homes.one(mill)).details
    remove_home(ann, mill)
    since = checkpoint_at(at("11:30"))
    _ = ann.send(Server.homes.add(as_it_was, "4821"))
    expect inbox("tom", since) == [one_home]
    expect reports_on("tom", "/call-outs") == [nobody_going]
    expect not shows("tom", "/call-outs", anns_promise)
    expect_need_from(at("12:00"))
  })
}

test "if a new level undoes a second flood, the first one's barriers count again but aren't listed" {
  play(() => {
    mill = village_with_una().0.mill
    read_gauge_at("una", 2.10, at("10:00"))
    report_at("tom", mill, :fitted, at("10:10"))
    read_gauge_at("una", 1.95, march(5, "10:00"))
    read_gauge_at("una", 2.40, march(9, "10:00"))
    expect_need_from(march(9, "10:30"))
    correct(:ann_sets_level(1.90), march(9, "10:40"))
    expect needing_help("ann", march(9, "10:41")).is_empty()
    expect needing_help("ann", march(9, "12:00")).is_empty()
    expect reports_on("una", "/call-outs") == [nobody_going]
  })
}
