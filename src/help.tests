// When a home needs help.
import test_tabs
import server/scenarios { kill, start, wait }
import ./call_outs
import ./homes
import ./main { play }
import ./ring_round
import ./river
import ./wardens
import ./helpers/accounts { joined, rename, signed_in }
import ./helpers/readings { read_gauge, read_gauge_at }
import ./helpers/screens { anns_promise, press_at, readings_shown, shows }
import ./helpers/times { at, march, wait_until }
import ./helpers/upgrades { homes_with_untimed_waits, play_upgrade }
import ./helpers/villages {
  Village, ask_for_code, expect_need_from, needing_help, report_at, village, village_with_una,
}

with scenarios

test "a home needs help 30 minutes after its reading was typed in, on both screens" with test_tabs {
  play(() => {
    (Village { ann, tom, .. }, una) = village_with_una()
    wait_until(at("10:00"))
    una.send(Server.river.record(2.10, at("08:00")))
    wait_until(at("10:29"))
    tabs = [ann.open_tab("/homes"), tom.open_tab("/call-outs")]
    expect tabs.all(tab => not tab.is_visible("Needs help"))
    wait_until(at("10:30") + 5s)
    expect tabs.all(tab => tab.is_visible("Needs help"))

    read_gauge(una, [1.90])
    wait(5s)
    expect tabs.all(tab => tab.is_visible("Needs help"))
    read_gauge(una, [1.80])
    wait(5s)
    expect tabs.all(tab => not tab.is_visible("Needs help"))
  })
}

test "a wait begins an hour after a warden set off, even if the server is stopped then" {
  play(() => {
    Village { mill, .. } = village()
    read_gauge_at("tom", 2.10, at("10:00"))
    report_at("tom", mill, :on_my_way, at("10:20"))
    kill()
    wait_until(at("11:45"))
    start([])
    expect_need_from(at("11:50"))
  })
}

test "barriers that were fitted count however old they are, until a second flood" {
  play(() => {
    (Village { mill, .. }, _) = village_with_una()
    read_gauge_at("una", 2.10, at("10:00"))
    report_at("tom", mill, :fitted, at("10:15"))
    read_gauge_at("una", 1.90, at("20:00"))
    expect needing_help("ann", march(9, "12:00")).is_empty()
    expect signed_in("tom").send(Server.call_outs.list())[0].entry?.reports.size == 0
    read_gauge_at("una", 2.40, march(20, "10:00"))
    expect_need_from(march(20, "10:30"))
  })
}

test "a second flood restarts a wait, and a reading just seven days on doesn't" {
  play(() => {
    _ = village()
    read_gauge_at("tom", 2.10, at("10:00"))
    read_gauge_at("tom", 2.10, march(8, "10:00"))
    expect needing_help("ann", march(8, "10:00")) == ["Mill Cottage"]
    read_gauge_at("tom", 2.10, march(15, "10:01"))
    expect_need_from(march(15, "10:31"))
  })
}

test "an owner can see to an open home themselves, for that flood, and take it back"
    with test_tabs {
  play(() => {
    (Village { ann, tom, mill, .. }, _) = village_with_una()
    expect not shows("ann", "/homes", "I'll see to it myself")
    expect ann.send(Server.homes.see_to(mill, true)) fails e
      and e.message == "The river doesn't threaten that home now."

    read_gauge_at("una", 2.10, at("10:00"))
    for other in [copy tom, signed_in("admin"), joined("bo")] {
      expect other.send(Server.homes.see_to(mill, true)) fails e and e.kind is :not_found
    }

    press_at("ann", "I'll see to it myself", at("10:10"))
    expect shows("tom", "/call-outs", anns_promise) and ask_for_code(tom, mill) == "4821"
    expect needing_help("ann", at("11:59")).is_empty()
    press_at("ann", "Take that back", at("12:00"))
    expect not shows("tom", "/call-outs", anns_promise)
    expect_need_from(at("12:30"))

    press_at("ann", "I'll see to it myself", at("13:00"))
    expect shows("tom", "/call-outs", anns_promise) and not shows("tom", "/call-outs", "Needs help")
    read_gauge_at("una", 1.80, at("14:00"))
    read_gauge_at("una", 1.70, at("15:00"))
    read_gauge_at("una", 2.20, at("16:00"))
    expect not shows("tom", "/call-outs", anns_promise)
    expect shows("ann", "/homes", "I'll see to it myself")
    expect_need_from(at("16:30"))
  })
}

test "an untimed wait begins at the upgrade, and not again at a later restart" with test_tabs {
  play_upgrade(homes_with_untimed_waits, at("10:00"), () => {
    expect needing_help("bo", at("10:00")) == ["The Forge"]
    expect signed_in("cat").send(Server.ring_round.list()).is_empty()
    expect not signed_in("ann").send(Server.homes.mine())[0].home.details.tells_coordinators
    expect signed_in("ann").send(Server.wardens.others()).all(it => not it.is_off_duty)
    wait_until(at("10:10"))
    kill()
    start([])
    expect_need_from(at("10:30"))
    expect needing_help("bo", at("10:49")) == ["The Forge"]
    expect needing_help("bo", at("10:50")) == ["The Forge", "Weir House"]

    rename("tom", "tom", "Thomas")
    expect readings_shown(signed_in("ann")).last()
      == "Struck out beforehand 1.50 m (Mon 1 Mar, 07:00), struck out by tom (now called Thomas)"
  })
}
