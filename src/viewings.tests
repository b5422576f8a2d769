import calls { Seen }
import sim
import tasks
import test_tabs { BrowserTab, css }
import server/scenarios { TestClient, kill, start, wait }
import ./call_outs
import ./homes
import ./main { play }
import ./river
import ./helpers/accounts { id_of, invited, joined, rename, signed_in, warden, with_new_key }
import ./helpers/mailboxes { mail_to }
import ./helpers/readings { read_gauge, strike_out, strike_out_latest }
import ./helpers/screens { readings_shown }
import ./helpers/times { at, march }
import ./helpers/upgrades {
  code_with_blank_braille, code_with_odd_space, play_upgrade, viewing_with_one_reading,
}
import ./helpers/villages {
  Village, add_mill_cottage, ask_for_code, change_home, details, first_home_id, remove_home,
  village, village_with_una,
}

with scenarios

fn who_looked(owner: TestClient) -> List<Text> {
  owner.send(Server.viewings.mine()).map(viewing => viewing.warden)
}

fn reminders(owner: TestClient) -> List<Bool> {
  owner.send(Server.homes.mine()).map(listed => listed.home.needs_new_code)
}

fn column(tab: BrowserTab, number: Int) -> List<Text> {
  tab.texts(css("tbody td:nth-child({number})"))
}

test "each look is recorded for that owner alone, and a refusal isn't a look" {
  play(() => {
    (Village { ann, tom, mill, .. }, bo) = (village(), joined("bo"))
    _ = ask_for_code(tom, mill)
    read_gauge(tom, [2.10])
    _ = ask_for_code(warden("una"), mill)
    expect who_looked(ann).is_empty() and reminders(ann) == [false]
    _ = (ask_for_code(tom, mill), ask_for_code(tom, mill))
    expect who_looked(ann) == ["tom", "tom"]
    expect [bo, tom, signed_in("admin")].all(other => who_looked(other).is_empty())
  })
}

test "the reminder lasts until a code is saved that no warden has seen" {
  play(() => {
    Village { ann, tom, mill, .. } = village()
    read_gauge(tom, [2.10])
    _ = ask_for_code(tom, mill)
    read_gauge(tom, [1.50, 1.40])
    change_home(ann, mill, home => home.warden_ids.clear())
    expect ann.send(Server.homes.set_code(mill, "48 21")) is :unchanged and reminders(ann) == [true]
    expect ann.send(Server.homes.set_code(mill, "7350")) is :saved and reminders(ann) == [false]
    expect ann.send(Server.homes.set_code(mill, "4821")) is :seen_before
      and reminders(ann) == [true]
  })
}

test "a seen code isn't passed off as a new one by an odd space, or by what can't be seen" {
  play(() => {
    Village { ann, tom, mill, .. } = village()
    read_gauge(tom, [2.10])
    _ = ask_for_code(tom, mill)
    for same in ["48\u{a0}21", "4821\t", "\u{feff}48\u{200b}21", "\u{ff14}821"] {
      expect ann.send(Server.homes.set_code(mill, same)) is :unchanged and reminders(ann) == [true]
    }

    _ = ann.send(Server.homes.set_code(mill, "7350"))
    expect ann.send(Server.homes.set_code(mill, "48\u{a0}21")) is :seen_before
      and reminders(ann) == [true]
  })
}

test "a dash or another order of digits makes a different code" {
  play(() => {
    Village { ann, tom, mill, .. } = village()
    read_gauge(tom, [2.10])
    _ = ask_for_code(tom, mill)
    for other in ["48-21", "1248"] {
      expect ann.send(Server.homes.set_code(mill, other)) is :saved and reminders(ann) == [false]
    }
  })
}

test "a code that was saved or seen with an odd space in it is the same as one without" {
  play_upgrade(code_with_odd_space, at("09:00"), () => {
    ann = with_new_key(signed_in("ann"))
    mill = first_home_id(ann)
    expect reminders(ann) == [true]
    expect ann.send(Server.homes.set_code(mill, "7350")) is :unchanged
    expect ask_for_code(with_new_key(signed_in("tom")), mill) == "7350"
  })
}

test "a code that was saved or seen with a blank Braille character is the same as one without" {
  play_upgrade(code_with_blank_braille, at("10:10"), () => {
    ann = with_new_key(signed_in("ann"))
    mill = first_home_id(ann)
    expect ann.send(Server.homes.set_code(mill, "48\u{2800}21")) is :unchanged
    expect reminders(ann) == [true, false]
    expect ask_for_code(with_new_key(signed_in("tom")), mill) == "4821"
  })
}

test "a seen code needs changing on each of its owner's boxes, but not on a neighbour's" {
  play(() => {
    (Village { ann, tom, mill, .. }, bo) = (village(), joined("bo"))
    _ = ann.send(Server.homes.add(details("The Barn", 3.00, []), "4821"))
    _ = ann.send(Server.homes.add(details("The Forge", 3.00, []), "7350"))
    _ = add_mill_cottage(bo, [])
    read_gauge(tom, [2.10])
    _ = ask_for_code(tom, mill)
    expect reminders(ann) == [true, true, false] and reminders(bo) == [false]
  })
}

test "removing a home hides no viewing, and adding it again brings the reminder back" {
  play(() => {
    Village { ann, tom, mill, .. } = village()
    before_the_look = Seen.of(ann.send(Server.homes.one(mill)))
    read_gauge(tom, [2.10])
    _ = ask_for_code(tom, mill)
    expect ann.send(Server.homes.remove(before_the_look)) fails e and e.code == "changed_elsewhere"
    remove_home(ann, mill)
    expect who_looked(ann) == ["tom"]
    _ = add_mill_cottage(ann, [])
    expect reminders(ann) == [true]
  })
}

test "if wardens look while the owner changes the code, she's reminded just if one saw the new one" {
  play(() => {
    (Village { ann, tom, mill, .. }, una) = village_with_una()
    read_gauge(tom, [2.10])
    answers = simulate(only: [], () => tasks.map_index(3, i => match i {
      0 => ask_for_code(tom, mill)
      1 => Text(ann.send(Server.homes.set_code(mill, "7350")).name)
      else => ask_for_code(una, mill)
    }))

    expect who_looked(ann).sorted() == ["tom", "una"]
    expect reminders(ann) == [answers.has("7350")]
  })
}

// One simulation has too many faults for a run to try them all, so three tests share them out.
fn reveal_despite(faults: [sim.FaultKind] = sim.FaultKind.all, except: [sim.FaultKind] = []) {
  play(() => {
    Village { ann, tom, mill, .. } = village()
    read_gauge(tom, [2.10])
    since = scenarios.checkpoint()
    reply = simulate(
      only: faults,
      except: except,
      () => tom.post_call(Server.call_outs.reveal_code(mill)),
    )
    check_reveal(ann, reply, since)
  })
}

fn check_reveal(ann: scenarios.TestClient, reply: scenarios.Reply, since: scenarios.Checkpoint) {
  at_once = who_looked(ann)
  expect at_once == ["tom"] or (at_once.is_empty() and not reply.body.contains(`"4821"`))
  if not at_once.is_empty() { expect reminders(ann) == [true] }

  // A request that died may still have its change on the way to the disk.
  wait(15m)
  in_the_end = who_looked(ann)
  is_recorded = in_the_end == ["tom"]
  expect is_recorded or (in_the_end.is_empty() and at_once.is_empty())

  // The reminder and the email go with the record, whether or not the code arrived.
  expect reminders(ann) == [is_recorded]
  mail = mail_to("ann", since)
  expect mail.any(call => call.body.contains("tom saw the code")) == is_recorded
}

test "a code never gets out unrecorded, even if the server crashes or loses power" {
  reveal_despite(faults: [:crash, :power_loss])
}

test "a code never gets out unrecorded, even if the disk fails or is slow" {
  reveal_despite(faults: [:error, :slow])
}

test "a code never gets out unrecorded, with any fault but a crash, a power cut or the disk's" {
  reveal_despite(except: [:crash, :power_loss, :error, :slow])
}

test "a viewing that's saved after its request has died still brings its reminder and email" {
  play(() => {
    Village { ann, tom, mill, .. } = village()
    read_gauge(tom, [2.10])
    since = scenarios.checkpoint()
    reply = simulate(
      replay: "task_panic(Disk.sync_yielding, 1), cancel(Disk.sync_yielding, 2), order(3458788348)",
      () => tom.post_call(Server.call_outs.reveal_code(mill)),
    )
    check_reveal(ann, reply, since)
    expect reply.status() == 500 and who_looked(ann) == ["tom"]
  })
}

test "an owner sees who looked and why it was open, and clears the reminder" with test_tabs {
  play(() => {
    (Village { ann, tom, mill, .. }, una) = village_with_una()
    tab = ann.open_tab("/homes")
    expect tab.is_visible("Nobody has seen your code.")
    read_gauge(una, [2.10, 1.95])
    _ = ask_for_code(tom, mill)
    read_gauge(una, [2.05, 4.10])
    _ = ask_for_code(una, mill)
    strike_out_latest(una)
    wait(15s)

    expect column(tab, 1) == ["una", "tom"]
    expect column(tab, 2) == ["1 Mar 2027, 09:04", "1 Mar 2027, 09:02"]
    expect column(tab, 4) == [
      "Opened by 2.10 m (Mon 1 Mar, 09:01, their own) Latest high reading 4.10 m (Mon 1 Mar, 09:04, their own) Later struck out",
      "Opened by 2.10 m (Mon 1 Mar, 09:01)",
    ]
    expect column(tab, 5) == ["Still in use", "Still in use"]
    expect column(tab, 3) == ["Mill Cottage", "Mill Cottage"]
    expect tab.is_visible("A warden has seen your code.")
    read_gauge(una, [1.90, 1.80])
    wait(15s)
    expect tab.is_visible("Time to change your code.")

    tab.click("Change code for Mill Cottage")
    tab.type(css("[name=code]"), "7350")
    tab.click("Save code")
    expect column(tab, 5) == ["No longer saved", "No longer saved"]
    expect not tab.is_visible("Time to change your code.")
  })
}

// ## The name that a viewing shows

test "renaming a warden doesn't change who looked, even if two swap names" {
  play(() => {
    (Village { ann, tom, mill, .. }, una) = village_with_una()
    read_gauge(tom, [2.10])
    _ = (ask_for_code(tom, mill), ask_for_code(una, mill))
    rename("una", "una", "nobody")
    rename("tom", "tom", "una")
    rename("una", "nobody", "tom")
    expect who_looked(ann) == ["tom", "una"]
    rename("tom", "una", "Thomas")
    _ = ask_for_code(tom, mill)
    kill()
    start([])
    expect who_looked(ann) == ["tom", "una", "Thomas"]
  })
}

test "a coordinator can't hide a look by borrowing another warden's name for it" with test_tabs {
  play(() => {
    (Village { ann, tom, mill, .. }, admin) = (village(), signed_in("admin"))
    change_home(ann, mill, home => home.warden_ids.push(id_of(admin, "admin")))
    read_gauge(tom, [2.10])
    _ = ask_for_code(tom, mill)
    wait(1m)
    rename("tom", "tom", "nobody")
    rename("admin", "Coordinator", "tom")
    _ = ask_for_code(admin, mill)
    rename("admin", "tom", "Coordinator")
    rename("tom", "nobody", "tom")
    expect column(ann.open_tab("/homes"), 1) == ["tom (now called Coordinator)", "tom"]
  })
}

test "a viewing that was saved without a name keeps the one that it showed" {
  play_upgrade(viewing_with_one_reading, at("09:00"), () => {
    rename("una", "una", "nobody")
    rename("tom", "tom", "una")
    rename("tom", "una", "Thomas")
    kill()
    start([])
    expect who_looked(signed_in("ann")) == ["tom"]
  })
}

// ## The readings that a viewing shows

// Types in each level, with the time that morning when it was taken.
fn record(reader: TestClient, taken: [(Level, Str)]) {
  for (level, clock) in taken { reader.send(Server.river.record(level, march(1, clock))) }
}

test "a warden's own later reading isn't named as the one that opened the home" with test_tabs {
  play(() => {
    (Village { ann, tom, mill, .. }, una) = village_with_una()
    record(una, [(1.80, "06:00"), (2.10, "07:00")])
    record(tom, [(2.22, "08:00")])
    _ = ask_for_code(tom, mill)
    expect readings_shown(ann) == [
      "Opened by 2.10 m (Mon 1 Mar, 07:00)",
      "Latest high reading 2.22 m (Mon 1 Mar, 08:00, their own)",
    ]
  })
}

test "a reading that opened the home and is also the latest high one is shown once" with test_tabs {
  play(() => {
    Village { ann, tom, mill, .. } = village()
    record(tom, [(1.90, "06:00"), (2.00, "07:00")])
    _ = ask_for_code(tom, mill)
    expect readings_shown(ann) == ["Opened by 2.00 m (Mon 1 Mar, 07:00, their own)"]
  })
}

test "a single low reading doesn't begin the threat afresh" with test_tabs {
  play(() => {
    (Village { ann, tom, mill, .. }, una) = village_with_una()
    record(una, [(2.10, "05:00"), (1.95, "06:00"), (2.05, "07:00"), (1.90, "08:00")])
    _ = ask_for_code(tom, mill)
    expect readings_shown(ann)
      == ["Opened by 2.10 m (Mon 1 Mar, 05:00)", "Latest high reading 2.05 m (Mon 1 Mar, 07:00)"]
  })
}

test "a threat that had ended isn't the one that opened the home" with test_tabs {
  play(() => {
    (Village { ann, tom, mill, .. }, una) = village_with_una()
    record(una, [(2.30, "03:00"), (1.90, "04:00"), (1.80, "05:00")])
    record(una, [(2.05, "06:00"), (2.15, "07:00")])
    _ = ask_for_code(tom, mill)
    expect readings_shown(ann)
      == ["Opened by 2.05 m (Mon 1 Mar, 06:00)", "Latest high reading 2.15 m (Mon 1 Mar, 07:00)"]
  })
}

test "a reading that's typed in late counts only for the viewings after it" with test_tabs {
  play(() => {
    (Village { ann, tom, mill, .. }, una) = village_with_una()
    record(una, [(2.20, "07:00"), (2.05, "06:00")])
    _ = ask_for_code(tom, mill)
    record(una, [(2.01, "05:00")])
    _ = ask_for_code(tom, mill)
    expect readings_shown(ann) == [
      "Opened by 2.01 m (Mon 1 Mar, 05:00)",
      "Latest high reading 2.20 m (Mon 1 Mar, 07:00)",
      "Opened by 2.05 m (Mon 1 Mar, 06:00)",
      "Latest high reading 2.20 m (Mon 1 Mar, 07:00)",
    ]
  })
}

test "a false reading that held the home open is still shown once it's struck out" with test_tabs {
  play(() => {
    (Village { ann, tom, mill, .. }, una) = village_with_una()
    record(una, [(2.10, "06:00"), (1.95, "07:00")])
    record(tom, [(4.10, "08:00")])
    _ = ask_for_code(tom, mill)
    strike_out_latest(tom)
    expect readings_shown(ann) == [
      "Opened by 2.10 m (Mon 1 Mar, 06:00)",
      "Latest high reading 4.10 m (Mon 1 Mar, 08:00, their own) Later struck out",
    ]
  })
}

test "the opening reading stays, though it's struck out and the level is raised" with test_tabs {
  play(() => {
    (Village { ann, tom, mill, .. }, una) = village_with_una()
    record(tom, [(4.10, "06:00")])
    record(una, [(2.05, "07:00")])
    _ = ask_for_code(tom, mill)
    his = copy tom.send(Server.river.readings(:week))[0]
    tom.send(Server.river.strike_out(his.taken_at, his.id))
    change_home(ann, mill, home => { home.level = 2.50 })
    expect readings_shown(ann) == [
      "Opened by 4.10 m (Mon 1 Mar, 06:00, their own) Later struck out",
      "Latest high reading 2.05 m (Mon 1 Mar, 07:00)",
    ]
  })
}

test "a warden who strikes out a low reading to get in is named, for good" with test_tabs {
  play(() => {
    (Village { tom, mill, .. }, una) = village_with_una()
    record(una, [(2.10, "06:00"), (1.90, "07:00")])
    record(tom, [(1.50, "08:00")])
    wait(72h)
    strike_out(tom, 1.50)
    expect ask_for_code(tom, mill) == "4821"
    record(tom, [(1.50, "08:00")])
    shown: List<Text> = [
      "Opened by 2.10 m (Mon 1 Mar, 06:00)",
      "Struck out beforehand 1.50 m (Mon 1 Mar, 08:00), struck out by tom",
    ]
    expect readings_shown(signed_in("ann")) == shown

    rename("tom", "tom", "Thomas")
    strike_out(signed_in("admin"), 1.90)
    kill()
    start([])
    expect readings_shown(signed_in("ann")) == [shown[0], "{shown[1]} (now called Thomas)"]
  })
}

test "a coordinator can't hide a striking out by borrowing a warden's name" with test_tabs {
  play(() => {
    (Village { ann, tom, mill, .. }, una) = village_with_una()
    record(una, [(2.10, "06:00"), (1.50, "07:00")])
    strike_out(signed_in("admin"), 1.50)
    rename("una", "una", "nobody")
    rename("admin", "Coordinator", "una")
    _ = ask_for_code(tom, mill)
    rename("admin", "una", "Coordinator")
    rename("una", "nobody", "una")
    expect readings_shown(ann)[1]
      == "Struck out beforehand 1.50 m (Mon 1 Mar, 07:00), struck out by una (now called Coordinator)"
  })
}

test "a viewing lists only the low readings struck out since its latest high one, as taken"
    with test_tabs {
  play(() => {
    ((Village { ann, tom, mill, .. }, una), (cat, _)) =
      (village_with_una(), invited("cat", :coordinator))
    record(una, [(2.10, "06:00"), (0.21, "07:00")])
    strike_out(una, 0.21)
    record(una, [(2.15, "07:00"), (4.10, "08:00")])
    strike_out(una, 4.10)
    _ = ask_for_code(tom, mill)
    highs: List<Text> = [
      "Opened by 2.10 m (Mon 1 Mar, 06:00)",
      "Latest high reading 2.15 m (Mon 1 Mar, 07:00)",
    ]
    expect readings_shown(ann) == highs

    wait(1h)
    record(una, [(1.80, "09:00"), (1.70, "10:00")])
    strike_out(cat, 1.70)
    strike_out(cat, 1.80)
    _ = ask_for_code(tom, mill)
    struck: Text = "Struck out beforehand 1.80 m (Mon 1 Mar, 09:00), struck out by cat 1.70 m (Mon 1 Mar, 10:00), struck out by cat"
    expect readings_shown(ann) == highs + [struck] + highs
  })
}

test "a viewing that was saved with one reading gives it as the latest high one" with test_tabs {
  play_upgrade(viewing_with_one_reading, at("09:00"), () => {
    ann = signed_in("ann")
    tab = ann.open_tab("/homes")
    expect (column(tab, 1), column(tab, 2)) == (["tom"], ["1 Mar 2027, 09:00"])
    expect readings_shown(ann) == ["Latest high reading 2.22 m (Mon 1 Mar, 08:00, their own)"]
    expect not tab.screen().contains("Opened by")
    expect tab.is_visible("A warden has seen your code.") and reminders(ann) == [true]

    // A new viewing is saved beside it, and both last through a restart.
    wait(1m)
    tom = signed_in("tom")
    mill = copy tom.send(Server.call_outs.list())[0].id
    expect ask_for_code(with_new_key(tom), mill) == "4821"
    kill()
    start([])
    expect readings_shown(ann) == [
      "Opened by 2.10 m (Mon 1 Mar, 07:00)",
      "Latest high reading 2.22 m (Mon 1 Mar, 08:00, their own)",
      "Latest high reading 2.22 m (Mon 1 Mar, 08:00, their own)",
    ]
  })
}

test "on a small phone, a viewing's readings have the card's whole width" with test_tabs {
  set_time_limit(2m)
  play(() => {
    Village { ann, tom, mill, .. } = village()
    read_gauge(tom, [2.10, 14.10, 1.50])
    strike_out_latest(tom)
    rename("tom", "tom", "Featherstonehaugh".repeat(5))
    _ = ask_for_code(tom, mill)
    strike_out(tom, 14.10)
    tab = ann.open_tab("/homes")
    tab.resize(320, 700)
    expect tab.is_visible("Later struck out") and tab.is_visible("Struck out beforehand")
    expect tab.bounding_box(css("tbody dl")).width >= 280.0
    expect not tab.overflows_horizontally(css("html"))
  })
}
