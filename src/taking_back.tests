// Taking back a report that was tapped by mistake.
import tasks
import test_tabs { BrowserTab, css }
import server/scenarios { checkpoint, kill, start, wait }
import ./homes
import ./main { play }
import ./reports
import ./state { News }
import ./helpers/accounts { invited, signed_in, warden, with_new_key }
import ./helpers/mailboxes { help_sent, inbox, inbox_without_help }
import ./helpers/readings { read_gauge, read_gauge_at }
import ./helpers/screens { nobody_going, on_screen, reports_on, reports_shown }
import ./helpers/times { at, run_until, wait_until }
import ./helpers/upgrades { play_upgrade, queued_report_emails }
import ./helpers/villages {
  Village, ask_for_code, change_home, details, expect_need_from, locked, needing_help, not_trusted,
  remove_home, report_at, village_with_una,
}

with scenarios, test_tabs

// Mill Cottage trusts Tom and Una, who records 2.10 m at 10:00.
fn flood() -> Village {
  (it, _) = village_with_una()
  read_gauge_at("una", 2.10, at("10:00"))
  it
}

// Returns the report's id.
fn report(name: Str, home_id: Text, news: News, clock: Str) -> Text {
  report_at(name, home_id, news, at(clock))
  copy signed_in("ann").send(Server.reports.of_home(home_id))[0].id
}

const done = "Done."

// Returns `done`, or else the refusal.
fn take_back(name: Str, home_id: Text, id: Text, time: Moment) -> Text {
  run_until(time)
  caller = with_new_key(signed_in(name))
  caller.send(Server.reports.take_back(home_id, id)) catch e { return e.message }
  done
}

test "a report that's taken back leaves the screens, and the home's wait begins then" {
  is_restarted = each(false, true)
  play(() => {
    Village { tom, mill, .. } = flood()
    id = report("tom", mill, :fitted, "10:10")
    expect take_back("tom", mill, id, at("10:15")) == done
    expect reports_on("tom", "/call-outs") == [nobody_going]
      and reports_on("una", "/call-outs") == [nobody_going]
    expect reports_on("ann", "/homes").is_empty()
    wait_until(at("10:20"))
    if is_restarted {
      kill()
      start([])
    }

    expect_need_from(at("10:45"))
    expect ask_for_code(tom, mill) == "4821"
  })
}

test "an owner can still open a home's only report, which says that it was taken back" {
  play(() => {
    Village { ann, mill, .. } = flood()
    tab = ann.open_tab("/homes")
    expect not tab.is_visible("All reports")
    expect take_back("tom", mill, report("tom", mill, :fitted, "10:01"), at("10:02")) == done
    expect reports_shown(tab).is_empty()
    tab.click("All reports on Mill Cottage")
    expect reports_shown(tab) == ["Taken back: tom fitted the barriers"]
  })
}

const too_late = "A report can only be taken back within an hour. Make a new one instead."

test "only its warden can take back a report, and only once" {
  play(() => {
    _ = (warden("vic"), invited("cat", :coordinator))
    Village { mill, .. } = flood()
    id = report("tom", mill, :fitted, "10:10")
    expect ["una", "ann", "vic", "cat"].map(name => take_back(name, mill, id, at("10:11"))) == [
      "Only the warden who made a report can take it back.",
      "Only a flood warden can do that.",
      not_trusted,
      not_trusted,
    ]

    expect take_back("tom", mill, "no such report", at("10:12")) == "There's no such report."
    expect take_back("tom", mill, id, at("11:09")) == done
    wait(10s)
    since = checkpoint()
    expect take_back("tom", mill, id, at("11:09")) == "That report has already been taken back."
    run_until(at("11:30"))
    expect since.outgoing_calls("MAIL").is_empty()
    expect_need_from(at("11:39"))
  })
}

test "a report that's an hour old can't be taken back" {
  play(() => {
    Village { mill, .. } = flood()
    id = report("tom", mill, :fitted, "10:10")
    expect take_back("tom", mill, id, at("11:10") + 1s) == too_late
    expect reports_on("una", "/call-outs") == ["tom fitted the barriers"]
  })
}

test "a warden who was on their way still has their hour after another's report is taken back" {
  play(() => {
    Village { mill, .. } = flood()
    _ = report("una", mill, :on_my_way, "10:05")
    expect take_back("tom", mill, report("tom", mill, :fitted, "10:10"), at("10:20")) == done
    expect reports_on("tom", "/call-outs") == ["una set off"]
    expect_need_from(at("11:35"))
  })
}

test "barriers that another warden fitted still count after a report is taken back" {
  play(() => {
    Village { mill, .. } = flood()
    since = checkpoint()
    id = report("tom", mill, :fitted, "10:10")
    _ = report("una", mill, :fitted, "10:12")
    expect take_back("tom", mill, id, at("10:20")) == done
    expect reports_on("tom", "/call-outs") == ["una fitted the barriers"]
    wait_until(at("23:59"))
    expect ["ann", "tom", "una"].all(name => help_sent(name, since).is_empty())
  })
}

test "a warden can take back setting off, and set off again, and the owner hears of neither" {
  play(() => {
    Village { mill, .. } = flood()
    wait(10s)
    since = checkpoint()
    expect take_back("tom", mill, report("tom", mill, :on_my_way, "10:10"), at("10:20")) == done
    run_until(at("10:45"))
    expect since.outgoing_calls("MAIL").is_empty()
    expect_need_from(at("10:50"))
    _ = report("tom", mill, :on_my_way, "10:55")
    expect needing_help("ann", at("10:55")).is_empty()
  })
}

test "a warden who's been unticked can't take back their report" {
  play(() => {
    Village { ann, tom_id, mill, .. } = flood()
    id = report("tom", mill, :fitted, "10:10")
    wait_until(at("10:15"))
    change_home(ann, mill, home => home.warden_ids.retain(it => it != tom_id))
    expect take_back("tom", mill, id, at("10:30")) == not_trusted
  })
}

test "a report can't be taken back once its home has locked" {
  play(() => {
    Village { mill, .. } = flood()
    id = report("tom", mill, :fitted, "10:10")
    read_gauge_at("una", 1.80, at("10:20"))
    read_gauge_at("una", 1.70, at("10:25"))
    expect take_back("tom", mill, id, at("10:30")) == locked
  })
}

test "a problem that's taken back stays on the call-out, marked, and the wait carries on" {
  play(() => {
    Village { mill, .. } = flood()
    id = report("tom", mill, :problem("It leaks"), "10:10")
    expect take_back("tom", mill, id, at("10:20")) == done
    expect reports_on("una", "/call-outs")
      == [nobody_going, "Taken back: tom had a problem: It leaks"]
    expect reports_on("ann", "/homes").is_empty()
    expect_need_from(at("10:30"))
  })
}

const button = `Take back "Barriers fitted" at Mill Cottage`

fn offers(tab: BrowserTab) -> Int { tab.count(css("button", text: "Take back")) }

test "a warden confirms taking back a report by its address, and only that one is taken back" {
  play(() => {
    Village { ann, tom, tom_id, mill } = flood()
    barn = ann.send(Server.homes.add(details("The Barn", 2.00, [tom_id]), "7350"))
    _ = (report("tom", mill, :on_my_way, "10:01"), report("tom", barn, :fitted, "10:02"))
    _ = report("tom", mill, :fitted, "10:03")
    tab = tom.open_tab("/call-outs")
    tab.click(button)
    expect tab.is_visible("{button}?")
    tab.click("Cancel")
    expect reports_shown(tab)
      == ["tom fitted the barriers", "tom set off", "tom fitted the barriers"]
    tab.click(button)
    tab.click("Take it back")
    expect reports_shown(tab) == ["tom set off", "tom fitted the barriers"]
    expect not tab.is_visible(button)
  })
}

test "taking back is offered only to the warden who made the report, until that's an hour old" {
  play(() => {
    _ = (warden("vic"), invited("cat", :coordinator))
    Village { tom, mill, .. } = flood()
    _ = report("tom", mill, :fitted, "10:10")
    expect ["tom", "una", "vic", "cat"].map(
      name => on_screen(signed_in(name), "/call-outs", offers)
    ) == [1, 0, 0, 0]
    expect on_screen(signed_in("ann"), "/homes", offers) == 0
      and on_screen(signed_in("ann"), "/homes/{mill}/reports", offers) == 0
    wait_until(at("11:09"))
    tab = tom.open_tab("/call-outs")
    tab.click(button)
    wait_until(at("11:10") + 15s)
    expect not tab.is_visible("Take it back") and offers(tab) == 0
    expect reports_shown(tab) == ["tom fitted the barriers"]
  })
}

test "a warden whose signal returns after the hour is told why a report can't be taken back" {
  play(() => {
    Village { tom, mill, .. } = flood()
    _ = report("tom", mill, :fitted, "10:10")
    wait_until(at("11:09") + 57s)
    tab = tom.open_tab("/call-outs")
    tab.click(button)
    tab.set_network(:offline)
    tab.click("Take it back")
    wait_until(at("11:10") + 5s)
    tab.set_network(:ok)
    expect scenarios.becomes_true(15s, () => tab.is_visible(too_late))
  })
}

test "a slip can be taken back from behind six later reports, or once the home has opened again" {
  is_buried = each(false, true)
  play(() => {
    Village { ann, tom, mill, .. } = flood()
    id = report("tom", mill, :fitted, "10:10")
    if is_buried {
      for minute in 1..=6 { _ = report("una", mill, :on_my_way, "10:1{minute}") }
    } else {
      read_gauge(tom, [1.80, 1.70, 2.10])
    }

    tab = tom.open_tab("/call-outs")
    expect not tab.is_visible("tom fitted the barriers")
    tab.click("Your earlier reports")
    tab.click(button)
    tab.click("Take it back")
    expect ann.send(Server.reports.of_home(mill)).filter(it => it.is_taken_back).map(it => it.id)
      == [id]
    expect not tab.is_visible("Your earlier reports")
  })
}

test "on a small phone, taking back a report overflows nothing, and its buttons are easy to tap" {
  set_time_limit(2m)
  play(() => {
    Village { ann, tom, mill, .. } = village_with_una().0
    change_home(ann, mill, home => { home.address = "Llanfairpwllgwyngyll".repeat(4) })
    read_gauge(tom, [2.10])
    tom.send(Server.reports.add(mill, :problem("Leaking".repeat(20))))
    tab = tom.open_tab("/call-outs")
    tab.resize(320, 700)
    expect tab.bounding_box(css(".take-back")).height >= 44.0
    expect not tab.overflows_horizontally(css("html"))
      and not tab.overflows_horizontally(css(".home"))
    tab.click(css(".take-back"))
    expect not tab.overflows_horizontally(css("dialog"))
    expect tab.bounding_box("Take it back").height >= 44.0
  })
}

const barriers_up = "tom fitted the barriers at Mill Cottage."
const took_back = `tom took back "Barriers fitted" at Mill Cottage`

test "an owner who was emailed a report is emailed once that it was taken back" {
  (news, first, second) = each(
    (News.fitted, barriers_up, took_back),
    (
      News.problem("It leaks"),
      "tom had a problem at Mill Cottage.",
      `tom took back "Problem" at Mill Cottage`,
    ),
  )

  play(() => {
    Village { mill, .. } = flood()
    wait(10s)
    since = checkpoint()
    expect take_back("tom", mill, report("tom", mill, news, "10:10"), at("10:15")) == done
    expect inbox("ann", since) == [first, second] and since.outgoing_calls("MAIL").size == 2
    expect since.outgoing_calls("MAIL")[1].body.contains("made on Mon 1 Mar, 10:10,")
  })
}

test "after mail has been down, only the reports that stand are emailed, even if the home has gone" {
  (is_made_afresh, is_removed) = (each(false, true), each(false, true))
  play(() => {
    Village { ann, mill, .. } = flood()
    wait_until(at("10:05"))
    scenarios.set_peer("smtp", :down)
    since = checkpoint()
    expect take_back("tom", mill, report("tom", mill, :fitted, "10:10"), at("10:15")) == done
    if is_made_afresh { _ = report("tom", mill, :fitted, "10:20") }
    if is_removed { remove_home(ann, mill) }

    run_until(at("10:30"))
    scenarios.set_peer("smtp", :ok)
    wait(2h)
    expected: List<Text> = if is_made_afresh { [barriers_up, took_back] } else { [took_back] }
    expect inbox_without_help("ann", since).sorted() == expected
  })
}

test "a report's email that's being sent slowly isn't overtaken" {
  play(() => {
    Village { mill, .. } = flood()
    wait(10s)
    scenarios.set_peer("smtp", :slow(20s))
    since = checkpoint()
    id = report("tom", mill, :fitted, "10:10")
    wait(1s)
    scenarios.set_peer("smtp", :ok)
    expect take_back("tom", mill, id, Clock.now()) == done
    wait(5m)
    expect inbox("ann", since) == [barriers_up, took_back]
  })
}

test "two tries at once take a report back once, and leave another warden's alone" {
  play(() => {
    Village { tom, mill, .. } = flood()
    (id, una) = (report("tom", mill, :fitted, "10:10"), signed_in("una"))
    wait(10s)
    since = checkpoint()
    statuses = simulate(only: [], () => tasks.map_index(3, i => match i {
      0 => una.post_call(Server.reports.add(mill, :on_my_way)).status()
      else => tom.post_call(Server.reports.take_back(mill, id)).status()
    }))

    expect statuses[0] == 200 and statuses[1..].sorted() == [200, 400]
    expect inbox("ann", since) == [took_back]
    expect_need_from(at("11:40") + 10s)
  })
}

test "after a crash, a report either stands, or its owner is told and the home is chased" {
  set_time_limit(2m)
  play(() => {
    Village { ann, tom, mill, .. } = flood()
    id = report("tom", mill, :fitted, "10:10")
    wait(10s)
    since = checkpoint()
    simulate(only: [:crash, :power_loss], () => {
      _ = tom.post_call(Server.reports.take_back(mill, id))
      wait(1s)
    })

    wait(40m)
    is_taken_back = ann.send(Server.reports.of_home(mill))[0].is_taken_back
    expect inbox("ann", since).has(took_back) == is_taken_back
    expect ann.send(Server.homes.mine())[0].needs_help == is_taken_back
  })
}

fn mill_and_its_report() -> (Text, Text) {
  mill = copy signed_in("ann").send(Server.homes.mine())[0]
  (mill.home.id, mill.reports[0].id)
}

test "a report that an earlier release saved still stands, and can be taken back" {
  play_upgrade(queued_report_emails, at("10:20"), () => {
    (mill, id) = mill_and_its_report()
    expect reports_on("una", "/call-outs") == ["tom fitted the barriers"]
    expect scenarios.stored_rows("waits").is_empty()
    expect take_back("tom", mill, id, at("10:30")) == done
    expect_need_from(at("11:00"))
  })
}

test "an email that an earlier release queued is dropped if its report is taken back" {
  play_upgrade(queued_report_emails, at("10:20"), is_mail_down: true, () => {
    (mill, id) = mill_and_its_report()
    since = checkpoint()
    expect take_back("tom", mill, id, at("10:30")) == done
    scenarios.set_peer("smtp", :ok)
    wait(2h)
    expect inbox_without_help("ann", since).sorted()
      == ["tom fitted the barriers at The Barn.", took_back]
  })
}
