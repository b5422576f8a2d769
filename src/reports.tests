import test_tabs { css }
import server/backend
import server/saved_state
import server/scenarios { anonymous, wait }
import ./call_outs
import ./homes
import ./key_box { KeyBox }
import ./main { play }
import ./river
import ./state { Home, Reading }
import ./helpers/accounts { invited, joined, signed_in, warden }
import ./helpers/readings { read_gauge, read_gauge_at }
import ./helpers/screens { reports_shown }
import ./helpers/times { march, wait_until }
import ./helpers/villages { Village, change_home, details, remove_home, village, village_with_una }

with scenarios, test_tabs

test "an owner and their other warden follow what's being done" {
  play(() => {
    (Village { ann, tom, mill, .. }, (una, una_id)) = (village(), invited("una", :warden))
    change_home(ann, mill, home => home.warden_ids.push(una_id))
    read_gauge(tom, [2.10])
    (anns, toms, unas) =
      (ann.open_tab("/homes"), tom.open_tab("/call-outs"), una.open_tab("/call-outs"))
    expect unas.is_visible("Nobody has reported going yet.")
    toms.click("On my way")
    expect reports_shown(unas) == ["tom set off"]

    toms.click("Problem")
    toms.type("What happened?", "The back barrier is missing.")
    toms.click("Send report")
    unas.click("Barriers fitted")
    expect reports_shown(anns) == [
      "una fitted the barriers",
      "tom had a problem: The back barrier is missing.",
      "tom set off",
    ]
  })
}

test "barriers that were fitted in the last flood aren't taken to be up in this one" {
  play(() => {
    Village { ann, tom, mill, .. } = village()
    read_gauge(tom, [2.10])
    tom.send(Server.reports.add(mill, :fitted))
    tab = tom.open_tab("/call-outs")
    read_gauge(tom, [1.90, 2.20, 1.90, 2.00, 1.90])
    expect reports_shown(tab) == ["tom fitted the barriers"]
    read_gauge(tom, [1.80, 2.30])
    expect reports_shown(tab).is_empty() and tab.is_visible("Nobody has reported going yet.")
    expect reports_shown(ann.open_tab("/homes")) == ["tom fitted the barriers"]
  })
}

test "a report leaves the call-out when it's seven days old, but its owner still sees it" {
  play(() => {
    (Village { tom, mill, .. }, una) = village_with_una()
    una.send(Server.river.record(2.10, march(1, "08:00")))
    wait_until(march(1, "10:00"))
    tom.send(Server.reports.add(mill, :fitted))
    read_gauge_at("una", 1.90, march(1, "20:00"))

    wait_until(march(8, "09:59"))
    tab = signed_in("una").open_tab("/call-outs")
    expect reports_shown(tab) == ["tom fitted the barriers"]
    wait_until(march(8, "10:00"))
    expect reports_shown(tab).is_empty()
    tab.close()

    read_gauge_at("una", 2.40, march(20, "10:00"))
    expect signed_in("tom").open_tab("/call-outs").is_visible("Nobody has reported going yet.")
    expect reports_shown(signed_in("ann").open_tab("/homes")) == ["tom fitted the barriers"]
  })
}

test "a call-out has no report that's a week old, whatever it says and however the home is open" {
  news = each(News.on_my_way, :fitted, :problem("No barrier."))
  (age, is_shown) = each((167h + 59m, true), (168h, false), (2400h, false))
  is_level_lowered = each(false, true)
  play(() => {
    Village { ann, tom, mill, .. } = village()
    read_gauge(tom, [2.10])
    tom.send(Server.reports.add(mill, news))
    made_at = Clock.now()

    // The home locks, and is then opened at a level that the river has stayed above. Only a
    // problem comes back then.
    if is_level_lowered {
      read_gauge(tom, [1.50, 1.40])
      change_home(ann, mill, home => { home.level = 1.00 })
    }

    wait_until(made_at + age)
    entry = signed_in("tom").send(Server.call_outs.list())[0].entry else panic("the home is open")
    expect entry.reports.any(report => report.news == news)
      == (is_shown and (news is :problem(_) or not is_level_lowered))
  })
}

const stuck_door = "tom had a problem: The door won't lock"

// Tom reports a problem, and Una then presses "On my way" seven times.
fn bury_problem() -> Village {
  (it, una) = village_with_una()
  read_gauge(una, [2.10])
  it.tom.send(Server.reports.add(it.mill, :problem("The door won't lock")))
  for _ in 0..7 {
    wait(1m)
    una.send(Server.reports.add(it.mill, :on_my_way))
  }

  it
}

test "a problem is still shown after the latest six reports, and to its owner for 30 days" {
  play(() => {
    _ = bury_problem()
    latest_six = List.filled(6, Text("una set off"))
    for (name, screen) in [("ann", "/homes"), ("tom", "/call-outs"), ("una", "/call-outs")] {
      tab = signed_in(name).open_tab(screen)
      expect reports_shown(tab) == latest_six + [stuck_door]
      expect tab.texts(css(".reports small"))
        == [8, 7, 6, 5, 4, 3, 1].map(minute => Text("1 Mar 2027, 09:0{minute}"))
      tab.close()
    }

    wait_until(march(31, "09:00"))
    tab = signed_in("ann").open_tab("/homes")
    expect reports_shown(tab) == latest_six + [stuck_door]
    wait(1m)
    expect reports_shown(tab) == latest_six
  })
}

test "an owner can open all of a home's reports, however old, and nobody else can" {
  play(() => {
    Village { ann, tom, tom_id, mill } = bury_problem()
    barn = ann.send(Server.homes.add(details("The Barn", 2.00, [tom_id]), "7350"))
    empty = ann.open_tab("/homes/{barn}/reports")
    expect empty.is_visible("No warden has reported on this home.")
    empty.close()
    tom.send(Server.reports.add(barn, :fitted))
    for other in [tom, joined("bo"), warden("vic"), signed_in("admin")] {
      expect other.send(Server.reports.of_home(mill)) fails e and e.kind is :not_found
    }

    expect anonymous().send(Server.reports.of_home(mill)) fails e and e.kind is :signed_out
    wait(721h)
    tab = signed_in("ann").open_tab("/homes")
    expect not reports_shown(tab).has(stuck_door)
    tab.click("All reports on Mill Cottage")
    expect reports_shown(tab) == List.filled(7, Text("una set off")) + [stuck_door]
  })
}

test "only a chosen warden can report, and only while the home is threatened" {
  play(() => {
    Village { ann, tom, mill, .. } = village()
    fitted = Server.reports.add(mill, :fitted)
    expect tom.send(fitted) fails e and e.message.starts_with("The river doesn't threaten")
    read_gauge(tom, [2.10])
    expect ann.send(fitted) fails e and e.kind is :forbidden
    for other in [warden("una"), signed_in("admin")] {
      expect other.send(fitted) fails e and e.kind is :not_found
    }

    tom.send(fitted)
    remove_home(ann, mill)
    expect tom.send(fitted) fails e and e.kind is :not_found
    expect scenarios.stored_rows("reports").is_empty()
  })
}

// ## A plain model of which reports are shown
// This needs no server. Each step goes back by whole days, so reports often tie with a limit, and a
// neighbour has a problem beside each of them. One of each pair is taken back.
type Days = Int where 0 <= it <= 7

fn flooded_village(began: Moment) -> State {
  var db = State {}
  db.readings.insert(began, Reading {
    id: "1",
    level: 2.10,
    recorded_by: "tom",
    recorded_at: began,
  })

  db.homes.insert("mill", Home { owner_id: "ann", details: details("Mill Cottage", 2.00, ["tom"]) })
  db.key_boxes.insert("mill", KeyBox { code: key_box.sealed("ann", "4821"), saved_at: began })
  db
}

test "the latest six reports and each recent problem are shown once, with the latest first" (
  steps: List<(News, Days, Bool)>,
  threat_age: Days,
) {
  tom = saved_state.fake_tx("tom", march(1, "09:00"), roles.Role.warden.rank())
  now = tom.now
  began = now - 24h * threat_age * 2
  var db = flooded_village(began), made_at: Moment = now
  var for_owner = List<Text>(), for_warden = List<Text>(), standing = 0
  for i, (news, days_earlier, is_taken_back) in steps {
    made_at -= 24h * (if days_earlier > 3 { days_earlier } else { 0 })
    (id, age) = ((steps.size - i).zero_pad(4), now - made_at)
    db.reports.insert(("mill", id), Report { warden_id: "tom", made_at, news })
    db.reports.insert(("mills", id), Report { warden_id: "tom", made_at, news: :problem("Theirs") })
    db.taken_back.insert((if is_taken_back { "mill" } else { "mills" }, id), Retraction {
      owner_id: "ann",
      made_at,
    })

    if not is_taken_back { standing += 1 }
    (is_problem, is_latest) = (news is :problem(_), not is_taken_back and standing <= 6)
    if is_latest or (is_problem and age < 24h * 30 and not is_taken_back) { for_owner.push(id) }
    if (is_latest or is_problem) and age < 24h * 7 and made_at >= began { for_warden.push(id) }
  }

  expect homes.mine(backend.fake_user("ann"), db, now)[0].reports.map(it => it.id) == for_owner
  call_out = copy call_outs.call_outs_for(access.writer(tom), db, now)[0]
  expect call_out.entry?.reports.map(it => it.id) == for_warden
}
