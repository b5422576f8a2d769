import server/scenarios { checkpoint, kill, start, wait }
import ../share/levels { Level }
import ./homes
import ./main { play }
import ./people
import ./reports
import ./roles { Role }
import ./helpers/accounts { id_of, invited, signed_in, warden }
import ./helpers/mailboxes { inbox, inbox_without_help, mail_to, one_home, sent_at, subjects }
import ./helpers/readings { read_gauge, read_gauge_at }
import ./helpers/times { at, march, run_until }
import ./helpers/villages {
  Absence, Village, ask_for_code, change_home, details, locked, report_at, set_absent, village,
  village_with_una,
}

with scenarios

test "each chosen warden gets one email when a reading opens homes, and nobody else does" {
  play(() => {
    (Village { ann, tom, tom_id, .. }, _) = (village(), warden("una"))
    (_, val_id) = invited("val", :warden)
    _ = ann.send(Server.homes.add(details("The Barn", 1.90, [tom_id, val_id]), "7350"))
    signed_in("admin").send(Server.people.set_role(val_id, :householder))
    since = checkpoint()
    read_gauge(tom, [1.50, 2.10, 2.20, 1.80, 2.30])
    expect inbox("tom", since) == ["The river has begun to threaten 2 homes that trust you."]
    expect mail_to("tom", since)[0].body.contains("https://app.example/call-outs")
    expect mail_to("ann", since)[0].body.contains("https://app.example/homes")
    expect inbox("una", since).is_empty() and inbox("val", since).is_empty()
  })
}

test "an absent owner is told each step of a flood, and no email has the code" {
  play(() => {
    Village { tom, mill, .. } = village()
    since = checkpoint()
    read_gauge(tom, [2.10])
    wait(1m)
    tom.send(Server.reports.add(mill, :on_my_way))
    _ = ask_for_code(tom, mill)
    wait(1m)
    tom.send(Server.reports.add(mill, :fitted))
    read_gauge(tom, [1.90, 1.80, 1.70])
    expect inbox("ann", since) == [
      "The river has reached 2.00 m, so the wardens you chose for Mill Cottage can now see its code.",
      "tom saw the code for Mill Cottage on Mon 1 Mar, 09:02",
      "tom fitted the barriers at Mill Cottage.",
      "The river no longer threatens Mill Cottage, but a warden has seen its code",
    ]

    expect since.outgoing_calls("MAIL").all(call => not call.body.contains("4821"))
  })
}

test "a whole flood's emails have the right subjects, in order" {
  is_revealed = each(true, false)
  play(() => {
    (Village { ann, tom, mill, .. }, _) = village_with_una()
    since = checkpoint()
    read_gauge_at("una", 2.10, at("10:00"))
    run_until(at("10:35"))
    if is_revealed { expect ask_for_code(tom, mill) == "4821" }
    report_at("tom", mill, :problem("It leaks"), at("10:40"))
    run_until(at("10:45"))
    tom.send(Server.reports.take_back(mill, ann.send(Server.reports.of_home(mill))[0].id))
    report_at("tom", mill, :fitted, at("10:50"))
    read_gauge_at("una", 1.80, march(3, "10:00"))
    read_gauge_at("una", 1.70, march(3, "10:10"))

    var anns: List<Text> = ["The river threatens your home", "A home needs help"]
    if is_revealed { anns.push("A warden has seen your key box code") }
    anns += ["A warden had a problem", "A warden took back a report", "Your barriers are up"]
    anns.push(
      if is_revealed {
        "Time to change your key box code"
      } else {
        "Your key box code is locked again"
      }
    )

    expect subjects("ann", since) == anns
    expect subjects("tom", since)
      == ["Flood call-out", "A home needs help", "Please read the river gauge"]
  })
}

test "an owner whose code nobody saw is told that, and isn't reminded" {
  play(() => {
    Village { tom, .. } = village()
    read_gauge(tom, [2.10, 1.90])
    since = checkpoint()
    read_gauge(tom, [1.80])
    wait(168h)
    expect inbox("ann", since) == ["The river no longer threatens Mill Cottage"]
  })
}

test "an owner is reminded each Saturday after the flood, until they change the code" {
  play(() => {
    Village { tom, mill, .. } = village()
    read_gauge(tom, [2.10])
    _ = ask_for_code(tom, mill)
    wait(1m)
    since = checkpoint()
    wait(168h)
    expect inbox_without_help("ann", since).is_empty()
    read_gauge(signed_in("tom"), [1.90, 1.80])
    wait(168h)
    expect inbox_without_help("ann", since).size == 2
    _ = signed_in("ann").send(Server.homes.set_code(mill, "7350"))
    wait(168h)
    expect inbox_without_help("ann", since).size == 2
  })
}

// Returns the hours when Ann is reminded, up to Monday, if the server is stopped between those
// times.
fn reminders_with_stop(stops_at: Moment, starts_at: Moment) -> List<Moment> {
  Village { tom, mill, .. } = village()
  read_gauge(tom, [2.10])
  _ = ask_for_code(tom, mill)
  read_gauge(tom, [1.90, 1.80])
  wait(stops_at - Clock.now())
  since = checkpoint()
  kill()
  wait(starts_at - Clock.now())
  start([])
  wait(march(8, "00:00") - Clock.now())
  mail_to("ann", since).map(call => sent_at(call).round_down(1h))
}

test "a server that was stopped on Friday doesn't remind an owner twice on Saturday" {
  play(() => {
    expect reminders_with_stop(march(5, "03:00"), march(6, "01:30")) == [march(6, "09:00")]
  })
}

test "a reminder comes once, as soon after 09:00 on Saturday as the server is up that day" {
  stops_at = each(march(4, "03:00"), march(5, "12:00"))
  starts_at = march(6, "00:30") + each(0h, 8h, 9h, 23h, 24h)
  play(() => {
    due = max(starts_at.round_down(1h), march(6, "09:00"))
    expected: List<Moment> = if due < march(7, "00:00") { [due] } else { [] }
    expect reminders_with_stop(stops_at, starts_at) == expected
  })
}

test "a warden who is chosen during a flood is called, but only once an hour by one owner" {
  play(() => {
    (Village { ann, tom, mill, .. }, (_, una_id)) = (village(), invited("una", :warden))
    read_gauge(tom, [2.10])
    since = checkpoint()
    for (pause, emails_so_far) in [(0m, 1), (58m, 1), (2m, 2)] {
      wait(pause)
      change_home(ann, mill, home => home.warden_ids.clear())
      change_home(ann, mill, home => home.warden_ids.push(una_id))
      expect inbox_without_help("una", since).size == emails_so_far
    }
  })
}

test "when an owner is enabled during a flood, they and their warden are told that the home is open" {
  play(() => {
    (Village { tom, .. }, admin) = (village(), signed_in("admin"))
    admin.send(Server.people.set_disabled(id_of(admin, "ann"), true))
    read_gauge(tom, [2.10])
    wait(1m)
    since = checkpoint()
    admin.send(Server.people.set_disabled(id_of(admin, "ann"), false))
    expect inbox("tom", since) == [one_home]
    expect inbox("ann", since).size == 1
  })
}

test "a warden who is appointed again during a flood is called, but not for being promoted" {
  play(() => {
    (Village { tom_id, .. }, admin) = (village(), signed_in("admin"))
    admin.send(Server.people.set_role(tom_id, :householder))
    read_gauge(admin, [2.10])
    since = checkpoint()
    for role in [Role.warden, :coordinator, :warden] {
      admin.send(Server.people.set_role(tom_id, role))
      expect inbox("tom", since) == [one_home]
    }
  })
}

test "a call-out that's held back by the limit of one an hour is sent when the hour is up" {
  play(() => {
    Village { ann, tom, tom_id, mill } = village()
    read_gauge(tom, [1.90])
    change_home(ann, mill, home => { home.level = 1.80 })
    wait(40m)
    since = checkpoint()
    _ = ann.send(Server.homes.add(details("The Barn", 1.70, [tom_id]), "7350"))
    wait(19m)
    expect inbox("tom", since).is_empty()
    wait(1m)
    expect inbox("tom", since).size == 1
  })
}

test "a held call-out outlasts a restart, and isn't sent if the home has locked by then" {
  is_still_open = each(true, false)
  play(() => {
    Village { ann, tom, mill, .. } = village()
    read_gauge(tom, [1.90])
    changes: List<Level> = [1.80, 2.00, 1.80]
    for level in changes {
      change_home(ann, mill, home => { home.level = level })
    }

    if not is_still_open { read_gauge(tom, [1.70, 1.70]) }
    wait(1m)
    since = checkpoint()
    kill()
    start([])
    wait(3h)
    expect inbox_without_help("tom", since).size == (if is_still_open { 1 } else { 0 })
  })
}

// Each of these keeps Mill Cottage shut to Tom.
type Bar = low_river | high_level | owner_disabled | absent(Absence)

const every_bar: List<Bar> = [
  :low_river,
  :high_level,
  :owner_disabled,
  :absent(:unticked),
  :absent(:stood_down),
  :absent(:disabled),
]

fn set_bar(village: Village, bar: Bar, is_set: Bool) {
  admin = signed_in("admin")
  match bar {
    :low_river => read_gauge(admin, if is_set { [1.00, 1.00] } else { [2.10, 2.10] })
    :high_level => change_home(signed_in("ann"), village.mill, it => {
      it.level = if is_set { 3 } else { 2 }
    })
    :owner_disabled => admin.send(Server.people.set_disabled(id_of(admin, "ann"), is_set))
    :absent(absence) => set_absent(village, "tom", absence, is_set)
  }
}

test "a warden is called once each time that a home opens to them, whatever opens it" {
  bars = [each(every_bar), each(every_bar)]
  play(() => {
    it = village()
    set_bar(it, :low_river, false)
    wait(1m)
    for i, bar in bars {
      since = checkpoint()
      set_bar(it, bar, true)
      expect inbox_without_help("tom", since).is_empty()
      set_bar(it, bar, false)

      // Only an owner's second edit may have to wait.
      if i == 1 and bars.all(other => other is :high_level | :absent(:unticked)) { wait(1h) }
      expect inbox_without_help("tom", since) == [one_home]
    }

    since = checkpoint()
    wait(2h)
    expect inbox_without_help("tom", since).is_empty()
  })
}

test "an owner is still told of a viewing if mail is down, and the server then restarts" {
  play(() => {
    Village { tom, mill, .. } = village()
    read_gauge(tom, [2.10])
    wait(1m)
    scenarios.set_peer("smtp", :down)
    expect ask_for_code(tom, mill) == "4821"
    wait(1m)
    kill()
    scenarios.set_peer("smtp", :ok)
    since = checkpoint()
    start([])
    wait(15m)
    expect inbox("ann", since) == ["tom saw the code for Mill Cottage on Mon 1 Mar, 09:02"]
  })
}

test "after mail has been down, an owner isn't told that an open home's seen code is locked and unseen" {
  play(() => {
    Village { tom, mill, .. } = village()
    scenarios.set_peer("smtp", :down)
    read_gauge(tom, [2.10])
    wait(20m)
    read_gauge(tom, [1.90, 1.80])
    wait(27m)
    read_gauge(tom, [2.20])
    _ = ask_for_code(tom, mill)
    since = checkpoint()
    scenarios.set_peer("smtp", :ok)
    wait(1h)
    expect inbox("ann", since).last() != "The river no longer threatens Mill Cottage"
  })
}
