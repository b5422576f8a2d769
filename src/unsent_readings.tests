// There's often no signal at the gauge, so a reading may be sent long after it was taken.
import tasks
import test_server
import test_tabs { BrowserTab, css }
import server/scenarios { checkpoint, wait }
import ../share/levels { Level }
import ./main { play }
import ./people
import ./river
import ./helpers/accounts { id_of, invited, sign_in_by_form, signed_in, warden }
import ./helpers/mailboxes { inbox }
import ./helpers/readings { read_gauge, strike_out_latest }
import ./helpers/times { at, march, wait_until }
import ./helpers/villages { Village, ask_for_code, locked, village, village_with_una }

with scenarios, test_tabs

fn record(tab: BrowserTab, level: Str) {
  tab.type("Level in metres", level)
  tab.click("Record reading")
}

fn send_again(tab: BrowserTab) {
  tab.click(css("button", text: "Send again"))
  wait(15s)
}

test "a low reading from before the river rose doesn't lock a home by being sent late" {
  play(() => {
    (Village { tom, mill, .. }, una) = (village(), warden("una"))
    tab = tom.open_tab("/")
    tab.set_network(:offline)
    record(tab, "1.90")
    wait(9m)
    read_gauge(una, [2.10, 1.95])
    wait(9m)
    tab.set_network(:ok)
    send_again(tab)
    expect tom.send(Server.river.readings(:week)).map(it => it.level) == [1.90, 2.10, 1.95]
    expect ask_for_code(tom, mill) == "4821"
  })
}

type Fault = no_signal | signal_fades | requests_are_lost | replies_are_lost | session_has_ended
type Meanwhile = stays | reloads | looks_elsewhere

// A warden reads the gauge, and only gets through some minutes later. Returns when they read it.
fn record_late(tab: BrowserTab, fault: Fault, meanwhile: Meanwhile, delay: Duration) -> Moment {
  taken_at = Clock.now()
  match fault {
    :no_signal => tab.set_network(:offline)
    :signal_fades => tab.set_network(:lost_request(9_999), only: "/_calls/")
    :requests_are_lost => tab.set_network(:lost_request(99), only: "/_calls/river/record_now")
    :replies_are_lost => tab.set_network(:lost_reply(99), only: "/_calls/river/record_now")
    :session_has_ended => tab.set_network(:late_request(5s), only: "/_calls/river/record_now")
  }

  record(tab, "1.90")
  if fault is :session_has_ended { end_session("tom") }
  wait(delay)
  tab.set_network(:ok)
  wait(15s)
  if fault is :session_has_ended { sign_in_by_form(tab, "tom", "a-password") }
  match meanwhile {
    :stays => {}
    :reloads => tab.reload()
    :looks_elsewhere => {
      tab.click("Call-outs")
      tab.click("River")
    }
  }

  send_again(tab)
  taken_at
}

fn end_session(name: Str) {
  admin = signed_in("admin")
  for is_disabled in [true, false] {
    admin.send(Server.people.set_disabled(id_of(admin, name), is_disabled))
  }
}

test "a reading counts once, from when it was taken, however it's held up" {
  (fault, meanwhile, delay) = (each(Fault.all), each(Meanwhile.all), each(3m, 9m))
  play(() => {
    tab = warden("tom").open_tab("/")
    first = record_late(tab, fault, meanwhile, delay)

    // The river is steady, so the next reading looks like a repeat, though it isn't one.
    second = Clock.now()
    record(tab, "1.90")

    // After a try that was saved but never answered, Stet's forms stop the next press, and say why.
    if fault is :replies_are_lost and tab.has_text(css("form"), "so this one wasn't sent") {
      tab.click("Record reading")
    }

    expect signed_in("admin").send(Server.river.readings(:week)).map(it => it.taken_at)
      == [first.round_down(1m), second.round_down(1m)]
  })
}

test "a reading keeps its time even if its tab is closed while it's being sent" {
  fault = each(test_server.NetworkMode.lost_request(9_999), :lost_reply(9_999))
  play(() => {
    tom = warden("tom")
    (first_tab, taken_at) = (tom.open_tab("/"), Clock.now())
    first_tab.set_network(fault, only: "/_calls/")
    record(first_tab, "1.90")
    wait(5s)
    first_tab.close()
    wait(9m)
    test_tabs.open_blank_tab(browser: "tom").set_network(:ok)
    tab = tom.open_tab("/")
    expect tab.value("Level in metres") == ""
    send_again(tab)
    expect tom.send(Server.river.readings(:week)).map(it => it.taken_at)
      == [taken_at.round_down(1m)]
  })
}

test "each reading that's taken with no signal is kept, until it's sent or discarded" {
  play(() => {
    tom = warden("tom")
    tab = tom.open_tab("/")
    tab.set_network(:offline)
    for level in ["1.90", "9.10", "1.90"] {
      record(tab, level)
      wait(5m)
    }

    tab.set_network(:ok)
    expect tab.is_visible("Your reading of 9.10 m on Mon 1 Mar, 09:05 may not have been saved.")
    tab.click("Discard 9.10 m on Mon 1 Mar, 09:05")
    tab.click("Send again: 1.90 m on Mon 1 Mar, 09:10")
    tab.click("Send again: 1.90 m on Mon 1 Mar, 09:00")
    expect tab.texts(css("tbody td:first-child")) == ["Mon 1 Mar, 09:10", "Mon 1 Mar, 09:00"]
    expect tab.count(css("form .alert")) == 0
  })
}

test "a reading that an earlier release left on the device can still be sent" {
  play(() => {
    tom = warden("tom")
    tab = tom.open_tab("/")
    tab.store(:local, "unsent readings", `[{"level":1.90,"tried_at":"2027-03-01T08:40:00Z"}]`)
    tab.reload()
    send_again(tab)
    expect tom.send(Server.river.readings(:week)).map(it => (it.level, it.taken_at))
      == [(Level(1.90), at("08:40"))]
  })
}

test "a reading isn't offered again if its reply comes while the warden is on another screen" {
  is_second_try = each(false, true)
  play(() => {
    tom = warden("tom")
    tab = tom.open_tab("/")
    if is_second_try {
      tab.set_network(:offline)
      record(tab, "1.90")
      wait(1m)
      tab.set_network(:ok)
      wait(15s)
    }

    call = if is_second_try { "send_again" } else { "record_now" }
    tab.set_network(:late_request(5s), only: "/_calls/river/{call}")
    if is_second_try { tab.click(css("button", text: "Send again")) } else { record(tab, "1.90") }
    tab.click("Call-outs")
    expect tab.address() == "/call-outs" and tom.send(Server.river.latest()) is none
    wait(6s)
    expect tab.is_visible("Recorded 1.90 m.")
    tab.click("River")
    expect tab.count(css("button", text: "Send again")) == 0
    expect tom.send(Server.river.readings(:week)).size == 1
  })
}

test "a reading that's saved or refused isn't kept to send again" {
  play(() => {
    tab = warden("tom").open_tab("/")
    for level in ["1.90", "1.91"] { record(tab, level) }
    expect tab.has_text(css("form"), "tom has already recorded 1.90 m")
    expect tab.value("Level in metres") == "1.91"
    tab.reload()
    expect tab.count(css("button", text: "Send again")) == 0
  })
}

test "only the same warden's reading of the same level is taken for an earlier try" {
  play(() => {
    (tom, una) = (warden("tom"), warden("una"))
    read_gauge(tom, [1.90])
    wait(10m)
    tom.send(Server.river.send_again(1.90, 9m))
    una.send(Server.river.send_again(1.90, 9m))
    tom.send(Server.river.send_again(1.91, 8m))
    tom.send(Server.river.send_again(1.90, 7m))
    expect tom.send(Server.river.readings(:week)).map(it => "{it.recorded_by} {it.level}")
      == ["tom 1.90", "una 1.90", "tom 1.91", "tom 1.90"]
    for age in [-5m, 721h, Duration.from_ms(1 << 52)] {
      expect tom.send(Server.river.send_again(1.90, age)) fails e and e.kind is :invalid
    }
  })
}

test "a struck-out reading blocks only that warden's resend of that level, within two minutes" {
  (name, level, age, is_repeat) = each(
    ("tom", Level(1.90), 9m, true),
    ("una", Level(1.90), 9m, false),
    ("tom", Level(1.91), 9m, false),
    ("tom", Level(1.90), 7m, false),
  )

  play(() => {
    (tom, _) = (warden("tom"), warden("una"))
    read_gauge(tom, [1.90])
    strike_out_latest(tom)
    wait(10m)
    sending = Server.river.send_again(level, age)
    expect (signed_in(name).send(sending) fails e and e.code == "struck_out") == is_repeat
    expect (tom.send(Server.river.latest()) is none) == is_repeat
  })
}

test "a reading isn't saved again by tries that race with its striking out" {
  play(() => {
    (tom, admin) = (warden("tom"), signed_in("admin"))
    read_gauge(tom, [9.10])
    mistake = copy tom.send(Server.river.readings(:week))[0]
    wait(5m)
    _ = simulate(only: [], () => tasks.map_index(3, i => match i {
      0 => admin.post_call(Server.river.strike_out(mistake.taken_at, mistake.id)).status()
      else => tom.post_call(Server.river.send_again(9.10, 5m)).status()
    }))

    expect tom.send(Server.river.readings(:week)).map(it => it.struck_by) == [some("Coordinator")]
  })
}

test "a reading that arrived and was struck out isn't saved again, unless it's typed in afresh" {
  play(() => {
    ((Village { tom, mill, .. }, _), (cat, _)) = (village_with_una(), invited("cat", :coordinator))
    wait_until(march(1, "10:00"))
    first_tab = tom.open_tab("/")
    first_tab.set_network(:lost_reply(9_999), only: "/_calls/")
    record(first_tab, "9.10")
    wait(5s)
    first_tab.close()
    wait_until(march(1, "10:05"))
    strike_out_latest(cat)

    test_tabs.open_blank_tab(browser: "tom").set_network(:ok)
    (tab, since) = (tom.open_tab("/"), checkpoint())
    send_again(tab)
    expect tom.send(Server.river.readings(:week)).map(it => it.struck_by) == [some("cat")]
    expect tab.is_visible(
      "Your reading of 9.10 m on Mon 1 Mar, 10:00 arrived, but was struck out by cat. If it was right, type it in afresh."
    )
    expect not tab.is_visible("Recorded 9.10 m.")
    expect inbox("tom", since).is_empty() and inbox("una", since).is_empty()
    expect ask_for_code(tom, mill) == locked
    tab.reload()
    expect tab.count(css("button", text: "Send again")) == 0

    tab.click("I took it earlier")
    tab.type("Time", "10:00")
    record(tab, "9.10")
    expect tom.send(Server.river.latest())?.taken_at == march(1, "10:00")
    expect ask_for_code(tom, mill) == "4821"
  })
}
