// There's often no signal at the gauge, so a reading may be sent long after it was taken.
import test_tabs { BrowserTab }
import server/scenarios { wait }
import ./account { sign_in_by_form, signed_in }
import ./call_outs { Village, ask_for_code, village }
import ./main { play }
import ./people { id_of, warden }
import ./river { read_gauge }

with scenarios, test_tabs

fn record(tab: BrowserTab, level: Str) {
  tab.type("Level in metres", level)
  tab.click("Record reading")
}

fn send_again(tab: BrowserTab) {
  tab.click("Record reading")
  wait(15s)
}

test "a low reading from before the river rose doesn't lock a home by being sent late" {
  play(() => {
    (Village { tom, mill, .. }, una) = (village(), warden("una"))
    tab = tom.open_tab("/")
    tab.set_network(:offline)
    record(tab, "1.90")
    wait(9m)
    read_gauge(una, [2.10, 1.95])
    wait(9m)
    tab.set_network(:ok)
    send_again(tab)
    expect tom.send(Server.river.readings(:week)).map(it => it.level) == [1.90, 2.10, 1.95]
    expect ask_for_code(tom, mill) == "4821"
  })
}

type Fault = no_signal | requests_are_lost | replies_are_lost | session_has_ended
type Meanwhile = stays | reloads | looks_elsewhere

// A warden reads the gauge, and only gets through some minutes later. Returns when they read it.
fn record_late(tab: BrowserTab, fault: Fault, meanwhile: Meanwhile, delay: Duration) -> Moment {
  taken_at = Clock.now()
  match fault {
    :no_signal => tab.set_network(:offline)
    :requests_are_lost => tab.set_network(:lost_request(99), only: "/_calls/river/record")
    :replies_are_lost => tab.set_network(:lost_reply(99), only: "/_calls/river/record")
    :session_has_ended => tab.set_network(:late_request(5s), only: "/_calls/river/record")
  }

  record(tab, "1.90")
  if fault is :session_has_ended { end_session("tom") }
  wait(delay)
  tab.set_network(:ok)
  if fault is :session_has_ended { sign_in_by_form(tab, "tom", "a-password") }
  match meanwhile {
    :stays => {}
    :reloads => tab.reload()
    :looks_elsewhere => {
      tab.click("Call-outs")
      tab.click("River")
    }
  }

  send_again(tab)
  taken_at
}

fn end_session(name: Str) {
  admin = signed_in("admin")
  for is_disabled in [true, false] {
    admin.send(Server.people.set_disabled(id_of(admin, name), is_disabled))
  }
}

test "a reading counts once, from when it was taken, however it's held up" {
  (fault, meanwhile, delay) = (each(Fault.all), each(Meanwhile.all), each(3m, 9m))
  play(() => {
    tab = warden("tom").open_tab("/")
    first = record_late(tab, fault, meanwhile, delay)

    // The river is steady, so the next reading looks like a repeat, though it isn't one.
    second = Clock.now()
    record(tab, "1.90")
    expect signed_in("admin").send(Server.river.readings(:week)).map(it => it.taken_at)
      == [first.round_down(1m), second.round_down(1m)]
  })
}
