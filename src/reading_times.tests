// A reading counts from when it was taken, however long the page was left open or asleep.
import test_tabs { BrowserTab, css }
import time
import server/scenarios { checkpoint, wait }
import ../share/levels { Level }
import ../share/village_time
import ./main { play }
import ./river
import ./helpers/accounts { signed_in, warden }
import ./helpers/mailboxes { inbox, one_home }
import ./helpers/readings { read_gauge_at, read_gauge_now }
import ./helpers/screens { doze }
import ./helpers/times { at, march, skip_to, wait_until }
import ./helpers/villages { Village, ask_for_code, village_with_una }

with scenarios, test_tabs

// When each of Tom's readings was saved for.
fn toms_times() -> List<Moment> {
  listed = signed_in("tom").send(Server.river.readings(:month))
  listed.filter(it => it.recorded_by == "tom").map(it => it.taken_at)
}

test "a phone that slept overnight is up to date on waking, and records for today" {
  is_ticked_first = each(false, true)
  play(() => {
    (Village { mill, .. }, _) = village_with_una()
    read_gauge_at("una", 1.70, march(1, "12:00"))
    read_gauge_at("una", 1.80, march(1, "18:00"))
    wait_until(march(1, "21:00"))
    tab = signed_in("tom").open_tab("/")
    if is_ticked_first { tab.click("I took it earlier") }
    doze(tab, 11h)
    expect tab.is_visible("Taken 14 hours ago by una")
    expect tab.is_visible("The river may have changed since")

    since = checkpoint()
    tab.type("Level in metres", "2.10")
    if not is_ticked_first { tab.click("I took it earlier") }
    tab.type("Time", "07:45")
    tab.click("Record reading")
    wait(10s)
    expect toms_times() == [march(2, "07:45")]
    expect inbox("una", since) == [one_home] and ask_for_code(signed_in("tom"), mill) == "4821"
  })
}

test "an earlier reading that couldn't be sent keeps its day overnight" {
  play(() => {
    (Village { tom, mill, .. }, _) = village_with_una()
    wait_until(march(1, "09:30"))
    tab = tom.open_tab("/")
    tab.set_network(:offline)
    tab.type("Level in metres", "1.90")
    tab.click("I took it earlier")
    tab.type("Time", "09:15")
    tab.click("Record reading")
    wait(1m)
    tab.hide()
    skip_to(march(1, "20:00"))
    read_gauge_now("una", 2.10)
    skip_to(march(2, "09:00"))
    read_gauge_now("una", 1.95)

    tab.set_network(:ok)
    doze(tab, 20m)
    wait(2m)
    expect tab.value("Day") == "2027-03-01"
    tab.click("Record reading")
    expect toms_times() == [march(1, "09:15")] and ask_for_code(tom, mill) == "4821"
  })
}

test "a time that the clocks skipped is refused, and one just after is saved by summer time" {
  play(() => {
    _ = warden("tom")
    skip_to(march(28, "09:00"))
    tab = signed_in("tom").open_tab("/")
    tab.type("Level in metres", "1.40")
    tab.click("I took it earlier")
    tab.type("Time", "01:30")
    tab.click("Record reading")
    expect tab.is_visible("The clocks went forward past that time.") and toms_times().is_empty()
    tab.type("Time", "02:30")
    tab.click("Record reading")
    expect tab.texts(css("tbody td:first-child")) == ["Sun 28 Mar, 02:30"]
    expect toms_times() == [march(28, "01:30")]
  })
}

// ## Time passing at any point

// A laptop's tab isn't always hidden when it sleeps.
type Gap = left_open | phone_sleeps | laptop_sleeps

// The scenes below begin just before midnight, so the first of these always brings a new day.
fn let_time_pass(tab: BrowserTab, gap: Gap) {
  match gap {
    :left_open => wait(1m)
    :phone_sleeps => doze(tab, 13h)
    :laptop_sleeps => {
      scenarios.move_clock(13h)
      wait(2s)
    }
  }
}

fn open_before_midnight() -> BrowserTab {
  tom = warden("tom")
  skip_to(march(1, "23:59") + 10s)
  signed_in("admin").send(Server.river.record(1.30, march(1, "23:55")))
  tom.open_tab("/")
}

test "however time has passed, the river's screen reads as one that's just been opened" {
  gaps = [each(Gap.all), each(Gap.all)]
  play(() => {
    tab = open_before_midnight()
    for gap in gaps {
      let_time_pass(tab, gap)
      fresh = signed_in("tom").open_tab("/")
      expect tab.screen() == fresh.screen()
      fresh.close()
    }
  })
}

type Step = time_passes(Gap) | type_time | clear_time | type_day | start_again
type Steps = List<Step> where it.size <= 6

test "the Day is today until it or a Time is typed, and then only the warden changes it" (
  steps: Steps,
) {
  play(() => {
    tab = open_before_midnight()
    tab.click("I took it earlier")
    var kept_day: time.Date? = none
    for step in steps + [Step.type_time, :time_passes(:phone_sleeps)] {
      match step {
        :time_passes(gap) => let_time_pass(tab, gap)
        :type_time => {
          tab.type("Time", "00:00")
          kept_day = kept_day else village_time.date(Clock.now())
        }
        :clear_time => tab.type("Time", "")
        :type_day => {
          tab.type("Day", "2027-02-27")
          kept_day = time.Date.parse("2027-02-27")
        }
        :start_again => {
          for _ in 0..2 { tab.click("I took it earlier") }
          kept_day = none
        }
      }

      expect tab.value("Day") == "{kept_day else village_time.date(Clock.now())}"
    }

    tab.type("Level in metres", "1.40")
    tab.click("Record reading")
    expect toms_times().map(it => some(village_time.date(it))) == [kept_day]

    // The next reading starts from today again.
    tab.click("I took it earlier")
    expect tab.value("Day") == "{village_time.date(Clock.now())}"
  })
}

test "a Time comes back with its own Day, after a reload or a look at another screen" {
  (gap, is_reloaded, day) = (each(Gap.all), each(false, true), each("2027-03-01", "2027-02-27"))
  play(() => {
    _ = warden("tom")
    skip_to(march(1, "23:59") + 10s)

    // Nothing else on this screen changes overnight, so the typing isn't taken to be out of date.
    tab = signed_in("tom").open_tab("/?span=year")
    tab.type("Level in metres", "1.40")
    tab.click("I took it earlier")
    tab.type("Time", "23:45")
    expect tab.is_focused("Time")
    if tab.value("Day") != day { tab.type("Day", day) }
    wait(5s)
    if not is_reloaded { tab.click("Call-outs") }
    let_time_pass(tab, gap)
    if is_reloaded { tab.reload() } else { tab.back() }
    wait(2s)
    expect tab.value("Day") == day and tab.value("Time") == "23:45"
  })
}

// ## The question about a large step

test "a reading counts from the press, however much later its question is answered" {
  (is_asleep, answer) = (each(false, true), each("Yes, record it", "Go back"))
  play(() => {
    (Village { tom, mill, .. }, _) = village_with_una()
    read_gauge_at("una", 1.30, march(1, "09:30"))
    wait_until(march(1, "10:00"))
    tab = tom.open_tab("/")
    tab.type("Level in metres", "1.90")
    tab.click("Record reading")
    if is_asleep { tab.hide() }
    for (level, clock) in [(Level(2.10), "10:20"), (1.95, "10:40")] {
      if is_asleep { skip_to(march(1, clock)) } else { wait_until(march(1, clock)) }
      read_gauge_now("una", level)
    }

    if is_asleep { doze(tab, 5m) } else { wait(5m) }
    tab.click(answer)
    expected: List<Moment> = if answer == "Go back" { [] } else { [march(1, "10:00")] }
    expect toms_times() == expected and ask_for_code(tom, mill) == "4821"
    tab.reload()
    expect tab.count(css("button", text: "Send again")) == 0
  })
}

test "a reading is refused if another warden took its minute while the question was open" {
  play(() => {
    (Village { tom, .. }, _) = village_with_una()
    read_gauge_at("una", 1.30, at("09:30"))
    wait_until(at("10:00"))
    tab = tom.open_tab("/")
    tab.type("Level in metres", "1.90")
    tab.click("Record reading")
    read_gauge_at("una", 1.35, Clock.now() + 10s)
    wait_until(at("10:05"))
    tab.click("Yes, record it")
    expect tab.has_text(css("form"), "una has already recorded 1.35 m for Mon 1 Mar, 10:00.")
    expect toms_times().is_empty() and tab.value("Level in metres") == "1.90"
    expect tab.count(css("button", text: "Send again")) == 0
    tab.reload()
    expect tab.count(css("button", text: "Send again")) == 0
  })
}

// Where a reading waits if there's no signal.
type Outage = no_outage | while_sending | before_sending_again

test "a reading is saved once, for the minute of the press, wherever it's left waiting" {
  (is_asked, outage, gap) = (each(false, true), each(Outage.all), each(Gap.all))
  play(() => {
    tab = open_before_midnight()
    let_time_pass(tab, gap)
    tab.type("Level in metres", if is_asked { "1.90" } else { "1.40" })
    if outage is not :no_outage { tab.set_network(:offline) }
    pressed_at = Clock.now()
    tab.click("Record reading")
    if is_asked {
      let_time_pass(tab, gap)
      tab.click("Yes, record it")
    }

    if outage is not :no_outage {
      if outage is :before_sending_again { wait(1m) }
      let_time_pass(tab, gap)
      tab.set_network(:ok)
      wait(15s)
      tab.click(css("button", text: "Send again"))
    }

    expect toms_times() == [pressed_at.round_down(1m)]
  })
}
