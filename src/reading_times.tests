// A reading counts from when it was taken, however long the page was left open or asleep.
import test_tabs { BrowserTab }
import server/scenarios { checkpoint, wait }
import ./account { signed_in }
import ./alerts { inbox, one_home }
import ./call_outs { Village, ask_for_code, village_with_una }
import ./call_outs_screen { doze }
import ./main { march, play, wait_until }
import ./river { read_gauge_at }

with scenarios, test_tabs

// When each of Tom's readings was saved for.
fn toms_times() -> List<Moment> {
  listed = signed_in("tom").send(Server.river.readings(:month))
  listed.filter(it => it.recorded_by == "tom").map(it => it.taken_at)
}

// An open tab asks the server again every two seconds, so a long wait is slow unless it's hidden.
fn put_away_until(tab: BrowserTab, time: Moment) {
  tab.hide()
  wait_until(time)
}

test "a phone that slept overnight is up to date on waking, and records for today" {
  is_ticked_first = each(false, true)
  play(() => {
    (Village { mill, .. }, _) = village_with_una()
    read_gauge_at("una", 1.70, march(1, "12:00"))
    read_gauge_at("una", 1.80, march(1, "18:00"))
    wait_until(march(1, "21:00"))
    tab = signed_in("tom").open_tab("/")
    if is_ticked_first { tab.click("I took it earlier") }
    doze(tab, 11h)
    expect tab.is_visible("Taken 14 hours ago by una")
    expect tab.is_visible("The river may have changed since")

    since = checkpoint()
    tab.type("Level in metres", "2.10")
    if not is_ticked_first { tab.click("I took it earlier") }
    tab.type("Time", "07:45")
    tab.click("Record reading")
    wait(10s)
    expect toms_times() == [march(2, "07:45")]
    expect inbox("una", since) == [one_home] and ask_for_code(signed_in("tom"), mill) == "4821"
  })
}

test "an earlier reading that couldn't be sent keeps its day overnight" {
  play(() => {
    (Village { tom, mill, .. }, _) = village_with_una()
    wait_until(march(1, "09:30"))
    tab = tom.open_tab("/")
    tab.set_network(:offline)
    tab.type("Level in metres", "1.90")
    tab.click("I took it earlier")
    tab.type("Time", "09:15")
    tab.click("Record reading")
    wait(1m)
    put_away_until(tab, march(1, "20:00"))
    read_gauge_at("una", 2.10, march(1, "20:00"))
    read_gauge_at("una", 1.95, march(2, "09:00"))

    wait_until(march(2, "09:20"))
    tab.set_network(:ok)
    tab.show()
    wait(2m)
    expect tab.value("Day") == "2027-03-01"
    tab.click("Record reading")
    expect toms_times() == [march(1, "09:15")] and ask_for_code(tom, mill) == "4821"
  })
}
