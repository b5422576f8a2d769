// There's often no signal at the gauge, so a reading may be sent long after it was taken.
import test_tabs { BrowserTab }
import server/scenarios { wait }
import ./call_outs { Village, ask_for_code, village }
import ./main { play }
import ./people { warden }
import ./river { read_gauge }

with scenarios, test_tabs

fn record(tab: BrowserTab, level: Str) {
  tab.type("Level in metres", level)
  tab.click("Record reading")
}

fn send_again(tab: BrowserTab) {
  tab.click("Record reading")
  wait(15s)
}

test "a low reading from before the river rose doesn't lock a home by being sent late" {
  play(() => {
    (Village { tom, mill, .. }, una) = (village(), warden("una"))
    tab = tom.open_tab("/")
    tab.set_network(:offline)
    record(tab, "1.90")
    wait(9m)
    read_gauge(una, [2.10, 1.95])
    wait(9m)
    tab.set_network(:ok)
    send_again(tab)
    expect tom.send(Server.river.readings(:week)).map(it => it.level) == [1.90, 2.10, 1.95]
    expect ask_for_code(tom, mill) == "4821"
  })
}
