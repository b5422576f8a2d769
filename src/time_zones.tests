// An absent owner may be anywhere, and still has to be shown the village's times.
import test_tabs { BrowserTab, css, open_blank_tab }
import server/scenarios
import ./account { sign_in_by_form }
import ./call_outs { Village, village }
import ./main { play }
import ./river { read_gauge }

with scenarios, test_tabs

fn tab_in(zone: Str, name: Str) -> BrowserTab {
  tab = open_blank_tab(browser: "{name} in {zone}")
  tab.set_time_zone(zone)
  tab.visit("/")
  sign_in_by_form(tab, name, "a-password")
  tab
}

test "the latest reading's tooltip goes by the village's clocks" {
  play(() => {
    read_gauge(village().tom, [2.10])
    expect tab_in("Pacific/Honolulu", "ann").attribute(css("time"), "title") == "1 Mar 2027, 09:01"
  })
}
