// An absent owner may be anywhere, and still has to be shown the village's times.
import test_tabs { BrowserTab, css, open_blank_tab }
import server/scenarios
import ./main { play }
import ./reports
import ./helpers/accounts { sign_in_by_form }
import ./helpers/readings { read_gauge }
import ./helpers/villages { Village, ask_for_code, village }

with scenarios, test_tabs

fn tab_in(zone: Str, name: Str) -> BrowserTab {
  tab = open_blank_tab(browser: "{name} in {zone}")
  tab.set_time_zone(zone)
  tab.visit("/")
  sign_in_by_form(tab, name, "a-password")
  tab
}

test "the latest reading's tooltip goes by the village's clocks" {
  play(() => {
    read_gauge(village().tom, [2.10])
    expect tab_in("Pacific/Honolulu", "ann").attribute(css("time"), "title") == "1 Mar 2027, 09:01"
  })
}

fn all_that_shows(tab: BrowserTab, address: Str) -> (Text, Text?) {
  tab.visit(address)
  tooltip = css("[title]")
  (tab.screen(), if tab.count(tooltip) == 0 { none } else { tab.attribute(tooltip, "title") })
}

test "each screen that has times reads the same from anywhere" {
  set_time_limit(120s)
  zone = each("Pacific/Honolulu", "Pacific/Kiritimati")
  play(() => {
    Village { tom, mill, .. } = village()
    read_gauge(tom, [1.90, 2.10])
    _ = ask_for_code(tom, mill)
    tom.send(Server.reports.add(mill, :fitted))
    for (name, own_screen) in [("ann", "/homes"), ("tom", "/call-outs")] {
      (abroad, at_home) = (tab_in(zone, name), tab_in("Europe/London", name))
      for address in ["/", own_screen] {
        expect all_that_shows(abroad, address) == all_that_shows(at_home, address)
      }
    }
  })
}
