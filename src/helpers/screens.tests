// Using the page in a scene, and reading what it shows.
import test_tabs { BrowserTab, css }
import server/scenarios { TestClient, wait }
import ./accounts { signed_in }
import ./times { wait_until }

// Opens a tab for just as long as `visit` takes. An open one asks the server again every two
// seconds, which would slow a scene that goes on for hours.
pub fn on_screen<T: Owned>(person: TestClient, address: Str, visit: fn(BrowserTab) -> T) -> T {
  tab = person.open_tab(address)
  found = visit(tab)
  tab.close()
  found
}

pub fn shows(name: Str, address: Str, words: Str) -> Bool {
  on_screen(signed_in(name), address, tab => tab.is_visible(words))
}

// Presses a button on "My home".
pub fn press_at(owner: Str, button: Str, time: Moment) {
  wait_until(time)
  on_screen(signed_in(owner), "/homes", tab => tab.click(button))
}

pub fn reveal_mill(tab: BrowserTab) {
  tab.click("Reveal code for Mill Cottage")
  tab.click("Reveal it")
}

// While a phone sleeps, its clock goes on but a page's timers don't.
pub fn doze(tab: BrowserTab, length: Duration) {
  tab.hide()
  scenarios.move_clock(length)
  tab.show()
  wait(1s)
}

// ## Reports and viewings

pub const nobody_going = "Nobody has reported going yet."
pub const anns_promise = "ann is seeing to it themselves."

// Waits for the tab to catch up first.
pub fn reports_shown(tab: BrowserTab) -> List<Text> {
  wait(15s)
  tab.texts(css(".reports p"))
}

// The reports on that screen, after `nobody_going` if it says that.
pub fn reports_on(name: Str, address: Str) -> List<Text> {
  on_screen(signed_in(name), address, tab => {
    lines: List<Text> = if tab.is_visible(nobody_going) { [nobody_going] } else { [] }
    lines + reports_shown(tab)
  })
}

// Each reading under "Who has looked", beginning with those of the latest viewing.
pub fn readings_shown(owner: TestClient) -> List<Text> {
  on_screen(owner, "/homes", tab => tab.texts(css("tbody dl > div")))
}
