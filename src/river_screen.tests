import calls { Edit }
import test_tabs { BrowserTab, css, open_blank_tab }
import server/scenarios { wait }
import ./homes
import ./main { play }
import ./river
import ./helpers/accounts { joined, sign_in_by_form, signed_in, warden }
import ./helpers/readings { strike_out_latest }
import ./helpers/times { march, wait_until }
import ./helpers/villages { details }

with scenarios, test_tabs

fn record_earlier(tab: BrowserTab, level: Str, day: Str, clock: Str) {
  tab.type("Level in metres", level)
  tab.click("I took it earlier")
  tab.type("Day", day)
  tab.type("Time", clock)
  tab.click("Record reading")
}

test "before any reading the screen says so, and a householder has no form" {
  play(() => {
    tab = joined("ann").open_tab("/")
    expect tab.is_visible("No warden has read the gauge yet.")
    expect tab.is_visible("There are no readings for this period.")
    expect not tab.is_visible("Record reading")
  })
}

test "a neighbour sees each reading arrive, and the latest is the last one taken" {
  play(() => {
    (tom, ann) = (warden("tom").open_tab("/"), joined("ann").open_tab("/"))
    tom.type("Level in metres", "1.5")
    tom.click("Record reading")
    record_earlier(tom, "1.72", "2027-02-28", "22:15")
    record_earlier(tom, "1.38", "2027-03-01", "06:30")
    wait(15s)

    expect ann.texts(css(".latest .level")) == ["1.50 m"]
    expect ann.texts(css(".trend")) == ["Up 0.12 m since Mon 1 Mar, 06:30"]
    expect ann.texts(css("tbody td:nth-child(2)")) == ["1.50 m", "1.38 m", "1.72 m"]
    expect not ann.is_visible("The river may have changed since")
    wait(13h)
    expect ann.is_visible("The river may have changed since")
  })
}

test "a coordinator names the gauge, and a warden can't" {
  play(() => {
    (office, tom) = (signed_in("admin").open_tab("/"), warden("tom"))
    office.click("Name the gauge")
    office.type("River and place", "The Avon at Mill Bridge")
    office.click("Save")
    tab = tom.open_tab("/")
    expect tab.texts(css("h1")) == ["The Avon at Mill Bridge"]
      and not tab.is_visible("Name the gauge")
    renaming = Server.river.name_gauge(Edit.of("The Avon at Mill Bridge", "The Styx"))
    expect tom.send(renaming) fails e and e.kind is :forbidden
  })
}

test "the trend says when the river has fallen, or stayed as it was" {
  play(() => {
    tom = warden("tom")
    tom.send(Server.river.record(1.60, march(1, "07:00")))
    tom.send(Server.river.record(1.45, march(1, "08:00")))
    expect tom.open_tab("/").texts(css(".trend")) == ["Down 0.15 m since Mon 1 Mar, 07:00"]
    tom.send(Server.river.record(1.45, none))
    expect tom.open_tab("/").texts(css(".trend")) == ["Steady since Mon 1 Mar, 08:00"]
  })
}

test "a longer span brings in older readings" {
  play(() => {
    tom = warden("tom")
    tom.send(Server.river.record(9.10, march(1, "08:00") - 96h))
    strike_out_latest(tom)
    tom.send(Server.river.record(1.10, march(1, "08:00") - 72h))
    tom.send(Server.river.record(1.20, march(1, "08:00")))
    tab = tom.open_tab("/")
    expect tab.texts(css("tbody td:nth-child(2)")) == ["1.20 m"]
    tab.click("Week")
    expect tab.texts(css("tbody td:nth-child(2)")) == ["1.20 m", "1.10 m", "9.10 m"]
  })
}

test "a level in centimetres is refused, and a large jump is asked about" {
  play(() => {
    tom = warden("tom")
    tom.send(Server.river.record(1.40, march(1, "08:00")))
    tab = tom.open_tab("/")
    tab.type("Level in metres", "145")
    tab.click("Record reading")
    expect tab.is_visible("Enter a level from 0 to 20 metres, such as 1.85.")

    tab.type("Level in metres", "4.15")
    tab.click("Record reading")
    expect tab.is_visible("That's 2.75 m above the latest reading.")
    tab.click("Go back")
    expect tab.value("Level in metres") == "4.15" and tab.texts(css(".latest .level")) == ["1.40 m"]
    tab.click("Record reading")
    tab.click("Yes, record it")
    expect tab.value("Level in metres") == "" and tab.texts(css(".latest .level")) == ["4.15 m"]
  })
}

test "a reading is recorded once, whatever the network does" {
  play(() => {
    tom = warden("tom")
    tab = tom.open_tab("/")
    tab.type("Level in metres", "1.40")
    tab.set_network(each(:lost_request(1), :lost_reply(1), :repeat(70s)))
    tab.click("Record reading")
    wait(2m)
    expect tom.send(Server.river.readings(:week)).size == 1 and tab.value("Level in metres") == ""
  })
}

test "times go by the village's clocks, even in the hour that comes twice" {
  play(() => {
    scenarios.move_clock(24h * 244)  // to Sunday 31 October
    (_, tab) = (warden("tom"), open_blank_tab())
    tab.set_time_zone("Australia/Sydney")
    tab.visit("/")
    sign_in_by_form(tab, "tom", "a-password")
    record_earlier(tab, "1.40", "2027-10-31", "01:30")
    expect tab.is_visible("That time came twice. Say which you mean.")
    tab.click("After the clocks went back")
    tab.click("Record reading")
    record_earlier(tab, "1.30", "2027-10-31", "01:45")
    tab.click("Before the clocks went back")
    tab.click("Record reading")
    expect tab.texts(css("tbody td:first-child")) == ["Sun 31 Oct, 01:30", "Sun 31 Oct, 01:45"]
  })
}

// The chart runs for 48 hours up to 09:00, and from 1.00 m at its foot to 3.00 m at its top.
test "the chart joins the readings in the order that they were taken" {
  play(() => {
    tom = warden("tom")
    tom.send(Server.river.record(2.80, march(1, "09:00") - 12h))
    tom.send(Server.river.record(2.00, march(1, "09:00")))
    tom.send(Server.river.record(1.10, march(1, "09:00") - 36h))
    tom.send(Server.river.record(4.00, march(1, "09:00") - 49h))
    tab = tom.open_tab("/")
    expect tab.texts(css(".level-tick")) == ["1.00", "1.50", "2.00", "2.50", "3.00"]
    expect tab.texts(css(".time-tick")) == ["Sun 28 Feb", "Mon 1 Mar"]
    expect tab.texts(css(".hour-tick:not(.minor)")) == ["12:00", "00:00", "12:00", "00:00"]
    expect drawn_points(tab) == [(25, 95), (75, 10), (100, 50)]
    peak = css(`circle[data-tip="2.80 m on Sun 28 Feb, 21:00"]`)
    expect tab.attribute(peak, "cx") == "75%" and tab.attribute(peak, "cy") == "10%"
    expect tab.attribute(css(".chart > svg"), "aria-label")
      == "Chart of the river, whose highest reading was 2.80 m on Sun 28 Feb, 21:00"
  })
}

test "every label on the two-day chart is clear of a small phone's edges" {
  set_time_limit(2m)

  // Just after midnight a date is at the axis's right end, and just before it one is at the left.
  now = each(march(10, "00:01"), march(10, "23:59"))
  play(() => {
    _ = warden("tom")
    wait_until(now)
    tom = signed_in("tom")
    address = "Flat 2, The Old Maltings, Lower Riverside Lane, Much Wenlock"
    _ = tom.send(Server.homes.add(details(address, 12.00, []), "4821"))
    tab = tom.open_tab("/")
    tab.resize(320, 700)
    expect tab.texts(css(".hour-tick")).size == 4
    for kind in [".hour-tick:not(.minor)", ".time-tick", ".level-tick", ".home-label > span"] {
      for i in 1..=tab.count(css(kind)) {
        box = tab.bounding_box(css(".chart :nth-child({i} of {kind})"))
        expect box.x >= 8.0 and box.x + box.width <= 312.0
      }
    }
  })
}

test "a reading that's struck out stays in the list, but leaves the chart and the headline" {
  play(() => {
    tom = warden("tom")
    tom.send(Server.river.record(1.40, march(1, "07:00")))
    tom.send(Server.river.record(4.15, march(1, "08:00")))
    tab = tom.open_tab("/")
    tab.click("Strike out 4.15 m on Mon 1 Mar, 08:00")
    tab.click("Strike it out")
    expect tab.texts(css(".struck")) == ["4.15 m"] and tab.is_visible("(struck out by tom)")
    expect tab.texts(css(".latest .level")) == ["1.40 m"] and drawn_points(tab).size == 1
  })
}

// The corners of the chart's line, to the nearest percent.
fn drawn_points(tab: BrowserTab) -> List<(Int, Int)> {
  points = tab.attribute(css(".chart polyline"), "points") else panic("there's no line")
  points.split(' ').list().map(point => {
    (x, y) = point.cut(',')
    (nearest(x), nearest(y else ""))
  })
}

fn nearest(number: Str) -> Int {
  number.to_float()?.round().to_int() else panic("not a number")
}
