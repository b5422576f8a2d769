import calls { Edit }
import test_tabs { css }
import server/scenarios { wait }
import ./account
import ./homes
import ./main { play }
import ./helpers/accounts { joined, warden }
import ./helpers/readings { read_gauge }
import ./helpers/screens { doze, reveal_mill }
import ./helpers/villages { Village, change_home, details, village }

with scenarios, test_tabs

test "a warden sees the homes that trust them, lowest first, and how far the river has to go" {
  play(() => {
    (Village { tom, tom_id, .. }, bo) = (village(), joined("bo"))
    _ = bo.send(Server.homes.add(details("The Forge", 2.60, [tom_id]), "1111"))
    _ = bo.send(Server.homes.add(details("Weir House", 1.70, [tom_id]), "2222"))
    _ = bo.send(Server.homes.add(details("The Rectory", 1.00, []), "3333"))
    read_gauge(tom, [1.50])
    tab = tom.open_tab("/call-outs")
    expect tab.is_visible("None of the homes that trust you is threatened.")
    expect tab.texts(css(".margin small")) == ["0.20 m to go", "0.50 m to go", "1.10 m to go"]

    read_gauge(tom, [2.10, 1.85])
    wait(15s)
    expect tab.texts(css(".home h2")) == ["Weir House", "Mill Cottage"]
    expect tab.texts(css(".home .badge")) == ["Threatened", "Easing"]
    expect tab.texts(css(".home small"))
      == ["Opens at 1.70 m", "One more reading below 2.00 m locks it"]
    expect tab.is_visible("The gauge read 1.85 m on Mon 1 Mar, 09:03.")
    expect tab.texts(css(".locked li")) == ["The Forge bo Opens at 2.60 m 0.75 m to go"]
  })
}

test "a householder has no call-outs, and a new warden's are empty" {
  play(() => {
    tab = joined("ann").open_tab("/")
    expect not tab.is_visible("Call-outs")
    tab.visit("/call-outs")
    expect tab.is_visible("Only a flood warden can do that.")
    expect warden("una").open_tab("/call-outs").has_text(css("main"), "Nobody has chosen you")
  })
}

test "the page isn't sent a code until it's asked for, nor directions while the home is locked" {
  play(() => {
    Village { tom, .. } = village()
    tab = tom.open_tab("/call-outs")
    expect not tab.received_text().contains("water butt")
    read_gauge(tom, [2.10])
    wait(15s)
    expect tab.is_visible("The box is behind the water butt.")
    expect not tab.received_text().contains(`"4821"`)
    reveal_mill(tab)
    expect tab.texts(css("output")) == ["4821"]
  })
}

test "a code stays on the screen while the warden walks to a house with no signal" {
  play(() => {
    Village { tom, .. } = village()
    read_gauge(tom, [2.10])
    tab = tom.open_tab("/call-outs")
    reveal_mill(tab)
    tab.hide()
    tab.set_network(:offline)
    wait(10m)
    tab.show()
    wait(1m)
    expect tab.texts(css("output")) == ["4821"]
  })
}

test "a code is gone when a phone wakes after three hours in a pocket" {
  play(() => {
    Village { tom, .. } = village()
    read_gauge(tom, [2.10])
    tab = tom.open_tab("/call-outs")
    reveal_mill(tab)
    doze(tab, 3h)
    expect tab.count(css("output")) == 0
  })
}

test "a code is shown for 15 minutes, however many of them the phone is asleep for" {
  (asleep, is_asleep_first) = (each(1m, 7m, 14m), each(true, false))
  play(() => {
    Village { tom, .. } = village()
    read_gauge(tom, [2.10])
    tab = tom.open_tab("/call-outs")
    reveal_mill(tab)
    if is_asleep_first { doze(tab, asleep) }
    wait(15m - asleep - 10s)
    if not is_asleep_first { doze(tab, asleep) }
    expect tab.texts(css("output")) == ["4821"]
    wait(11s)
    expect tab.count(css("output")) == 0
  })
}

test "setting the phone's clock back doesn't keep a code on the screen" {
  play(() => {
    Village { tom, .. } = village()
    read_gauge(tom, [2.10])
    tab = tom.open_tab("/call-outs")
    reveal_mill(tab)
    scenarios.move_clock(-1h)
    wait(15m + 1s)
    expect tab.count(css("output")) == 0
  })
}

type Ending = hidden | left_open | river_falls | code_changes | unticked

test "a code doesn't stay on the screen" {
  ending = each(Ending.all)
  play(() => {
    Village { ann, tom, mill, .. } = village()
    read_gauge(tom, [2.10])
    tab = tom.open_tab("/call-outs")
    reveal_mill(tab)
    wait(5m)
    expect tab.texts(css("output")) == ["4821"]
    match ending {
      :hidden => tab.click("Hide the code for Mill Cottage")
      :left_open => wait(10m)
      :river_falls => read_gauge(tom, [1.90, 1.80])
      :code_changes => _ = ann.send(Server.homes.set_code(mill, "7350"))
      :unticked => change_home(ann, mill, home => home.warden_ids.clear())
    }

    wait(15s)
    expect tab.count(css("output")) == 0
  })
}

test "a request that's overtaken by the owner unticking that warden is refused, and says why" {
  play(() => {
    Village { ann, tom, mill, .. } = village()
    read_gauge(tom, [2.10])
    tab = tom.open_tab("/call-outs")
    tab.set_network(:late_request(5s), only: "/_calls/call_outs/reveal_code")
    reveal_mill(tab)
    change_home(ann, mill, home => home.warden_ids.clear())
    wait(6s)
    expect tab.has_text(css("body"), "That home isn't on your list.")
    expect not tab.received_text().contains(`"4821"`)
  })
}

test "if the code is lost on its way, the warden is told, and can ask again" {
  play(() => {
    Village { tom, .. } = village()
    read_gauge(tom, [2.10])
    tab = tom.open_tab("/call-outs")
    tab.set_network(:lost_reply(1), only: "/_calls/call_outs/reveal_code")
    reveal_mill(tab)
    expect scenarios.becomes_true(45s, () => tab.has_text(css("body"), "The code didn't arrive"))
    reveal_mill(tab)
    expect tab.texts(css("output")) == ["4821"]
  })
}

test "an owner can always ring their warden, who gets the owner's number only in a flood" {
  play(() => {
    Village { ann, tom, .. } = village()
    _ = tom.send(Server.account.set_phone(Edit.of("", "07700 900456")))
    anns = ann.open_tab("/account")
    anns.type("Your number", "ask next door")
    anns.click("Save number")
    expect anns.is_visible("Enter just the number, such as 07700 900123.")
    anns.type("Your number", "+44 (0)7700 900123")
    anns.click("Save number")
    anns.click("My home")
    expect anns.attribute(css(".phone"), "href") == "tel:07700900456"

    toms = tom.open_tab("/call-outs")
    expect not toms.received_text().contains("900123")
    read_gauge(tom, [2.10])
    wait(15s)
    expect toms.attribute(css(".phone"), "href") == "tel:+447700900123"
  })
}
