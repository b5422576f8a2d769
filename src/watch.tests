import test_tabs { BrowserTab, css }
import server/scenarios { wait }
import ./homes
import ./main { play }
import ./helpers/accounts { joined, signed_in }
import ./helpers/readings { read_gauge }
import ./helpers/villages { Village, ask_for_code, details, village }

with scenarios, test_tabs

fn notices(tab: BrowserTab) -> List<Text> {
  wait(15s)
  tab.texts(css(".attention span"))
}

// Tom's chart runs from 1.00 m at its foot to 3.00 m at its top.
test "the chart marks the levels of your own homes and those that trust you, and no others" {
  play(() => {
    (Village { ann, tom, tom_id, .. }, bo) = (village(), joined("bo"))
    _ = bo.send(Server.homes.add(details("Weir House", 2.10, [tom_id]), "2222"))
    _ = bo.send(Server.homes.add(details("The Rectory", 1.50, []), "3333"))
    _ = tom.send(Server.homes.add(details("The Forge", 2.80, []), "1111"))
    read_gauge(tom, [1.10, 2.05])
    tab = tom.open_tab("/")
    expect tab.texts(css(".home-label"))
      == ["Mill Cottage and 1 more, 2.00 to 2.10 m", "The Forge, 2.80 m"]
    expect tab.count(css(".home-level")) == 3
    expect tab.attribute(css(".home-level.threatened"), "y1") == "50%"
    expect ann.open_tab("/").texts(css(".home-label")) == ["Mill Cottage, 2.00 m"]
    expect signed_in("admin").open_tab("/").count(css(".home-level")) == 0
  })
}

test "a warden is told of call-outs on any screen, and an owner of a code to change" {
  play(() => {
    Village { ann, tom, mill, .. } = village()
    _ = tom.send(Server.homes.add(details("The Forge", 1.00, []), "1111"))
    (anns, toms) = (ann.open_tab("/"), tom.open_tab("/account"))
    read_gauge(tom, [1.50])
    expect notices(toms).is_empty() and anns.texts(css(".own-homes .badge")) == ["Locked"]

    read_gauge(tom, [2.10, 1.90])
    expect notices(toms) == ["The river threatens 1 home that trusts you."]
    expect notices(anns).is_empty() and anns.texts(css(".own-homes .badge")) == ["Easing"]

    _ = ask_for_code(tom, mill)
    expect notices(anns)
      == ["A warden has seen the code for Mill Cottage. Change it once the river has fallen."]
    read_gauge(tom, [1.80])
    expect notices(toms).is_empty()
    expect notices(anns) == ["A warden has seen the code for Mill Cottage. Change it now."]
    _ = ann.send(Server.homes.set_code(mill, "7350"))
    expect notices(anns).is_empty()
  })
}
