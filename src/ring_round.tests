import calls { Edit }
import test_tabs { css }
import server/scenarios { TestClient, wait }
import ./account
import ./duty
import ./homes
import ./main { play }
import ./people
import ./helpers/accounts { invited, joined, rename, signed_in, warden }
import ./helpers/readings { read_gauge, read_gauge_at }
import ./helpers/screens { on_screen }
import ./helpers/times { at, day, wait_until }
import ./helpers/villages {
  Village, ask_for_code, change_home, expect_need_from, needing_help, report_at, ticked, village,
  village_with_una,
}

with scenarios, test_tabs

// Waits until just after that time, and gives each home on Cat's screen, and since when.
fn cats_screen(time: Moment) -> List<Text> {
  wait_until(time + 5s)
  on_screen(signed_in("cat"), "/ring-round", tab => {
    shown = tab.texts(css(".home > div"))
    expect tab.is_visible("There's nobody to ring round for.") == shown.is_empty()
    shown
  })
}

fn set_phone(person: TestClient, phone: state.Phone) {
  _ = person.send(Server.account.set_phone(Edit.of("", phone)))
}

test "a coordinator is told whom to ring about a ticked home, only while it needs help" {
  play(() => {
    ((Village { ann, tom, mill, .. }, una), (cat, _)) =
      (village_with_una(), invited("cat", :coordinator))
    set_phone(ann, "07700 900001")
    set_phone(tom, "07700 900002")
    set_phone(una, "07700 900003")
    form = ann.open_tab("/homes/{mill}/edit")
    expect not form.is_checked("If nobody goes, tell the coordinators")
    form.click("If nobody goes, tell the coordinators")
    form.click("Save")
    form.close()

    read_gauge_at("una", 2.10, at("10:00"))
    report_at("tom", mill, :on_my_way, at("10:20"))
    expect cats_screen(at("11:49")).is_empty()
    expect cats_screen(at("11:50")) == ["Mill Cottage Waiting since Mon 1 Mar, 11:20"]
    tab = cat.open_tab("/")
    tab.click("Ring round")
    expect tab.texts(css(".contacts li"))
      == ["ann Owner 07700 900001", "tom Warden 07700 900002", "una Warden 07700 900003"]
    expect tab.attribute(css("a", text: "07700 900002"), "href") == "tel:07700900002"
    expect not tab.screen().contains("water butt") and not tab.screen().contains("set off")
    tab.close()
    expect ask_for_code(cat, mill).starts_with("That home isn't on your list")
    for other in [warden("vic"), copy tom, copy ann] {
      expect other.send(Server.ring_round.list()) fails e and e.kind is :forbidden
    }

    report_at("tom", mill, :fitted, at("12:00"))
    expect cats_screen(at("12:00")).is_empty()
    report_at("una", mill, :on_my_way, at("12:10"))
    expect cats_screen(at("13:59")).is_empty()
    report_at("una", mill, :problem("It leaks"), at("14:00"))
    expect_need_from(at("14:30"))
    expect cats_screen(at("14:31")) == ["Mill Cottage Waiting since Mon 1 Mar, 14:00"]
  })
}

test "a home with no wardens is listed at once, and leaves when it gets one or is unticked" {
  play(() => {
    (_, (vic, vic_id), bo) = (invited("cat", :coordinator), invited("vic", :warden), joined("bo"))
    forge = bo.send(Server.homes.add(ticked("The Forge", 1.90, []), "7350"))
    read_gauge_at("vic", 1.95, at("10:00"))
    expect cats_screen(at("10:00")) == ["The Forge Waiting since Mon 1 Mar, 10:00"]
    wait_until(at("10:05"))
    change_home(bo, forge, it => it.warden_ids.push(vic_id))
    expect ask_for_code(vic, forge) == "7350"
    expect cats_screen(at("10:05")).is_empty() and cats_screen(at("10:29")).is_empty()
    expect cats_screen(at("10:30")) == ["The Forge Waiting since Mon 1 Mar, 10:00"]

    wait_until(at("10:40"))
    change_home(bo, forge, it => { it.tells_coordinators = false })
    expect cats_screen(at("10:40")).is_empty()
    expect bo.open_tab("/homes").is_visible("Needs help")
    expect vic.open_tab("/call-outs").is_visible("Needs help")
  })
}

test "telling the coordinators starts unticked on a new home, and says what they would see" {
  is_ticked = each(false, true)
  play(() => {
    ann = joined("ann")
    tab = ann.open_tab("/homes/new")
    expect tab.has_text(css("form"), "they'd see its address, when its wait began")
    tab.type("Address", "Mill Cottage")
    tab.type(css("[inputmode=decimal]"), "2.00")
    tab.type(css("[name=code]"), "4821")
    if is_ticked { tab.click("If nobody goes, tell the coordinators") }
    tab.click("Add home")
    expect ann.send(Server.homes.mine())[0].home.details.tells_coordinators == is_ticked
  })
}

test "Ring round lists the longest waiting first, and a former warden's number isn't given" {
  play(() => {
    (Village { tom, tom_id, .. }, (cat, _), (_, wes_id), bo) =
      (village(), invited("cat", :coordinator), invited("wes", :warden), joined("bo"))
    _ = bo.send(Server.homes.add(ticked("Abbey House", 2.30, []), "7350"))
    _ = bo.send(Server.homes.add(ticked("Weir House", 2.10, [wes_id, tom_id]), "7351"))
    cat.send(Server.people.set_role(wes_id, :householder))
    tom.send(Server.duty.go_off(day("03-03")))
    read_gauge_at("tom", 2.10, at("10:00"))
    read_gauge_at("tom", 2.30, at("10:05"))
    expect needing_help("ann", at("10:05")) == ["Mill Cottage"]
    expect cats_screen(at("10:06"))
      == ["Weir House Waiting since Mon 1 Mar, 10:00", "Abbey House Waiting since Mon 1 Mar, 10:05"]
    expect cat.open_tab("/ring-round").texts(css(".contacts li"))
      == ["bo Owner No number", "tom Off duty Warden No number", "bo Owner No number"]
  })
}

test "on a small phone, nothing under Ring round overflows, and a number is tall enough to tap" {
  set_time_limit(2m)
  play(() => {
    (cat, bo) = (invited("cat", :coordinator).0, joined("bo"))
    set_phone(bo, "+44 (0) 7700 900 001 1234")
    rename("bo", "bo", "Featherstonehaugh".repeat(5))
    _ = bo.send(Server.homes.add(ticked("Llanfairpwllgwyngyll".repeat(4), 1.90, []), "7350"))
    read_gauge(cat, [1.95])
    tab = cat.open_tab("/ring-round")
    tab.resize(320, 700)
    expect tab.bounding_box(css("a.phone")).height >= 44.0
    expect not tab.overflows_horizontally(css("html"))
      and not tab.overflows_horizontally(css("nav"))
    expect not tab.overflows_horizontally(css(".home"))
  })
}
