import test_tabs { css }
import server/scenarios { TestClient, wait }
import ./main { play }
import ./wardens
import ./helpers/accounts { joined, signed_in, warden }
import ./helpers/mailboxes { inbox, one_home }
import ./helpers/readings { read_gauge }
import ./helpers/times { day, march, wait_until }
import ./helpers/villages { Absence, Village, ask_for_code, set_absent, village, village_with_una }

with scenarios

fn who_is_off(asker: TestClient) -> List<Text> {
  asker.send(Server.wardens.others()).filter(it => it.is_off_duty).map(it => it.name)
}

test "a warden can be off duty until a day from today to 90 days ahead, and nobody else can" {
  play(() => {
    tom = warden("tom")
    for last_day in [day("02-28"), day("05-31"), time.Date.parse("9999-12-31") else panic("no")] {
      expect tom.send(Server.duty.go_off(last_day)) fails e and e.field == "last_day"
      expect tom.send(Server.duty.last_day_off()) is none
    }

    for last_day in [day("05-30"), day("03-03"), day("03-01")] {
      tom.send(Server.duty.go_off(last_day))
      expect tom.send(Server.duty.last_day_off()) == last_day
    }

    expect joined("ann").send(Server.duty.go_off(day("03-03"))) fails e and e.kind is :forbidden
  })
}

test "time off ends at the village's midnight, which is 23:00 UTC in summer" {
  (last_day, back_at) = each((day("03-01"), march(2, "00:00")), (day("03-28"), march(28, "23:00")))
  play(() => {
    warden("tom").send(Server.duty.go_off(last_day))
    wait_until(back_at - 1m)
    (tom, admin) = (signed_in("tom"), signed_in("admin"))
    expect who_is_off(admin) == ["tom"] and tom.send(Server.duty.last_day_off()) == last_day
    wait_until(back_at)
    expect who_is_off(admin).is_empty() and tom.send(Server.duty.last_day_off()) is none
    expect tom.send(Server.duty.go_off(last_day)) fails e and e.field == "last_day"
  })
}

const nobody_on_duty = "This home has no warden on duty."

test "an owner sees who is off duty, and is warned once all their wardens are" with test_tabs {
  play(() => {
    (Village { ann, tom, .. }, una) = village_with_una()
    (toms, anns) = (tom.open_tab("/call-outs"), ann.open_tab("/homes"))
    toms.click("Go off duty")
    toms.type("Your last day off", "2027-05-31")
    toms.click("Go off duty")
    expect toms.is_visible("Choose a day from today to 90 days ahead.")
    toms.type("Your last day off", "2027-03-03")
    toms.click("Go off duty")
    expect toms.is_visible("You're off duty until the end of 3 March 2027.")
    wait(5s)
    expect anns.texts(css(".facts dd"))[1..3] == ["tom Off duty", "una"]
    expect not anns.is_visible(nobody_on_duty)

    una.send(Server.duty.go_off(day("03-02")))
    wait(5s)
    expect anns.is_visible(nobody_on_duty)

    toms.click("Come back now")
    wait(5s)
    expect toms.is_visible("You're on duty.") and not anns.is_visible(nobody_on_duty)
    anns.click("Edit Mill Cottage")
    expect anns.texts(css("fieldset label")) == ["Coordinator", "tom", "una Off duty"]
    anns.visit("/account")
    expect not anns.is_visible("Duty")
  })
}

test "an owner is warned when their only warden is disabled or stands down" with test_tabs {
  absence = each(Absence.disabled, :stood_down)
  play(() => {
    it = village()
    set_absent(it, "tom", absence, true)
    expect it.ann.open_tab("/homes").is_visible(nobody_on_duty)
  })
}

const can_see_code =
  "The river has reached 2.00 m, so the wardens you chose for Mill Cottage can now see its code."

const has_nobody =
  "The river has reached 2.00 m and threatens Mill Cottage, which has no warden on duty."

test "the email that a home is threatened says whether a warden is on duty as it's sent" {
  (absence, is_absent_when_sent) = (each(Absence.all), each(true, false))
  play(() => {
    it = village()
    if not is_absent_when_sent { set_absent(it, "tom", absence, true) }
    scenarios.set_peer("smtp", :down)
    read_gauge(signed_in("admin"), [2.10])
    wait(1m)
    set_absent(it, "tom", absence, is_absent_when_sent)
    since = scenarios.checkpoint()
    scenarios.set_peer("smtp", :ok)
    wait(15m)
    expect inbox("ann", since).filter(line => line.starts_with("The river"))
      == [if is_absent_when_sent { has_nobody } else { can_see_code }]
  })
}

test "a warden who is off duty is still called out, and can reveal the code" {
  play(() => {
    Village { tom, mill, .. } = village()
    tom.send(Server.duty.go_off(day("03-03")))
    since = scenarios.checkpoint()
    read_gauge(tom, [2.10])
    expect inbox("tom", since) == [one_home]
    expect ask_for_code(tom, mill) == "4821"
  })
}
