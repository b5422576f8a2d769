import server/scenarios { Checkpoint, checkpoint, kill, start, wait }
import ./account { joined, signed_in }
import ./alerts { inbox, one_home }
import ./call_outs { Village, ask_for_code, village, village_with_una }
import ./duty { day }
import ./help { at, play_upgrade, report_at }
import ./homes { change_home, details, ticked }
import ./main { march, play, run_until, wait_until }
import ./people { invited, warden }
import ./river { read_gauge_at }
import ../share/village_time { clocks }
import ./ring_round

with scenarios

// The day and minute of each help email that they've been sent, and where it says help is needed.
pub fn help_sent(name: Str, since: Checkpoint) -> List<Text> {
  since.outgoing_calls("MAIL {name}@example.com").filter_map(mail => {
    places = (try mail.body.strip_prefix("Help is needed at ")).cut_text(". ").0
    sent_at = at("09:00") + Duration.from_ms(mail.at)
    "{clocks.format("%-d %b %H:%M", sent_at)} {places}"
  })
}

test "an owner and their wardens are told once, or as soon as the server is up" {
  is_stopped = each(false, true)
  play(() => {
    ((_, una), _) = (village_with_una(), (warden("vic"), invited("cat", :coordinator)))
    wait_until(at("10:00"))
    una.send(Server.river.record(2.10, at("08:00")))
    run_until(at("10:10"))
    since = checkpoint()
    if is_stopped { kill() }
    run_until(at("11:00"))
    if is_stopped { start([]) }
    run_until(at("11:10"))
    wait_until(at("23:59"))
    when = if is_stopped { "1 Mar 11:00" } else { "1 Mar 10:30" }
    expect help_sent("ann", since) == ["{when} Mill Cottage"]
    expect help_sent("tom", since) == ["{when} 1 home"]
      and help_sent("una", since) == ["{when} 1 home"]
    expect since.outgoing_calls("MAIL").size == 3
    expect since.outgoing_calls("MAIL").count(mail => mail.contains("Mill")) == 1
    expect signed_in("cat").send(Server.ring_round.list()).is_empty()
  })
}

test "a coordinator is told of a ticked home too, each time that it needs help" {
  play(() => {
    ((Village { ann, mill, .. }, _), _) = (village_with_una(), invited("cat", :coordinator))
    change_home(ann, mill, it => { it.tells_coordinators = true })
    since = checkpoint()
    read_gauge_at("una", 2.10, at("10:00"))
    report_at("tom", mill, :on_my_way, at("10:20"))
    report_at("tom", mill, :fitted, at("12:00"))
    report_at("una", mill, :on_my_way, at("12:10"))
    report_at("una", mill, :problem("It leaks"), at("14:00"))
    run_until(at("14:40"))
    wait_until(at("23:59"))
    expect help_sent("ann", since) == ["1 Mar 11:50 Mill Cottage", "1 Mar 14:30 Mill Cottage"]
    for name in ["tom", "una", "cat"] {
      expect help_sent(name, since) == ["1 Mar 11:50 1 home", "1 Mar 14:30 1 home"]
    }

    expect since.outgoing_calls("MAIL cat@example.com")[0].body.lines().last()
      == "https://app.example/ring-round"
  })
}

test "with nobody on duty only the owner is told at once, and each warden as they come back" {
  play(() => {
    ((Village { tom, mill, .. }, una), _) = (village_with_una(), warden("vic"))
    tom.send(Server.duty.go_off(day("05-30")))
    tom.send(Server.duty.go_off(day("03-03")))
    una.send(Server.duty.go_off(day("03-02")))
    since = checkpoint()
    read_gauge_at("vic", 2.10, march(2, "23:00"))
    expect inbox("tom", since) == [one_home] and inbox("una", since) == [one_home]
    expect ask_for_code(signed_in("tom"), mill) == "4821"
    run_until(march(3, "00:10"))
    wait_until(march(3, "23:50"))
    run_until(march(4, "00:10"))
    wait_until(march(5, "00:00"))
    expect help_sent("ann", since) == ["2 Mar 23:00 Mill Cottage"]
    expect help_sent("una", since) == ["3 Mar 00:00 1 home"]
    expect help_sent("tom", since) == ["4 Mar 00:00 1 home"]
  })
}

test "a home with no wardens is chased at once, and again when its new one has left it too long" {
  play(() => {
    (_, (_, vic_id), bo) = (invited("cat", :coordinator), invited("vic", :warden), joined("bo"))
    forge = bo.send(Server.homes.add(ticked("The Forge", 1.90, []), "7350"))
    since = checkpoint()
    read_gauge_at("cat", 1.95, at("10:00"))
    expect inbox("bo", since)
      .has("The river has reached 1.90 m and threatens The Forge, which has no warden on duty.")
    run_until(at("10:05"))
    change_home(bo, forge, it => it.warden_ids.push(vic_id))
    expect inbox("vic", since) == [one_home]
    run_until(at("10:40"))
    wait_until(at("23:59"))
    expect help_sent("bo", since) == ["1 Mar 10:00 The Forge", "1 Mar 10:30 The Forge"]
    expect help_sent("cat", since) == ["1 Mar 10:00 1 home", "1 Mar 10:30 1 home"]
    expect help_sent("vic", since) == ["1 Mar 10:30 1 home"]
  })
}

test "nobody is told while the owner is seeing to it" {
  play(() => {
    (Village { ann, mill, .. }, since) = (village(), checkpoint())
    read_gauge_at("tom", 2.10, at("10:00"))
    for (clock, is_seeing_to_it) in [("10:10", true), ("12:00", false), ("13:00", true)] {
      run_until(at(clock))
      ann.send(Server.homes.see_to(mill, is_seeing_to_it))
    }

    run_until(at("13:10"))
    wait_until(at("23:59"))
    expect help_sent("ann", since) == ["1 Mar 12:30 Mill Cottage"]
    expect help_sent("tom", since) == ["1 Mar 12:30 1 home"]
  })
}

test "a later email waits 30 minutes and covers the rest, or is dropped if they've been seen to" {
  are_fitted = each(false, true)
  play(() => {
    ((Village { tom_id, .. }, _), bo) = (village_with_una(), joined("bo"))
    forge = bo.send(Server.homes.add(details("The Forge", 2.30, [tom_id]), "7350"))
    weir = bo.send(Server.homes.add(details("Weir House", 2.40, [tom_id]), "7351"))
    since = checkpoint()
    read_gauge_at("una", 2.10, at("10:00"))
    read_gauge_at("una", 2.30, at("10:05"))
    read_gauge_at("una", 2.40, at("10:10"))
    if are_fitted {
      report_at("tom", forge, :fitted, at("10:50"))
      report_at("tom", weir, :fitted, at("10:51"))
    }

    run_until(at("11:10"))
    wait_until(at("23:59"))
    (toms, bos) = (help_sent("tom", since), help_sent("bo", since))
    if are_fitted {
      expect toms == ["1 Mar 10:30 1 home"] and bos == ["1 Mar 10:35 The Forge"]
    } else {
      expect toms == ["1 Mar 10:30 1 home", "1 Mar 11:00 2 homes"]
      expect bos == ["1 Mar 10:35 The Forge", "1 Mar 11:05 Weir House"]
    }
  })
}

test "after the upgrade, each home that was waiting is chased" {
  play_upgrade(() => {
    since = checkpoint()
    run_until(at("11:00"))
    wait_until(at("23:59"))
    expect help_sent("ann", since) == ["1 Mar 10:30 Mill Cottage"]
    expect help_sent("bo", since).last() == "1 Mar 10:50 Weir House"
    expect help_sent("cat", since).is_empty() and help_sent("wes", since).is_empty()
  })
}
