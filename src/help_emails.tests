import tasks
import server/scenarios { checkpoint, kill, start, wait }
import ./duty
import ./homes
import ./main { play }
import ./people
import ./reports
import ./reset
import ./ring_round
import ./river
import ./helpers/accounts { id_of, invited, joined, mailed_code, signed_in, warden }
import ./helpers/mailboxes { help_sent, inbox, mail_to, one_home, sent_at }
import ./helpers/readings { read_gauge, read_gauge_at }
import ./helpers/times { at, day, march, run_until, wait_until }
import ./helpers/upgrades { homes_with_untimed_waits, play_upgrade }
import ./helpers/villages {
  Village, ask_for_code, change_home, details, report_at, ticked, village, village_with_una,
}

with scenarios

test "an owner and their wardens get one help email, when it's due or once the server is up" {
  is_stopped = each(false, true)
  play(() => {
    ((_, una), _) = (village_with_una(), (warden("vic"), invited("cat", :coordinator)))
    wait_until(at("10:00"))
    una.send(Server.river.record(2.10, at("08:00")))
    run_until(at("10:10"))
    since = checkpoint()
    if is_stopped { kill() }
    run_until(at("11:00"))
    if is_stopped { start([]) }
    run_until(at("11:10"))
    wait_until(at("23:59"))
    when = if is_stopped { "1 Mar 11:00" } else { "1 Mar 10:30" }
    expect help_sent("ann", since) == ["{when} Mill Cottage"]
    expect help_sent("tom", since) == ["{when} 1 home"]
      and help_sent("una", since) == ["{when} 1 home"]
    expect since.outgoing_calls("MAIL").size == 3
    expect since.outgoing_calls("MAIL").count(mail => mail.contains("Mill")) == 1
    expect signed_in("cat").send(Server.ring_round.list()).is_empty()
  })
}

test "a coordinator is told of a ticked home too, each time that it needs help" {
  play(() => {
    ((Village { ann, mill, .. }, _), _) = (village_with_una(), invited("cat", :coordinator))
    change_home(ann, mill, it => { it.tells_coordinators = true })
    since = checkpoint()
    read_gauge_at("una", 2.10, at("10:00"))
    report_at("tom", mill, :on_my_way, at("10:20"))
    report_at("tom", mill, :fitted, at("12:00"))
    report_at("una", mill, :on_my_way, at("12:10"))
    report_at("una", mill, :problem("It leaks"), at("14:00"))
    run_until(at("14:40"))
    wait_until(at("23:59"))
    expect help_sent("ann", since) == ["1 Mar 11:50 Mill Cottage", "1 Mar 14:30 Mill Cottage"]
    for name in ["tom", "una", "cat"] {
      expect help_sent(name, since) == ["1 Mar 11:50 1 home", "1 Mar 14:30 1 home"]
    }

    expect mail_to("cat", since)[0].body.lines().last() == "https://app.example/ring-round"
  })
}

test "with nobody on duty only the owner is told at once, and each warden as they come back" {
  play(() => {
    ((Village { tom, mill, .. }, una), _) = (village_with_una(), warden("vic"))
    tom.send(Server.duty.go_off(day("05-30")))
    tom.send(Server.duty.go_off(day("03-03")))
    una.send(Server.duty.go_off(day("03-02")))
    since = checkpoint()
    read_gauge_at("vic", 2.10, march(2, "23:00"))
    expect inbox("tom", since) == [one_home] and inbox("una", since) == [one_home]
    expect ask_for_code(signed_in("tom"), mill) == "4821"
    run_until(march(3, "00:10"))
    wait_until(march(3, "23:50"))
    run_until(march(4, "00:10"))
    wait_until(march(5, "00:00"))
    expect help_sent("ann", since) == ["2 Mar 23:00 Mill Cottage"]
    expect help_sent("una", since) == ["3 Mar 00:00 1 home"]
    expect help_sent("tom", since) == ["4 Mar 00:00 1 home"]
  })
}

test "a home with no wardens is chased at once, and again when its new one has left it too long" {
  play(() => {
    (_, (_, vic_id), bo) = (invited("cat", :coordinator), invited("vic", :warden), joined("bo"))
    forge = bo.send(Server.homes.add(ticked("The Forge", 1.90, []), "7350"))
    since = checkpoint()
    read_gauge_at("cat", 1.95, at("10:00"))
    expect inbox("bo", since)
      .has("The river has reached 1.90 m and threatens The Forge, which has no warden on duty.")
    run_until(at("10:05"))
    change_home(bo, forge, it => it.warden_ids.push(vic_id))
    expect inbox("vic", since) == [one_home]
    run_until(at("10:40"))
    wait_until(at("23:59"))
    expect help_sent("bo", since) == ["1 Mar 10:00 The Forge", "1 Mar 10:30 The Forge"]
    expect help_sent("cat", since) == ["1 Mar 10:00 1 home", "1 Mar 10:30 1 home"]
    expect help_sent("vic", since) == ["1 Mar 10:30 1 home"]
  })
}

test "no help email is sent while an owner is seeing to their home" {
  play(() => {
    (Village { ann, mill, .. }, since) = (village(), checkpoint())
    read_gauge_at("tom", 2.10, at("10:00"))
    for (clock, is_seeing_to_it) in [("10:10", true), ("12:00", false), ("13:00", true)] {
      run_until(at(clock))
      ann.send(Server.homes.see_to(mill, is_seeing_to_it))
    }

    run_until(at("13:10"))
    wait_until(at("23:59"))
    expect help_sent("ann", since) == ["1 Mar 12:30 Mill Cottage"]
    expect help_sent("tom", since) == ["1 Mar 12:30 1 home"]
  })
}

test "a later help email waits 30 minutes and covers the other homes, unless they've been seen to" {
  are_fitted = each(false, true)
  play(() => {
    ((Village { tom_id, .. }, _), bo) = (village_with_una(), joined("bo"))
    forge = bo.send(Server.homes.add(details("The Forge", 2.30, [tom_id]), "7350"))
    weir = bo.send(Server.homes.add(details("Weir House", 2.40, [tom_id]), "7351"))
    since = checkpoint()
    read_gauge_at("una", 2.10, at("10:00"))
    read_gauge_at("una", 2.30, at("10:05"))
    read_gauge_at("una", 2.40, at("10:10"))
    if are_fitted {
      report_at("tom", forge, :fitted, at("10:50"))
      report_at("tom", weir, :fitted, at("10:51"))
    }

    run_until(at("11:10"))
    wait_until(at("23:59"))
    (toms, bos) = (help_sent("tom", since), help_sent("bo", since))
    if are_fitted {
      expect toms == ["1 Mar 10:30 1 home"] and bos == ["1 Mar 10:35 The Forge"]
    } else {
      expect toms == ["1 Mar 10:30 1 home", "1 Mar 11:00 2 homes"]
      expect bos == ["1 Mar 10:35 The Forge", "1 Mar 11:05 Weir House"]
    }
  })
}

test "after the upgrade, each home that was waiting is chased" {
  play_upgrade(homes_with_untimed_waits, at("10:00"), () => {
    since = checkpoint()
    run_until(at("11:00"))
    wait_until(at("23:59"))
    expect help_sent("ann", since) == ["1 Mar 10:30 Mill Cottage"]
    expect help_sent("bo", since).last() == "1 Mar 10:50 Weir House"
    expect help_sent("cat", since).is_empty() and help_sent("wes", since).is_empty()
  })
}

type Newcomer = is_ticked | is_promoted | is_enabled | accepts | is_chosen | comes_back

test "anyone who qualifies for a help email part-way through gets it at once, and nobody gets two" {
  newcomer = each(Newcomer.all)
  play(() => {
    (Village { ann, tom, mill, .. }, admin, invitations) =
      (village(), signed_in("admin"), checkpoint())
    if newcomer is :accepts {
      admin.send(Server.people.invite("cat", "cat@example.com", :coordinator))
    } else {
      _ = invited("cat", if newcomer is :is_ticked | :is_enabled { :coordinator } else { :warden })
    }

    cat_id = id_of(admin, "cat")
    change_home(ann, mill, it => { it.tells_coordinators = newcomer is not :is_ticked })
    if newcomer is :is_enabled { admin.send(Server.people.set_disabled(cat_id, true)) }
    if newcomer is :comes_back {
      change_home(ann, mill, it => it.warden_ids.push(cat_id))
      signed_in("cat").send(Server.duty.go_off(day("03-03")))
    }

    code = mailed_code("cat", invitations)
    since = checkpoint()
    read_gauge_at("tom", 2.10, at("10:00"))
    run_until(at("10:45"))
    match newcomer {
      :is_ticked => change_home(ann, mill, it => { it.tells_coordinators = true })
      :is_promoted => admin.send(Server.people.set_role(cat_id, :coordinator))
      :is_enabled => admin.send(Server.people.set_disabled(cat_id, false))
      :accepts => scenarios.anonymous().send(Server.reset.set_password(code, "a-password"))
      :is_chosen => change_home(ann, mill, it => it.warden_ids.push(cat_id))
      :comes_back => signed_in("cat").send(Server.duty.come_back())
    }

    tom.send(Server.duty.go_off(day("03-03")))
    tom.send(Server.duty.come_back())
    run_until(at("10:50"))
    wait(2h)
    expect help_sent("cat", since) == ["1 Mar 10:45 1 home"]
    expect help_sent("tom", since) == ["1 Mar 10:30 1 home"]
  })
}

test "one email covers homes that are due together, and names only the reader's own" {
  play(() => {
    (Village { ann, tom_id, .. }, (cat, cat_id)) = (village(), invited("cat", :coordinator))
    _ = cat.send(Server.homes.add(ticked("The Rectory", 2.00, [tom_id]), "1111"))
    _ = ann.send(Server.homes.add(ticked("The Barn", 2.00, [tom_id]), "2222"))
    _ = ann.send(Server.homes.add(ticked("The Dairy", 2.00, [cat_id]), "3333"))
    since = checkpoint()
    read_gauge_at("tom", 2.10, at("10:00"))
    run_until(at("11:10"))
    expect help_sent("ann", since) == ["1 Mar 10:30 Mill Cottage and at The Barn and at The Dairy"]
    expect help_sent("tom", since) == ["1 Mar 10:30 3 homes"]
    expect help_sent("cat", since) == ["1 Mar 10:30 The Rectory and at 2 other homes"]
    expect mail_to("cat", since).last()?.body.lines()[2..].join(" ")
      == "https://app.example/homes https://app.example/call-outs https://app.example/ring-round"
  })
}

test "after mail has been down, an email has only what's still so, and the next waits 30 minutes" {
  play(() => {
    (Village { ann, tom_id, mill, .. }, _) = (village(), invited("cat", :coordinator))
    change_home(ann, mill, it => { it.tells_coordinators = true })
    _ = ann.send(Server.homes.add(details("The Barn", 2.30, [tom_id]), "7350"))
    read_gauge_at("tom", 2.10, at("10:00"))
    wait_until(at("10:20"))
    scenarios.set_peer("smtp", :down)
    read_gauge_at("tom", 2.30, at("11:00"))
    change_home(ann, mill, it => { it.tells_coordinators = false })
    run_until(at("11:10"))
    since = checkpoint()
    scenarios.set_peer("smtp", :ok)
    run_until(at("12:10"))
    expect help_sent("cat", since).is_empty()
    sent = mail_to("ann", since).filter(it => it.contains("Help is needed"))
    expect sent.size == 2
      and sent[0].contains("at Mill Cottage.")
      and sent[1].contains("at The Barn.")
    expect 30m <= sent_at(sent[1]) - sent_at(sent[0]) < 31m
  })
}

test "a home that comes to need help while an email is being sent isn't missed" {
  play(() => {
    (_, bo) = (village(), joined("bo"))
    read_gauge_at("tom", 2.10, at("10:00"))
    wait(1m)
    since = checkpoint()
    scenarios.set_peer("smtp", :slow(10s))
    _ = bo.send(Server.homes.add(details("The Forge", 1.90, []), "7350"))
    wait(2s)
    _ = bo.send(Server.homes.add(details("Weir House", 1.90, []), "7351"))
    run_until(at("10:40"))
    expect help_sent("bo", since) == ["1 Mar 10:01 The Forge", "1 Mar 10:31 Weir House"]
  })
}

test "a home that needs help is chased, even if the server crashes or loses power as it opens" {
  set_time_limit(2m)
  play(() => {
    (bo, tom) = (joined("bo"), warden("tom"))
    _ = bo.send(Server.homes.add(details("The Forge", 1.90, []), "7350"))
    since = checkpoint()
    simulate(only: [:crash, :power_loss], () => {
      _ = tom.post_call(Server.river.record(1.95, none))
      wait(1s)
    })

    wait(5m)
    is_open = bo.send(Server.homes.mine())[0].danger is not :clear
    expect help_sent("bo", since).is_empty() == not is_open
  })
}

test "if a report, a promise and time off come at once, nobody is chased for a home that's seen to" {
  play(() => {
    Village { ann, tom, mill, .. } = village()
    read_gauge(tom, [2.10])
    _ = simulate(only: [], () => tasks.map_index(3, i => match i {
      0 => tom.send(Server.reports.add(mill, :problem("It leaks")))
      1 => ann.send(Server.homes.see_to(mill, true))
      else => tom.send(Server.duty.go_off(day("03-03")))
    }))

    wait(1m)
    since = checkpoint()
    wait(1h)
    expect since.outgoing_calls("MAIL").is_empty()
      and not ann.send(Server.homes.mine())[0].needs_help
  })
}

// Gives the ids of the homes that this person is emailed about, if the change gave them a job.
pub fn send_any_queued(edit db: State, edit tx: Tx, person_id: Text) -> List<Text> {
  if HelpEmails {}.count_for(tx, person_id) == 0 { return [] }
  homes = untold(db, person_id, tx.now)
  note_sent(edit db, edit tx, person_id, homes)
  homes.map(it => it.home_id)
}
