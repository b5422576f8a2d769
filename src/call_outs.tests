import server/scenarios { anonymous, kill, start }
import ../share/levels
import ./homes
import ./main { play }
import ./people
import ./river
import ./helpers/accounts { id_of, joined, signed_in, warden }
import ./helpers/readings { read_gauge, strike_out_latest }
import ./helpers/times { march }
import ./helpers/villages { Village, ask_for_code, change_home, locked, not_trusted, village }

with scenarios

test "a code opens when a reading reaches the level, and locks after two in a row below it" {
  play(() => {
    Village { tom, mill, .. } = village()
    expect ask_for_code(tom, mill) == locked
    steps: List<(levels.Level, Text)> = [
      (1.99, locked),
      (2.00, "4821"),
      (1.99, "4821"),
      (2.10, "4821"),
      (1.50, "4821"),
      (1.99, locked),
    ]

    for (level, answer) in steps {
      read_gauge(tom, [level])
      expect ask_for_code(tom, mill) == answer
    }
  })
}

test "readings that are typed in late count from when they were taken" {
  play(() => {
    Village { tom, mill, .. } = village()
    steps: List<(levels.Level, Text, Text)> = [
      (2.20, "06:00", "4821"),
      (1.20, "04:00", "4821"),
      (1.30, "05:00", "4821"),  // Both of those were before the river rose.
      (1.80, "08:00", "4821"),
      (1.90, "07:00", locked),
      (2.50, "06:30", locked),  // That peak has passed.
      (2.05, "07:30", "4821"),  // The two low readings weren't in a row after all.
    ]

    for (level, taken_at, answer) in steps {
      tom.send(Server.river.record(level, march(1, taken_at)))
      expect ask_for_code(tom, mill) == answer
    }
  })
}

test "in a flood, a code stays shut to everyone whom its owner didn't choose" {
  play(() => {
    Village { ann, tom, mill, .. } = village()
    read_gauge(tom, [3.00])
    expect ask_for_code(warden("una"), mill) == not_trusted
    expect ask_for_code(signed_in("admin"), mill) == not_trusted
    expect ask_for_code(tom, "no such home") == not_trusted
    expect ask_for_code(joined("bo"), mill) == "Only a flood warden can do that."
    expect ask_for_code(ann, mill) == "Only a flood warden can do that."
    expect anonymous().send(Server.call_outs.reveal_code(mill)) fails e and e.kind is :signed_out
  })
}

test "a warden loses the code as soon as they're unticked or stood down, or the level is raised" {
  play(() => {
    Village { ann, tom, tom_id, mill } = village()
    read_gauge(tom, [2.20])
    change_home(ann, mill, home => { home.level = 2.21 })
    expect ask_for_code(tom, mill) == locked
    change_home(ann, mill, home => { home.level = 2.20 })
    expect ask_for_code(tom, mill) == "4821"
    change_home(ann, mill, home => home.warden_ids.clear())
    expect ask_for_code(tom, mill) == not_trusted
    change_home(ann, mill, home => home.warden_ids.push(tom_id))
    signed_in("admin").send(Server.people.set_role(tom_id, :householder))
    expect ask_for_code(tom, mill) == "Only a flood warden can do that."
  })
}

test "a warden whose account is disabled loses the code and the list at once" {
  play(() => {
    Village { tom, tom_id, mill, .. } = village()
    read_gauge(tom, [2.20])
    expect ask_for_code(tom, mill) == "4821"
    signed_in("admin").send(Server.people.set_disabled(tom_id, true))
    expect tom.send(Server.call_outs.reveal_code(mill)) fails e and e.kind is :signed_out
    expect tom.send(Server.call_outs.list()) fails e and e.kind is :signed_out
  })
}

test "the home of someone who is disabled is off the wardens' lists, and stays shut" {
  play(() => {
    (Village { tom, mill, .. }, admin) = (village(), signed_in("admin"))
    ann_id = id_of(admin, "ann")
    admin.send(Server.people.set_disabled(ann_id, true))
    since = scenarios.checkpoint()
    read_gauge(tom, [2.20, 2.30])
    expect tom.send(Server.call_outs.list()).is_empty() and ask_for_code(tom, mill) == not_trusted
    expect since.outgoing_calls("MAIL").is_empty()
    admin.send(Server.people.set_disabled(ann_id, false))
    expect ask_for_code(tom, mill) == "4821"
  })
}

test "a reading that's struck out counts for nothing, whether it was high or low" {
  play(() => {
    Village { tom, mill, .. } = village()
    read_gauge(tom, [1.40, 4.10])
    strike_out_latest(tom)
    expect ask_for_code(tom, mill) == locked
    read_gauge(tom, [2.10, 1.90, 0.21])
    strike_out_latest(tom)
    expect ask_for_code(tom, mill) == "4821"
  })
}

test "repeating an old request doesn't fetch the code again" {
  play(() => {
    Village { tom, mill, .. } = village()
    read_gauge(tom, [2.20])
    same_call = tom.with_header("idempotency-key", "k1")
    expect ask_for_code(same_call, mill) == "4821"
    expect same_call.send(Server.call_outs.reveal_code(mill)) fails e and e.code == "maybe_saved"
  })
}

test "a home stays open through a restart, and gives its newest code" {
  play(() => {
    Village { ann, tom, mill, .. } = village()
    read_gauge(tom, [2.20, 1.90])
    _ = ann.send(Server.homes.set_code(mill, "c 7350"))
    kill()
    start([])
    expect ask_for_code(tom, mill) == "C7350"
  })
}
