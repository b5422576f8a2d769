import tasks
import time
import server/scenarios { TestClient, anonymous, kill, start, wait }
import ./main { play }
import ./helpers/accounts { joined, signed_in, warden }
import ./helpers/readings { strike_out_latest }
import ./helpers/times { at, march }

with scenarios

fn levels_listed(client: TestClient) -> List<Text> {
  client.send(Server.river.readings(:week)).map(reading => "{reading.level}")
}

test "readings are listed by when they were taken, and not by when they were typed" {
  play(() => {
    tom = warden("tom")
    tom.send(Server.river.record(1.20, march(1, "08:00")))
    tom.send(Server.river.record(1.50, none))
    tom.send(Server.river.record(1.10, march(1, "07:00")))
    expect levels_listed(joined("ann")) == ["1.10", "1.20", "1.50"]
  })
}

test "only a warden can record a reading" {
  play(() => {
    recording = each(
      Server.river.record(1.20, none),
      Server.river.record_now(1.20, march(1, "09:00")),
      Server.river.send_again(1.20, 5m),
    )

    expect joined("ann").send(recording) fails e and e.message == "Only a flood warden can do that."
    expect anonymous().send(recording) fails e and e.kind is :signed_out
  })
}

test "a reading can't be for the future, or for over 30 days ago" {
  play(() => {
    tom = warden("tom")
    expect tom.send(Server.river.record(1.20, march(1, "09:30"))) fails e
      and e.message.starts_with("That time hasn't come yet.")
    expect tom.send(Server.river.record(1.20, march(1, "08:00") - 720h)) fails e
      and e.message.starts_with("That's over 30 days ago.")
    tom.send(Server.river.record(1.20, march(1, "10:00") - 720h))
  })
}

test "a reading counts from its press by the server's clock, whatever the phone's says" {
  play(() => {
    tom = warden("tom")
    tom.send(Server.river.record_now(1.20, march(20, "12:00"), age: 45m))
    expect tom.send(Server.river.latest())?.taken_at == march(1, "08:15")
    for age in [-5m, 721h, Duration.from_ms(1 << 52)] {
      expect tom.send(Server.river.record_now(1.20, Clock.now(), age: age)) fails e
        and e.kind is :invalid
    }
  })
}

test "a page from before record_now took an age still records a reading for now" {
  play(() => {
    tom = warden("tom")
    body = `{"level":1.20,"_pressed_at":"2027-03-01T08:00:00Z"}`
    expect tom.post("/_calls/river/record_now", body).status() == 200
    expect tom.send(Server.river.latest())?.taken_at == at("09:00")
  })
}

test "when three wardens record the same minute at once, it counts as one reading" {
  play(() => {
    wardens = ["tom", "una", "val"].map(name => warden(name))
    replies = tasks.map_index(3, i => {
      wardens[i].post_call(Server.river.record(1.20, march(1, "08:00") + 15s * i))
    })

    expect replies.count(reply => reply.status() == 200) == 1
    expect replies.count(
      reply => reply.contains("has already recorded 1.20 m for Mon 1 Mar, 08:00")
    ) == 2
  })
}

test "a time that's a fraction of a millisecond later is still the same minute" {
  play(() => {
    tom = warden("tom")
    tom.send(Server.river.record(1.20, march(1, "08:00")))
    expect tom.send(Server.river.record(1.20, time.parse("2027-03-01T08:00:00.000500Z"))) fails e
      and e.message.starts_with("tom has already recorded")
  })
}

test "a reading is saved once, even if it's sent again after the server is killed" {
  play(() => {
    tom = warden("tom")
    same_call = tom.with_header("idempotency-key", "k1")
    same_call.send(Server.river.record(1.20, none))
    kill()
    wait(2m)
    start([])
    same_call.send(Server.river.record(1.20, none))
    expect levels_listed(tom) == ["1.20"]
  })
}

test "only its warden or a coordinator is offered to strike out a reading, and only they can" {
  play(() => {
    tom = warden("tom")
    callers = [
      (joined("ann"), false),
      (warden("una"), false),
      (signed_in("admin"), true),
      (copy tom, true),
    ]
    for (caller, is_allowed) in callers {
      wait(1m)
      tom.send(Server.river.record(1.20, none))
      expect caller.send(Server.river.readings(:week)).last()?.may_strike_out == is_allowed
      expect (strike_out_latest(caller) fails e and e.kind is :forbidden) != is_allowed
    }
  })
}

test "a screen that's behind can't strike out the correction in place of the mistake" {
  play(() => {
    tom = warden("tom")
    tom.send(Server.river.record(4.10, march(1, "08:00")))
    mistake = copy tom.send(Server.river.readings(:week))[0]
    strike_out_latest(tom)
    tom.send(Server.river.record(1.40, march(1, "08:00")))
    expect signed_in("admin").send(Server.river.strike_out(mistake.taken_at, mistake.id)) fails e
      and e.message == "That reading has already been struck out."
    expect tom.send(Server.river.latest())?.level == 1.40
  })
}
