import tasks
import server/scenarios { TestClient, anonymous, kill, start, wait }
import ./account { joined }
import ./main { march, play }
import ./people { warden }

with scenarios

fn levels_listed(client: TestClient) -> List<Text> {
  client.send(Server.river.readings(:week)).map(reading => "{reading.level}")
}

test "readings are listed by when they were taken, and not by when they were typed" {
  play(() => {
    tom = warden("tom")
    tom.send(Server.river.record(1.20, march(1, "08:00")))
    tom.send(Server.river.record(1.50, none))
    tom.send(Server.river.record(1.10, march(1, "07:00")))
    expect levels_listed(joined("ann")) == ["1.10", "1.20", "1.50"]
  })
}

test "only a warden can record a reading" {
  play(() => {
    recording = Server.river.record(1.20, none)
    expect joined("ann").send(recording) fails e and e.message == "Only a flood warden can do that."
    expect anonymous().send(recording) fails e and e.kind is :signed_out
  })
}

test "a reading can't be for the future, or for over 30 days ago" {
  play(() => {
    tom = warden("tom")
    expect tom.send(Server.river.record(1.20, march(1, "09:30"))) fails e
      and e.message.starts_with("That time hasn't come yet.")
    expect tom.send(Server.river.record(1.20, march(1, "08:00") - 720h)) fails e
      and e.message.starts_with("That's over 30 days ago.")
    tom.send(Server.river.record(1.20, march(1, "10:00") - 720h))
  })
}

test "when three wardens record the same minute at once, it counts as one reading" {
  play(() => {
    wardens = ["tom", "una", "val"].map(name => warden(name))
    replies = tasks.map_index(3, i => {
      wardens[i].post_call(Server.river.record(1.20, march(1, "08:00") + 15s * i))
    })

    expect replies.count(reply => reply.status() == 200) == 1
    expect replies.count(
      reply => reply.contains("has already recorded 1.20 m for Mon 1 Mar, 08:00")
    ) == 2
  })
}

test "a reading is saved once, even if it's sent again after the server is killed" {
  play(() => {
    tom = warden("tom")
    same_call = tom.with_header("idempotency-key", "k1")
    same_call.send(Server.river.record(1.20, none))
    kill()
    wait(2m)
    start([])
    same_call.send(Server.river.record(1.20, none))
    expect levels_listed(tom) == ["1.20"]
  })
}
