// A home stays open if the readings stop, so the river may come back to one that never locked.
import server/scenarios { Checkpoint, checkpoint, wait }
import ../share/levels { Level }
import ./account { joined, signed_in }
import ./alerts { inbox, one_home }
import ./call_outs { Village, ask_for_code, village_with_una }
import ./homes { details }
import ./main { march, play, wait_until }
import ./people { warden }
import ./river { read_gauge_at }
import ./viewings

with scenarios

fn threat_to(address: Str, level: Str) -> Text {
  "The river has reached {level}, so the wardens you chose for {address} can now see its code."
}

// Waits until that time for Una to record the level, and returns the point just before she does.
fn after_reading(level: Level, taken_at: Moment) -> Checkpoint {
  wait_until(taken_at)
  since = checkpoint()
  signed_in("una").send(Server.river.record(level, none))
  wait(10s)
  since
}

test "a second flood calls the wardens and tells the owner, though the home never locked" {
  play(() => {
    ((Village { mill, .. }, una), _) = (village_with_una(), warden("vic"))
    una.send(Server.river.record(2.10, march(1, "08:00")))
    read_gauge_at("una", 1.90, march(1, "20:00"))

    since = after_reading(2.40, march(20, "10:00"))
    expect inbox("tom", since) == [one_home] and inbox("una", since) == [one_home]
    expect inbox("ann", since) == [threat_to("Mill Cottage", "2.00 m")]
    expect inbox("vic", since).is_empty()
    expect after_reading(2.45, march(20, "11:00")).outgoing_calls("MAIL").is_empty()

    // It's still the same threat.
    expect ask_for_code(signed_in("tom"), mill) == "4821"
    opened_by = signed_in("ann").send(Server.viewings.mine())[0].readings.opened_by
    expect opened_by?.level == 2.10 and opened_by?.taken_at == march(1, "08:00")
  })
}

test "a second flood is over seven days after the last, and counts with homes that just opened" {
  play(() => {
    (Village { tom_id, .. }, _) = village_with_una()
    _ = joined("bo").send(Server.homes.add(details("The Forge", 2.30, [tom_id]), "7350"))
    _ = after_reading(2.10, march(1, "10:00"))
    expect after_reading(2.20, march(8, "10:00")).outgoing_calls("MAIL").is_empty()
    expect after_reading(1.90, march(20, "10:00")).outgoing_calls("MAIL").is_empty()

    since = after_reading(2.30, march(20, "11:00"))
    expect inbox("tom", since) == ["The river has begun to threaten 2 homes that trust you."]
    expect inbox("una", since) == [one_home]
    expect inbox("ann", since) == [threat_to("Mill Cottage", "2.00 m")]
    expect inbox("bo", since) == [threat_to("The Forge", "2.30 m")]
  })
}
