// What's sent once mail has been down for a while.
import server/scenarios { Checkpoint, checkpoint, wait }
import ./call_outs
import ./homes
import ./key_box
import ./main { play }
import ./helpers/accounts { signed_in, with_new_key }
import ./helpers/mailboxes { inbox, mail_to, one_home, scene_start, subjects }
import ./helpers/readings { read_gauge, strike_out }
import ./helpers/times { at }
import ./helpers/upgrades { disabled_owner_and_queued_alerts, play_upgrade }
import ./helpers/villages { Village, ask_for_code, locked, remove_home, village }

with scenarios

fn count_sent(name: Str, since: Checkpoint, words: Str) -> Int {
  mail_to(name, since).count(call => call.body.contains(words))
}

type Event = rises | falls | is_viewed | gets_new_code | is_removed
type Events = List<Event> where it.size <= 8

// Mill Cottage, as it really is.
type Truth {
  is_there: Bool = true,
  is_open: Bool = false,
  is_seen: Bool = false,
  viewings: Int = 0,
}

fn Truth.follow(edit self, village: Village, event: Event, new_code: key_box.Code) {
  Village { ann, tom, mill, .. } = village
  match event {
    :rises | :falls => {
      read_gauge(tom, if event is :rises { [2.10] } else { [1.90, 1.80] })
      @is_open = event is :rises
    }
    :is_viewed if @is_open and @is_there => {
      _ = ask_for_code(tom, mill)
      (@is_seen, @viewings) = (true, @viewings + 1)
    }
    :gets_new_code if @is_there => {
      _ = ann.send(Server.homes.set_code(mill, new_code))
      @is_seen = false
    }
    :is_removed if @is_there => {
      remove_home(ann, mill)
      @is_there = false
    }
    else => {}
  }
}

test "an email says only what's still true when it's sent, and each viewing gets one" (
  events: Events,
) {
  play(() => {
    it = village()
    scenarios.set_peer("smtp", :down, optional: true)
    var truth = Truth {}
    for i, event in [Event.rises] + events { truth.follow(it, event, "code {i}") }
    since = checkpoint()
    scenarios.set_peer("smtp", :ok, optional: true)
    wait(1h)

    Truth { is_there, is_open, is_seen, viewings } = truth
    expect (count_sent("tom", since, "has begun to threaten") > 0) == (is_there and is_open)
    expect (count_sent("ann", since, "can now see its code") > 0) == (is_there and is_open)
    expect count_sent("ann", since, "saw the code") == viewings

    unseen = count_sent("ann", since, "No warden has seen")
    seen = count_sent("ann", since, "a warden has seen")
    expect (if is_seen { unseen } else { seen }) == 0

    // An owner is told that it has locked, unless they've been on the board since.
    if not is_there or is_open {
      expect unseen + seen == 0
    } else if not events.has(:gets_new_code) {
      expect unseen + seen > 0
    }
  })
}

test "a call-out and a viewing are still sent after the relay has refused mail for a minute" {
  play(() => {
    Village { tom, mill, .. } = village()
    scenarios.set_peer("smtp", :status(550))
    read_gauge(tom, [2.10])
    _ = ask_for_code(tom, mill)
    wait(1m)
    since = checkpoint()
    scenarios.set_peer("smtp", :ok)
    wait(15m)
    expect count_sent("tom", since, "has begun to threaten") == 1
    expect count_sent("ann", since, "saw the code") == 1
  })
}

test "an email outlasts any trouble with the relay for a fortnight, and is then given up" {
  trouble = each(scenarios.PeerResponse.down, :drop, :status(452), :status(550), :status(553))
  (length, is_sent) = each((1h, true), (330h, true), (340h, false))
  play(() => {
    Village { tom, mill, .. } = village()
    read_gauge(tom, [2.10])
    wait(1m)
    scenarios.set_peer("smtp", trouble)
    _ = ask_for_code(tom, mill)
    wait(length)
    since = checkpoint()
    scenarios.set_peer("smtp", :ok, optional: true)
    wait(1h)
    expect count_sent("ann", since, "saw the code") == (if is_sent { 1 } else { 0 })
  })
}

test "emails to an address that's always refused don't hold up a call-out" {
  play(() => {
    Village { tom, mill, .. } = village()
    refusal = scenarios.Behavior { response: :status(550), path: "ann@example.com" }
    scenarios.set_peer_behavior("smtp", refusal)
    read_gauge(tom, [2.10])
    for _ in 0..20 { _ = ask_for_code(tom, mill) }
    read_gauge(tom, [1.90, 1.80])
    wait(2h)
    since = checkpoint()
    read_gauge(tom, [2.10])
    wait(10s)
    expect count_sent("tom", since, "has begun to threaten") == 1
    expect count_sent("ann", since, "can now see its code") == 0
  })
}

test "after an upgrade, queued alerts go if they're still true, and a disabled owner's home is shut" {
  is_still_open = each(true, false)
  play_upgrade(disabled_owner_and_queued_alerts, at("10:05"), is_mail_down: true, () => {
    tom = signed_in("tom")
    expect tom.send(Server.call_outs.list()).map(it => it.address) == ["Mill Cottage"]
    if not is_still_open { strike_out(with_new_key(tom), 2.10) }
    scenarios.set_peer("smtp", :ok)
    wait(20m)
    if is_still_open {
      expect subjects("ann", scene_start) == ["The river threatens your home"]
      expect inbox("tom", scene_start) == [one_home]
    } else {
      expect subjects("ann", scene_start) == ["Your key box code is locked again"]
      expect inbox("tom", scene_start).is_empty()
    }
  })
}
