import calls { Edit }
import server/access_test { Customer }
import server/scenarios { Reply, TestClient, anonymous }
import server/two_worlds
import ./call_outs
import ./duty
import ./homes
import ./key_box { Code }
import ./main { play }
import ./people
import ./reports
import ./ring_round
import ./river
import ./state { HomeDetails }
import ./helpers/accounts { id_of, invited, joined, signed_in, warden }
import ./helpers/readings { read_gauge }
import ./helpers/times { day, march }
import ./helpers/villages { details, ticked }

// This fails if a user can see or change what's another's, or use what's only for staff. It finds
// each export by itself. What the app is meant to share is listed here.
test "each route keeps users apart" with scenarios {
  set_time_limit(5m)
  access_test.run(play, set_up_users, [
    :shared("/_calls/account/join"),
    :shared("/_calls/reset/*"),
    :shared("/_calls/wardens/others"),
    // Anyone may choose any.
    :shared_input("/_calls/homes/add /_calls/homes/update", "warden_ids"),
    :shared("/_calls/river/gauge"),
    :shared("/_calls/river/latest"),
    :shared("/_calls/river/readings"),
    :shared_reply(recording),  // A refusal names the warden who has that minute.

    // The same request can't work twice for these, so river.tests tries who may send them.
    :untested("/_calls/river/record /_calls/river/record_now /_calls/river/strike_out"),

    // A date can't have a user's name in it, so a test below shows that nobody else learns it.
    :untested("/_calls/duty/last_day_off"),
  ])
}

// The test above lets a `:shared` route send anything. The rest play a scene twice, changing only
// a secret, and fail if any route then sends an outsider something different.
test "only a coordinator can tell what someone's email address is" with scenarios {
  set_time_limit(5m)
  two_worlds.run(play, worlds => {
    (admin, (bo, _)) = (signed_in("admin"), invited("bo"))
    _ = worlds.secretly_either(
      owner: admin,
      outsiders: [bo, anonymous()],
      () => admin.post_call(Server.people.invite("Ann", "ann@example.com", :householder)),
      () => admin.post_call(Server.people.invite("Ann", "amy@example.com", :householder)),
    )

    for caller in [admin, bo, anonymous()] { name_gauge(caller) }
  })
}

test "nobody else can tell where a home is or what its level is, even in a flood" with scenarios {
  set_time_limit(5m)
  two_worlds.run(play, worlds => {
    (ann, (tom, tom_id)) = (joined("ann"), invited("tom", :warden))
    outsiders = [joined("bo"), warden("una"), signed_in("admin")]
    read_gauge(tom, [2.20])
    added = worlds.secretly_either(
      owner: ann,
      outsiders: outsiders,
      () => ann.post_call(Server.homes.add(details("Mill Cottage", 2.00, [tom_id]), "4821")),
      () => ann.post_call(Server.homes.add(details("The Old Barn", 2.10, [tom_id]), "7350")),
    )

    for outsider in outsiders {
      guess_code(outsider, added)
      name_gauge(outsider)
      record_readings(outsider)
    }
  })
}

test "until the river rises, a chosen warden can't tell a home's code or directions"
    with scenarios {
  set_time_limit(5m)
  two_worlds.run(play, worlds => {
    (ann, (tom, tom_id)) = (joined("ann"), invited("tom", :warden))
    read_gauge(tom, [1.99])
    mill = details("Mill Cottage", 2.00, [tom_id])
    added = worlds.secretly_either(
      owner: ann,
      outsiders: [tom],
      () => ann.post_call(Server.homes.add(HomeDetails { ..mill, directions: "Porch" }, "4821")),
      () => ann.post_call(Server.homes.add(HomeDetails { ..mill, directions: "Shed" }, "7350")),
    )

    guess_code(tom, added)
    record_readings(tom)
  })
}

test "in a flood, a chosen warden can't tell a home's code except by revealing it" with scenarios {
  set_time_limit(5m)
  two_worlds.run(play, except: ["POST /_calls/call_outs/reveal_code"], worlds => {
    (ann, (tom, tom_id)) = (joined("ann"), invited("tom", :warden))
    read_gauge(tom, [2.10])
    added = worlds.secretly_either(
      owner: ann,
      outsiders: [tom],
      () => add_with_code(ann, tom_id, "4821"),
      () => add_with_code(ann, tom_id, "7350"),
    )

    guess_code(tom, added)
    record_readings(tom)
  })
}

test "a coordinator can't tell the code or directions of a ticked home that needs help"
    with scenarios {
  set_time_limit(5m)
  two_worlds.run(play, worlds => {
    (ann, admin, tom) = (joined("ann"), signed_in("admin"), warden("tom"))
    read_gauge(tom, [2.10])
    mill = ticked("Mill Cottage", 2.00, [])
    added = worlds.secretly_either(
      owner: ann,
      outsiders: [admin],
      () => ann.post_call(Server.homes.add(HomeDetails { ..mill, directions: "Porch" }, "4821")),
      () => ann.post_call(Server.homes.add(HomeDetails { ..mill, directions: "Shed" }, "7350")),
    )

    expect admin.send(Server.ring_round.list()).size == 1
    _ = admin.post_call(Server.people.withdraw(id_of(admin, "ann")))
    guess_code(admin, added)
    name_gauge(admin)
    record_readings(admin)
  })
}

test "nobody else can tell when a warden's time off ends" with scenarios {
  set_time_limit(5m)
  two_worlds.run(play, worlds => {
    (ann, (tom, tom_id)) = (joined("ann"), invited("tom", :warden))
    _ = ann.send(Server.homes.add(ticked("Mill Cottage", 2.00, [tom_id]), "4821"))
    read_gauge(tom, [2.10])
    outsiders = [ann, warden("una"), signed_in("admin")]
    _ = worlds.secretly_either(
      owner: tom,
      outsiders: outsiders,
      () => tom.post_call(Server.duty.go_off(day("03-03"))),
      () => tom.post_call(Server.duty.go_off(day("05-30"))),
    )

    for outsider in outsiders {
      name_gauge(outsider)
      record_readings(outsider)
    }
  })
}

// An owner has to be able to tell the two worlds apart, and can't see their own code. So this also
// adds a home that has it as its address.
fn add_with_code(owner: TestClient, warden_id: Text, code: Code) -> Reply {
  _ = owner.send(Server.homes.add(details("{code} Mill Lane", 9.00, []), code))
  owner.post_call(Server.homes.add(details("Mill Cottage", 2.00, [warden_id]), code))
}

// An owner is told if they type the code that's saved, or offer to see to a home that's locked, so
// nobody else must get that far.
fn guess_code(outsider: TestClient, added: Reply) {
  _ = outsider.post_call(Server.homes.set_code(added.text_at(""), "4821"))
  _ = outsider.post_call(Server.homes.see_to(added.text_at(""), true))
}

// two_worlds can't make up this call by itself.
fn name_gauge(caller: TestClient) {
  _ = caller.post_call(Server.river.name_gauge(Edit.of("", "Mill Bridge")))
}

// It can't make up these either.
fn record_readings(caller: TestClient) {
  scenarios.wait(1m)
  _ = caller.post_call(Server.river.record_now(1.50, march(1, "09:00")))
  _ = caller.post_call(Server.river.send_again(1.50, 1h))
}

const recording = "/_calls/river/record /_calls/river/record_now /_calls/river/send_again"

const only_for_wardens = "/_calls/call_outs/* /_calls/reports/add /_calls/reports/take_back /_calls/river/strike_out /_calls/duty/go_off /_calls/duty/come_back {recording}"

// This is called for each of two users, on one server. If the test can't make an export work, it
// prints a line to add here, and a release waits for that.
fn set_up_users(name: Str) -> Customer {
  (user, signed_out, admin) = (joined(name), joined("old-{name}"), signed_in("admin"))
  expect signed_out.post("/_calls/sign_out", "").status() == 204
  ((tom, tom_id), (leaver, leaver_id)) =
    (invited("warden-{name}", :warden), invited("left-{name}", :warden))
  trusting = ticked("{name} cottage", 2.00, [tom_id, leaver_id])
  home_id = user.send(Server.homes.add(trusting, "{name}-4821"))

  // With both of its wardens off duty, the home needs help at once.
  for it in [copy tom, copy leaver] { it.send(Server.duty.go_off(day("03-03"))) }
  read_gauge(tom, [2.20])
  _ = tom.send(Server.call_outs.reveal_code(home_id))
  tom.send(Server.reports.add(home_id, :problem("{name}'s door won't lock")))
  Customer {
    people: [copy user, tom],
    staff: [copy admin],
    staff_only: ["/_calls/people/*", "/_calls/ring_round/*", "/_calls/river/name_gauge"],
    refused: [(signed_out, "/_calls/account/me"), (user, only_for_wardens)],
    leavers: [(leaver, admin.new_call(Server.people.set_disabled(leaver_id, true)))],
  }
}
