// The homes in a scene, and what their owners and wardens do about them.
import calls { Edit, Seen }
import server/scenarios { TestClient }
import ../../share/levels { Level }
import ../call_outs
import ../duty
import ../homes
import ../people
import ../reports
import ../state { Address, HomeDetails, News }
import ./accounts { id_of, invited, joined, signed_in }
import ./times { day, run_until, wait_until }

// Ann's Mill Cottage is threatened at 2.00 m, has the code 4821, and trusts Tom.
pub data Village { ann: TestClient, tom: TestClient, tom_id: Text, mill: Text }

pub fn village() -> Village {
  (ann, (tom, tom_id)) = (joined("ann"), invited("tom", :warden))
  mill = add_mill_cottage(ann, [tom_id])
  Village { ann, tom, tom_id, mill }
}

// Ann's Mill Cottage trusts Una as well as Tom.
pub fn village_with_una() -> (Village, TestClient) {
  (it, (una, una_id)) = (village(), invited("una", :warden))
  change_home(it.ann, it.mill, home => home.warden_ids.push(una_id))
  (it, una)
}

// ## Homes

pub fn details(address: Address, level: Level, warden_ids: List<Text>) -> HomeDetails {
  HomeDetails { address, level, directions: "The box is behind the water butt.", warden_ids }
}

// A home with "If nobody goes, tell the coordinators" ticked.
pub fn ticked(address: Address, level: Level, warden_ids: List<Text>) -> HomeDetails {
  HomeDetails { ..details(address, level, warden_ids), tells_coordinators: true }
}

// Adds a home whose level is 2.00 m and whose code is 4821, and returns its id.
pub fn add_mill_cottage(owner: TestClient, warden_ids: List<Text>) -> Text {
  owner.send(Server.homes.add(details("Mill Cottage", 2.00, warden_ids), "4821"))
}

pub fn change_home(owner: TestClient, id: Str, make_change: fn(edit HomeDetails)) {
  seen = owner.send(Server.homes.one(id)).details
  var changed = copy seen
  make_change(edit changed)
  _ = owner.send(Server.homes.update(id, Edit.of(seen, changed)))
}

pub fn first_home_id(owner: TestClient) -> Text { copy owner.send(Server.homes.mine())[0].home.id }

pub fn remove_home(owner: TestClient, id: Str) {
  owner.send(Server.homes.remove(Seen.of(owner.send(Server.homes.one(id)))))
}

// ## Wardens

// Returns the code, or else the refusal.
pub fn ask_for_code(caller: TestClient, home_id: Str) -> Text {
  caller.send(Server.call_outs.reveal_code(home_id)) catch refusal { refusal.message }
}

pub const locked = "The river doesn't threaten that home now, so it's locked."
pub const not_trusted = "That home isn't on your list. Its owner may have changed their wardens."

pub fn report_at(name: Str, home_id: Text, news: News, made_at: Moment) {
  run_until(made_at)
  signed_in(name).send(Server.reports.add(home_id, news))
}

// The ways that a warden can stop being on duty for Mill Cottage. Only the first leaves them its
// code.
pub type Absence = off_duty | unticked | stood_down | disabled

pub fn set_absent(village: Village, name: Str, absence: Absence, is_absent: Bool) {
  admin = signed_in("admin")
  id = id_of(admin, name)
  match absence {
    :off_duty if is_absent => signed_in(name).send(Server.duty.go_off(day("03-03")))
    :off_duty => signed_in(name).send(Server.duty.come_back())
    :unticked => change_home(signed_in("ann"), village.mill, home => {
      if is_absent { home.warden_ids.retain(it => it != id) } else { home.warden_ids.push(id) }
    })
    :stood_down =>
      admin.send(Server.people.set_role(id, if is_absent { :householder } else { :warden }))
    :disabled => admin.send(Server.people.set_disabled(id, is_absent))
  }
}

// ## Needing help

// Waits until just after that time, and gives the addresses of their homes that need help.
pub fn needing_help(owner: Str, time: Moment) -> List<Text> {
  wait_until(time + 5s)
  listed = signed_in(owner).send(Server.homes.mine())
  listed.filter(it => it.needs_help).map(it => it.home.details.address)
}

// Ann's Mill Cottage needs help from that time, and didn't a minute before.
pub fn expect_need_from(time: Moment) {
  expect needing_help("ann", time - 1m).is_empty()
  expect needing_help("ann", time) == ["Mill Cottage"]
}
