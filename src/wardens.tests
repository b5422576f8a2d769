// Owners choose and check wardens by name, so no two may be given the same one.
import calls { Edit }
import tasks
import test_tabs
import server/scenarios { TestClient, anonymous, checkpoint, wait }
import ./account
import ./main { play }
import ./people { Person }
import ./roles { Role }
import ./viewings
import ./helpers/accounts { id_of, invited, mailed_code, rename, signed_in, warden, with_new_key }
import ./helpers/screens { readings_shown }
import ./helpers/times { at }
import ./helpers/upgrades { play_upgrade, wardens_sharing_a_name }
import ./helpers/villages { ask_for_code, first_home_id }

with scenarios

fn is_about_name(refusal: calls.CallError) -> Bool { refusal.message.contains("their street") }

test "a warden can't be renamed or invited under another's name, even a disabled one's" {
  is_disabled = each(false, true)
  play(() => {
    ((_, tom_id), _, admin) = (invited("tom", :warden), warden("una"), signed_in("admin"))
    if is_disabled { admin.send(Server.people.set_disabled(tom_id, true)) }
    since = checkpoint()
    expect rename("una", "una", "t om") fails e and is_about_name(e)
    expect admin.send(Server.people.invite("TOM", "vic@example.com", :warden)) fails e
      and is_about_name(e)
    rename("tom", "tom", "TOM")

    wait(1m)
    expect since.outgoing_calls("MAIL").is_empty()
    expect admin.send(Server.people.list()).map(it => it.name) == ["Coordinator", "TOM", "una"]
  })
}

test "a householder can join under a warden's name, but isn't appointed until it's changed"
    with test_tabs {
  play(() => {
    (_, since) = (warden("tom"), checkpoint())
    _ = anonymous().post_call(Server.account.join("Tom", "bo@example.com", "a-password", none))
    code = mailed_code("bo", since)
    anonymous().send(Server.account.join("Tom", "bo@example.com", "a-password", code))

    (bo, office) = (signed_in("bo"), signed_in("admin").open_tab("/people"))
    office.click("Change bo@example.com")
    office.click("Make warden")
    expect bo.send(Server.account.me()).role is :householder
    expect office.screen().contains("Add their street")

    office.click("Change bo@example.com")
    office.click("Rename")
    office.type("Their name", "Tom (Mill Lane)")
    office.click("Save")
    office.click("Change bo@example.com")
    office.click("Make warden")
    expect bo.send(Server.account.me()).role is :warden
  })
}

test "when coordinators give one name to three people at once, only one of them gets it" {
  play(() => {
    ((_, una_id), (_, bo_id)) = (invited("una", :warden), invited("bo"))
    (admin, (cat, _)) = (signed_in("admin"), invited("cat", :coordinator))
    rename("bo", "bo", "Tom")
    replies = simulate(only: [], () => tasks.map_index(3, i => match i {
      0 => admin.post_call(Server.people.rename(una_id, Edit.of("una", "Tom")))
      1 => cat.post_call(Server.people.set_role(bo_id, :warden))
      else => cat.post_call(Server.people.invite("Tom", "vic@example.com", :warden))
    }))

    expect replies.count(reply => reply.contains("their street")) == 2
    everyone = admin.send(Server.people.list())
    expect everyone.count(it => it.name == "Tom" and it.role is :warden) == 1
  })
}

test "wardens who already share a name carry on, and their viewing reads as it did" with test_tabs {
  play_upgrade(wardens_sharing_a_name, at("09:00"), () => {
    (ann, admin) = (signed_in("ann"), signed_in("admin"))
    expect readings_shown(ann) == ["Opened by 2.10 m (Mon 1 Mar, 06:00)"]
    expect ann.send(Server.viewings.mine()).map(it => it.warden) == ["Tom"]
    mill = first_home_id(ann)
    for name in ["tom", "una"] {
      expect ask_for_code(with_new_key(signed_in(name)), mill) == "4821"
      promotion = Server.people.set_role(id_of(admin, name), :coordinator)
      with_new_key(admin).send(promotion)
    }

    again = Server.people.invite("Tom", "vic@example.com", :warden)
    with_new_key(admin).send(again)
  })
}

test "a coordinator who is added at start-up may have another's name" {
  play_upgrade(wardens_sharing_a_name, at("09:00"), admin: "peg", () => {
    everyone = signed_in("peg").send(Server.people.list())
    expect everyone.count(it => it.name == "Coordinator" and it.role is :coordinator) == 2
  })
}

// ## A plain model of which changes are refused

// Names with the same number differ only in capitals and spaces.
table Name    | typed: Str          | number: Int {
  tom         | "Tom"               | 1
  spaced_tom  | " t  OM"            | 1
  hidden_tom  | "T\u{a0}o\u{200b}m" | 1
  blank_tom   | "Tom\u{2800}"       | 1
  tom_of_mill | "Tom (Mill Lane)"   | 2
  zoe         | "Zoë"               | 3
  capital_zoe | "ZO\u{cb}"          | 3
  ann         | "ann"               | 4
  coordinator | "Coordinator"       | 5
}

fn number_of(name: Str) -> Int {
  Name.all.first_where(it => it.typed == name)?.number else panic("that name isn't in the table")
}

type Account = ann | tom | una | vic | wes
type Change = invite(Name, Role) | rename(Name) | set_role(Role) | set_disabled(Bool)
type Changes = List<(Account, Change)> where it.size <= 30

// Each pair of wardens or coordinators who have one name, with that name's number.
fn namesakes(everyone: [Person]) -> List<(Text, Text, Int)> {
  wardens = everyone.filter(it => it.role is not :householder)
  wardens.flat_map(
    one => wardens
      .filter(other => other.email != one.email and number_of(other.name) == number_of(one.name))
      .map(other => (copy one.email, copy other.email, number_of(one.name)))
  )
}

fn make_change(admin: TestClient, person: Person, change: Change) {
  match change {
    :invite(name, role) => admin.send(Server.people.invite(name.typed, person.email, role))
    :rename(name) =>
      _ = admin.send(Server.people.rename(person.id, Edit.of(person.name, name.typed)))
    :set_role(role) => admin.send(Server.people.set_role(person.id, role))
    :set_disabled(is_disabled) => admin.send(Server.people.set_disabled(person.id, is_disabled))
  }
}

// What they'd be after the change, or none if it makes no sense for them.
fn changed(person: Person, change: Change) -> Person? {
  match change {
    :invite(name, role) if person.is_invited and not person.is_disabled => Person {
      ..person,
      name: name.typed,
      role,
    }
    :rename(name) if not person.id.is_empty() => Person { ..person, name: name.typed }
    :set_role(role) if not person.id.is_empty() => Person { ..person, role }
    :set_disabled(is_disabled) if not person.id.is_empty() => Person { ..person, is_disabled }
    else => none
  }
}

fn not_yet_invited(email: Str) -> Person {
  Person {
    id: "",
    name: "ann",
    email,
    role: :householder,
    is_invited: true,
    is_disabled: false,
    may_change: true,
  }
}

test "a change is refused exactly when it would make two wardens share a name anew" (
  changes: Changes,
) {
  play_upgrade(wardens_sharing_a_name, at("09:00"), () => {
    admin = signed_in("admin")
    for (account, change) in changes {
      (everyone, email) = (admin.send(Server.people.list()), "{account.name}@example.com")
      person = everyone.first_where(it => it.email == email) else not_yet_invited(email)
      wanted = changed(person, change) else continue
      afterwards = everyone.filter(it => it.email != email) + [wanted]
      is_clash = namesakes(afterwards).any(pair => not namesakes(everyone).has(pair))

      caller = with_new_key(admin)
      if is_clash {
        expect make_change(caller, person, change) fails e and is_about_name(e)
        expect admin.send(Server.people.list()) == everyone
      } else {
        make_change(caller, person, change)
      }
    }
  })
}
