import server/scenarios { anonymous }
import ./main { play }
import ./people
import ./wardens
import ./helpers/accounts { id_of, invited, joined, signed_in }
import ./helpers/villages { add_mill_cottage, change_home, details }

with scenarios

test "nobody else can open, change or remove a home, even its warden or a coordinator" {
  play(() => {
    (ann, (tom, tom_id)) = (joined("ann"), invited("tom", :warden))
    id = add_mill_cottage(ann, [tom_id])
    seen = ann.send(Server.homes.one(id))
    for other in [joined("bo"), tom, signed_in("admin")] {
      lowering = Edit.of(seen.details, HomeDetails { ..seen.details, level: 0 })
      expect other.send(Server.homes.mine()).is_empty()
      expect other.send(Server.homes.one(id)) fails e and e.kind is :not_found
      expect other.send(Server.homes.update(id, lowering)) fails e and e.kind is :not_found
      expect other.send(Server.homes.set_code(id, "4821")) fails e and e.kind is :not_found
      expect other.send(Server.homes.remove(Seen.of(seen))) fails e and e.kind is :not_found
    }

    expect ann.send(Server.homes.one(id)) == seen
  })
}

test "only other people who are serving as wardens are offered, and only they can be chosen" {
  play(() => {
    (admin, (tom, tom_id)) = (signed_in("admin"), invited("tom", :warden))
    ((_, una_id), (_, bo_id)) = (invited("una", :warden), invited("bo"))
    admin.send(Server.people.set_disabled(una_id, true))
    admin.send(Server.people.invite("val", "val@example.com", :warden))
    expect tom.send(Server.wardens.others()).map(it => it.name) == ["Coordinator"]

    for id in [una_id, bo_id, id_of(admin, "val"), "nobody"] {
      expect add_mill_cottage(tom, [id]) fails e and e.message.contains("no longer a warden")
    }

    expect add_mill_cottage(tom, [tom_id]) fails e and e.message.contains("other than yourself")
    expect anonymous().send(Server.wardens.others()) fails e and e.kind is :signed_out
  })
}

test "a warden who has stood down doesn't hold up a change of level" {
  play(() => {
    (ann, (_, tom_id)) = (joined("ann"), invited("tom", :warden))
    id = add_mill_cottage(ann, [tom_id])
    signed_in("admin").send(Server.people.set_role(tom_id, :householder))
    change_home(ann, id, home => { home.level = 1.80 })
    expect ann.send(Server.homes.one(id)).details.level == 1.80
  })
}

test "a screen that's behind can't bring back a warden, or remove a home that has changed" {
  play(() => {
    (ann, (_, tom_id)) = (joined("ann"), invited("tom", :warden))
    id = add_mill_cottage(ann, [tom_id])
    seen = ann.send(Server.homes.one(id))
    change_home(ann, id, home => home.warden_ids.clear())
    late = Edit.of(seen.details, HomeDetails { ..seen.details, level: 1.80 })
    expect ann.send(Server.homes.update(id, late)) fails e and e.code == "changed_elsewhere"
    expect ann.send(Server.homes.remove(Seen.of(seen))) fails e and e.code == "changed_elsewhere"
  })
}

test "typing the saved code again changes nothing, however it's spaced" {
  play(() => {
    ann = joined("ann")
    id = add_mill_cottage(ann, [])
    expect ann.send(Server.homes.set_code(id, "48 21 ")) is :unchanged
    expect ann.send(Server.homes.set_code(id, "c75")) is :saved
    expect ann.send(Server.homes.set_code(id, "C75")) is :unchanged
  })
}

test "a code that has nothing to see in it is refused" {
  play(() => {
    ann = joined("ann")
    id = add_mill_cottage(ann, [])
    expect ann.send(Server.homes.set_code(id, "\u{200b}")) fails e and e.kind is :invalid
    expect ann.send(Server.homes.add(details("The Barn", 2.00, []), "\u{200b}")) fails e
      and e.kind is :invalid
  })
}

test "a blank Braille character is no code, and an accent by itself is refused" {
  (code, refusal) = each(
    (Code("\u{2800}"), "Enter a code of up to 20 characters."),
    (Code("12´34"), "Use just the digits, letters and signs that are on the box."),
  )

  play(() => {
    ann = joined("ann")
    id = add_mill_cottage(ann, [])
    expect ann.send(Server.homes.set_code(id, code)) fails e and e.message == refusal
    expect ann.send(Server.homes.set_code(id, "4821")) is :unchanged
  })
}

test "an account can have five homes, and no more" {
  play(() => {
    ann = joined("ann")
    for _ in 0..5 { _ = add_mill_cottage(ann, []) }
    expect add_mill_cottage(ann, []) fails e and e.message == "One account can have up to 5 homes."
    _ = add_mill_cottage(joined("bo"), [])
  })
}
