import test_tabs { css }
import server/scenarios { anonymous, checkpoint }
import ./account
import ./main { play }
import ./people
import ./reset
import ./helpers/accounts { id_of, invited, mailed_code, signed_in, warden }

test "a coordinator invites a warden, demotes them, and disables them" with scenarios, test_tabs {
  play(() => {
    (office, since) = (signed_in("admin").open_tab("/account"), checkpoint())
    office.click("People")
    office.click("Invite someone")
    office.type("Their name", "ann")
    office.type("Their email", "ann@example.com")
    office.type("Their role", "warden")
    office.click("Invite")
    anonymous().send(Server.reset.set_password(mailed_code("ann", since), "a-password"))

    ann = signed_in("ann")
    expect ann.send(Server.account.me()).role is :warden
    office.click("Change ann@example.com")
    office.click("Make householder")
    expect ann.send(Server.account.me()).role is :householder
    office.click("Change ann@example.com")
    office.click("Disable")
    office.click("Disable them")
    expect ann.send(Server.account.me()) fails e and e.kind is :signed_out
  })
}

test "withdrawing an invitation ends its link, and frees its name" with scenarios, test_tabs {
  play(() => {
    (admin, since) = (signed_in("admin"), checkpoint())
    admin.send(Server.people.invite("Vic", "vic@example.com", :warden))
    (code, office) = (mailed_code("vic", since), admin.open_tab("/people"))
    office.click("Change vic@example.com")
    office.click("Withdraw invitation")
    expect office.texts(css("tbody td:first-child")) == ["Coordinator"]
    expect anonymous().send(Server.reset.set_password(code, "a-password")) fails e
      and e.message == "This link has been used or has expired."

    admin.send(Server.people.invite("Vic", "victor@example.com", :warden))
    expect admin.send(Server.people.list()).map(it => it.name) == ["Coordinator", "Vic"]
  })
}

test "a warden can't see the list of people, give a role or disable anyone" with scenarios {
  play(() => {
    (tom, (_, ann_id)) = (warden("tom"), invited("ann"))
    inviting = Server.people.invite("cy", "cy@example.com", :warden)
    expect tom.send(inviting) fails e and e.kind is :forbidden
    expect tom.send(Server.people.rename(ann_id, Edit.of("ann", "tom"))) fails e
      and e.kind is :forbidden
    expect tom.send(Server.people.list()) fails e and e.kind is :forbidden
    expect tom.send(Server.people.set_role(ann_id, :warden)) fails e and e.kind is :forbidden
    expect tom.send(Server.people.set_disabled(ann_id, true)) fails e and e.kind is :forbidden
  })
}

test "a coordinator can disable another, even the first, but not themselves" with scenarios {
  play(() => {
    ((ann, ann_id), first) = (invited("ann", :coordinator), signed_in("admin"))
    ann.send(Server.people.set_disabled(id_of(ann, "admin"), true))
    expect first.send(Server.people.list()) fails e and e.kind is :signed_out
    expect ann.send(Server.people.set_disabled(ann_id, true)) fails e and e.kind is :forbidden
  })
}

test "the first coordinator gives themselves a name, and is listed above the rest"
    with scenarios, test_tabs {
  play(() => {
    _ = (invited("ann"), warden("tom"))
    office = signed_in("admin").open_tab("/people")
    office.click("Change admin@example.com")
    expect not office.is_visible("Make warden")
    office.click("Rename")
    office.type("Their name", "Peg Archer")
    office.click("Save")
    expect office.texts(css("tbody td:first-child")) == ["Peg Archer", "tom", "ann"]
  })
}
