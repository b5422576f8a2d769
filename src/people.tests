import test_tabs { open_tab }
import server/scenarios { TestClient, anonymous, checkpoint }
import ./account { mailed_code, signed_in }
import ./main { play }
import ./people
import ./reset
import ./roles { Role }

// Returns someone whom the coordinator has invited, and their account's id.
pub fn invited(name: Str, role: Role = :householder) -> (TestClient, Text) {
  (admin, since) = (signed_in("admin"), checkpoint())
  admin.send(Server.people.invite(name, "{name}@example.com", role))
  anonymous().send(Server.reset.set_password(mailed_code(name, since), "a-password"))
  (signed_in(name), id_of(admin, name))
}

pub fn warden(name: Str) -> TestClient { invited(name, :warden).0 }

pub fn id_of(coordinator: TestClient, name: Str) -> Text {
  everyone = coordinator.send(Server.people.list())
  copy (everyone.first_where(it => it.email == "{name}@example.com") else panic("not listed")).id
}

test "a coordinator invites a warden, demotes them, and disables them" with scenarios, test_tabs {
  play(() => {
    (office, since) = (signed_in("admin").open_tab("/account"), checkpoint())
    office.click("People")
    office.type("Their name", "ann")
    office.type("Their email", "ann@example.com")
    office.type("Their role", "warden")
    office.click("Invite")
    anonymous().send(Server.reset.set_password(mailed_code("ann", since), "a-password"))

    ann = signed_in("ann")
    expect ann.send(Server.account.me()).role is :warden
    office.click("Make ann@example.com householder")
    expect ann.send(Server.account.me()).role is :householder
    office.click("Disable ann@example.com")
    expect ann.send(Server.account.me()) fails e and e.kind is :signed_out
  })
}

test "a warden can't see the list of people, give a role or disable anyone" with scenarios {
  play(() => {
    (tom, (_, ann_id)) = (warden("tom"), invited("ann"))
    inviting = Server.people.invite("cy", "cy@example.com", :warden)
    expect tom.send(inviting) fails e and e.kind is :forbidden
    expect tom.send(Server.people.list()) fails e and e.kind is :forbidden
    expect tom.send(Server.people.set_role(ann_id, :warden)) fails e and e.kind is :forbidden
    expect tom.send(Server.people.set_disabled(ann_id, true)) fails e and e.kind is :forbidden
  })
}

test "a coordinator can disable another, even the first, but not themselves" with scenarios {
  play(() => {
    ((ann, ann_id), first) = (invited("ann", :coordinator), signed_in("admin"))
    ann.send(Server.people.set_disabled(id_of(ann, "admin"), true))
    expect first.send(Server.people.list()) fails e and e.kind is :signed_out
    expect ann.send(Server.people.set_disabled(ann_id, true)) fails e and e.kind is :forbidden
  })
}
