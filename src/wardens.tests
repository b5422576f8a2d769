// Owners choose and check wardens by name, so no two may be given the same one.
import calls
import test_tabs
import server/scenarios { anonymous, checkpoint, wait }
import ./account { mailed_code, signed_in }
import ./main { play }
import ./people { invited, warden }
import ./viewings { rename }

with scenarios

fn is_about_name(refusal: calls.CallError) -> Bool { refusal.message.contains("their street") }

test "a warden can't be renamed or invited under another's name, even a disabled one's" {
  is_disabled = each(false, true)
  play(() => {
    ((_, tom_id), _, admin) = (invited("tom", :warden), warden("una"), signed_in("admin"))
    if is_disabled { admin.send(Server.people.set_disabled(tom_id, true)) }
    since = checkpoint()
    expect rename("una", "una", "t om") fails e and is_about_name(e)
    expect admin.send(Server.people.invite("TOM", "vic@example.com", :warden)) fails e
      and is_about_name(e)
    rename("tom", "tom", "TOM")

    wait(1m)
    expect since.outgoing_calls("MAIL").is_empty()
    expect admin.send(Server.people.list()).map(it => it.name) == ["Coordinator", "TOM", "una"]
  })
}

test "a householder can join under a warden's name, but isn't appointed until it's changed"
    with test_tabs {
  play(() => {
    (_, since) = (warden("tom"), checkpoint())
    _ = anonymous().post_call(Server.account.join("Tom", "bo@example.com", "a-password", none))
    code = mailed_code("bo", since)
    anonymous().send(Server.account.join("Tom", "bo@example.com", "a-password", code))

    (bo, office) = (signed_in("bo"), signed_in("admin").open_tab("/people"))
    office.click("Change bo@example.com")
    office.click("Make warden")
    expect bo.send(Server.account.me()).role is :householder
    expect office.screen().contains("Add their street")

    office.click("Change bo@example.com")
    office.click("Rename")
    office.type("Their name", "Tom (Mill Lane)")
    office.click("Save")
    office.click("Change bo@example.com")
    office.click("Make warden")
    expect bo.send(Server.account.me()).role is :warden
  })
}
