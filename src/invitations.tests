// What becomes of invitations that have yet to be accepted.
import test_tabs { BrowserTab, css }
import server/scenarios { TestClient, anonymous, checkpoint }
import ./account { UserName, mailed_code, signed_in }
import ./main { play }
import ./people { id_of, invited }
import ./reset
import ./roles { Role }
import ./scenes { column, refusal }

with scenarios

// Returns the code in the link that's mailed to `mailbox`@example.com.
fn invite(staff: TestClient, name: UserName, mailbox: Str, role: Role) -> Text {
  since = checkpoint()
  staff.send(Server.people.invite(name, "{mailbox}@example.com", role))
  mailed_code(mailbox, since)
}

// Returns whether the link set a password.
fn accept(code: Str) -> Bool {
  anonymous().post_call(Server.reset.set_password(code, "a-password")).status() == 200
}

fn names(staff: TestClient) -> List<Text> { staff.send(Server.people.list()).map(it => it.name) }

fn manage(office: BrowserTab, mailbox: Str, action: Str) {
  office.click("Manage {mailbox}@example.com")
  office.click(action)
}

// ## When an admin is removed

test "disabling or demoting an admin withdraws every invitation to be an officer or an admin"
    with test_tabs {
  play(() => {
    ((kim, _), me) = (invited("Kim", :admin), signed_in("admin"))
    (spare, di) = (invite(kim, "Spare", "spare", :admin), invite(kim, "Di", "di", :grower))
    max = invite(kim, "Max", "max", :grower)
    _ = kim.send(Server.people.set_role(id_of(kim, "max"), :officer))
    pat = invite(me, "Pat", "pat", :officer)

    (office, removal) = (me.open_tab("/people"), each("Disable", "Make officer", "Make grower"))
    manage(office, "kim", removal)
    expect not accept(spare)
    expect column(office, 1) == ["Admin", "Di", "Kim"]
    scenarios.wait(1m)
    expect office.is_visible(
      "These invitations were withdrawn too, and can be sent again: Max, Pat, Spare."
    )

    manage(office, "kim", if removal == "Disable" { "Enable" } else { "Make admin" })
    expect not [spare, max, pat].any(code => accept(code))
    expect accept(di) and accept(invite(me, "Pat", "pat", :officer))
  })
}

test "no other change to an account withdraws an invitation" with test_tabs {
  play(() => {
    (_, _, _) = (invited("Kim", :admin), invited("Lee", :officer), invited("Di"))
    me = signed_in("admin")
    pat = invite(me, "Pat", "pat", :officer)
    _ = invite(me, "Spare", "spare", :admin)
    office = me.open_tab("/people")
    (mailbox, action) = each(
      ("lee", "Disable"),
      ("lee", "Make grower"),
      ("di", "Disable"),
      ("spare", "Disable"),
      ("spare", "Make officer"),
    )

    manage(office, mailbox, action)
    expect names(me) == ["Admin", "Kim", "Lee", "Di", "Pat", "Spare"] and accept(pat)
    expect not office.screen().contains("withdrawn")
  })
}

test "a change to an admin that's refused withdraws nothing" {
  play(() => {
    ((kim, kim_id), (lee, _)) = (invited("Kim", :admin), invited("Lee", :officer))
    pat = invite(kim, "Pat", "pat", :officer)
    change = each(Server.people.set_disabled(kim_id, true), Server.people.set_role(kim_id, :grower))
    for staff in [kim, lee] {
      _ = refusal(() => { _ = staff.send(change) }, kind: :forbidden)
    }

    expect accept(pat)
  })
}
