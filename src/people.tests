import tasks
import test_tabs
import server/scenarios { checkpoint }
import ./helpers/accounts { accept, id_of, invite, joined, mailed_code, signed_in }
import ./helpers/checks { refusal }
import ./main { play }
import ./people

test "an admin invites someone as an officer, demotes them, and disables them"
    with scenarios, test_tabs {
  play(() => {
    (office, since) = (signed_in("admin").open_tab("/"), checkpoint())
    office.click("People")
    office.type("Their name", "ann")
    office.type("Their email", "ann@example.com")
    office.type("Their role", "officer")
    office.click("Invite")
    expect accept(mailed_code("ann", since))

    ann = signed_in("ann")
    expect ann.send(Server.people.list()).size == 2
    office.click("Manage ann@example.com")
    office.click("Make grower")
    expect ann.send(Server.people.list()) fails e and e.kind is :forbidden
    office.click("Manage ann@example.com")
    office.click("Disable")
    expect ann.send(Server.people.list()) fails e and e.kind is :signed_out
  })
}

test "officers can't give a role, or change their equals or an admin" with scenarios {
  play(() => {
    (ann, _) = (joined("ann", :officer), joined("bo", :officer))
    inviting = Server.people.invite("cy", "cy@example.com", :officer)
    expect ann.send(inviting) fails e and e.kind is :forbidden
    for person in ann.send(Server.people.list()) {
      expect ann.send(Server.people.set_disabled(person.id, true)) fails e and e.kind is :forbidden
    }
  })
}

test "an admin can disable another, even the first, but not themselves" with scenarios {
  play(() => {
    (ann, first) = (joined("ann", :admin), signed_in("admin"))
    ann_id = id_of(first, "ann")
    _ = ann.send(Server.people.set_disabled(id_of(ann, "admin"), true))
    expect first.send(Server.people.list()) fails e and e.kind is :signed_out
    expect ann.send(Server.people.set_disabled(ann_id, true)) fails e and e.kind is :forbidden
  })
}

test "an invitation is refused if another person has its name" with scenarios {
  play(() => {
    (_, admin) = (joined("Ann"), signed_in("admin"))
    expect refusal(() => admin.send(Server.people.invite(" ANN ", "rossi@example.com", :grower)))
      == "Someone else is already called Ann. Use a name that tells them apart."

    for _ in 0..2 { _ = invite(admin, "Ann Rossi", "rossi", :grower) }
    expect admin.send(Server.people.list()).map(it => it.name) == ["Admin", "Ann", "Ann Rossi"]
  })
}

test "a name is taken by anyone who is listed, until their invitation is withdrawn" with scenarios {
  play(() => {
    (_, admin) = (joined("Left"), signed_in("admin"))
    _ = admin.send(Server.people.set_disabled(id_of(admin, "Left"), true))
    admin.send(Server.people.invite(" Zoë", "zoe@example.com", :officer))
    admin.send(Server.people.invite("Di", "di@example.com", :grower))
    (name, email): (UserName, Text) =
      (each("admin", "LEFT\u{a0}", "ZOË", "Zoe\u{308}"), each("new@example.com", "di@example.com"))
    expect refusal(() => admin.send(Server.people.invite(name, email, :grower)))
      .contains(if email == "di@example.com" { "Di is already invited" } else { "already called" })

    for mailbox in ["zoe", "di"] { admin.send(Server.people.withdraw(id_of(admin, mailbox))) }
    admin.send(Server.people.invite("Zoë", email, :grower))
  })
}

test "someone who already shares a name can be invited again under it" {
  var db = State {}
  for id in ["first", "second"] { db.names.put(id, "Ann") }
  expect namesake(db, "second", each("Ann", " ANN ")) is none
  expect namesake(db, "third", "ann") == "Ann"
}

test "when two people are invited under one name at once, only one is added" with scenarios {
  play(() => {
    admin = signed_in("admin")
    replies = simulate(only: [], () => tasks.map_index(2, i => {
      admin.post_call(Server.people.invite("Ann", "ann-{i}@example.com", :grower))
    }))

    expect replies.map(reply => reply.status()).sorted() == [200, 400]
    expect admin.send(Server.people.list()).map(it => it.name) == ["Admin", "Ann"]
  })
}

test "a new ADMIN_EMAIL still adds an admin, though the first has the same name" with scenarios {
  play(() => {
    scenarios.kill()
    scenarios.start(["ADMIN_EMAIL=second@example.com"])
    expect signed_in("second").send(Server.people.list()).map(it => it.name) == ["Admin", "Admin"]
  })
}
