// Which invitations are refused, and what becomes of those that have yet to be accepted.
import tasks
import test_tabs { BrowserTab, css }
import server/scenarios { TestClient, anonymous }
import ./account { UserName }
import ./helpers/accounts { accept, id_of, invite, joined, signed_in }
import ./helpers/checks { column, refusal }
import ./helpers/dates { june, skip_to }
import ./main { play }
import ./people
import ./reset
import ./roles { Role }

with scenarios

fn names(staff: TestClient) -> List<Text> { staff.send(Server.people.list()).map(it => it.name) }

fn manage(office: BrowserTab, mailbox: Str, action: Str) {
  office.click("Manage {mailbox}@example.com")
  office.click(action)
}

// ## Withdrawn and expired invitations

test "an invitation that's withdrawn leaves the list, and its link sets no password"
    with test_tabs {
  play(() => {
    me = signed_in("admin")
    link = invite(me, "Di", "di", :grower)
    office = me.open_tab("/people")
    manage(office, "di", "Withdraw invitation")
    expect column(office, 1) == ["Admin"] and not accept(link)
  })
}

test "an invitation that has expired keeps its address, and can be sent again" {
  play(() => {
    skip_to(june(7), 9h)
    link = invite(signed_in("admin"), "Di", "di", :grower)
    skip_to(june(15), 9h)
    expect not accept(link)
    me = signed_in("admin")
    expect refusal(() => me.send(Server.people.invite("Ed", "di@example.com", :grower)))
      .starts_with("Di is already invited at that address.")
    expect accept(invite(me, "Di", "di", :grower))
  })
}

// ## When an admin is removed

test "disabling or demoting an admin withdraws every invitation to be an officer or an admin"
    with test_tabs {
  play(() => {
    (kim, me) = (joined("Kim", :admin), signed_in("admin"))
    (spare, di) = (invite(kim, "Spare", "spare", :admin), invite(kim, "Di", "di", :grower))
    max = invite(kim, "Max", "max", :grower)
    _ = kim.send(Server.people.set_role(id_of(kim, "max"), :officer))
    pat = invite(me, "Pat", "pat", :officer)

    (office, removal) = (me.open_tab("/people"), each("Disable", "Make officer", "Make grower"))
    manage(office, "kim", removal)
    expect not accept(spare)
    expect column(office, 1) == ["Admin", "Di", "Kim"]
    scenarios.wait(1m)
    expect office.is_visible(
      "These invitations were withdrawn too, and can be sent again: Max, Pat, Spare."
    )

    manage(office, "kim", if removal == "Disable" { "Enable" } else { "Make admin" })
    expect not [spare, max, pat].any(code => accept(code))
    expect accept(di) and accept(invite(me, "Pat", "pat", :officer))
  })
}

test "no other change to an account withdraws an invitation" with test_tabs {
  play(() => {
    (_, _, _) = (joined("Kim", :admin), joined("Lee", :officer), joined("Di"))
    me = signed_in("admin")
    pat = invite(me, "Pat", "pat", :officer)
    _ = invite(me, "Spare", "spare", :admin)
    office = me.open_tab("/people")
    (mailbox, action) = each(
      ("lee", "Disable"),
      ("lee", "Make grower"),
      ("di", "Disable"),
      ("spare", "Disable"),
      ("spare", "Make officer"),
    )

    manage(office, mailbox, action)
    expect names(me) == ["Admin", "Kim", "Lee", "Di", "Pat", "Spare"] and accept(pat)
    expect not office.screen().contains("withdrawn")
  })
}

test "a change to an admin that's refused withdraws nothing" {
  play(() => {
    (kim, lee) = (joined("Kim", :admin), joined("Lee", :officer))
    kim_id = id_of(kim, "Kim")
    pat = invite(kim, "Pat", "pat", :officer)
    change = each(Server.people.set_disabled(kim_id, true), Server.people.set_role(kim_id, :grower))
    for staff in [kim, lee] {
      _ = refusal(() => { _ = staff.send(change) }, kind: :forbidden)
    }

    expect accept(pat)
  })
}

test "an invitation that an admin sends while being removed doesn't outlast them" {
  play(() => {
    (kim, me) = (joined("Kim", :admin), signed_in("admin"))
    kim_id = id_of(me, "Kim")
    removal =
      each(Server.people.set_disabled(kim_id, true), Server.people.set_role(kim_id, :officer))
    replies = simulate(only: [], () => tasks.map_index(2, i => if i == 0 {
      kim.post_call(Server.people.invite("Spare", "spare@example.com", :admin))
    } else {
      me.post_call(removal)
    }))

    expect replies[1].status() == 200 and names(me) == ["Admin", "Kim"]
    expect replies[1].contains("Spare") == (replies[0].status() == 200)
  })
}

test "a link that's used while an admin is being removed either works or is named as withdrawn" {
  play(() => {
    (kim, me) = (joined("Kim", :admin), signed_in("admin"))
    kim_id = id_of(me, "Kim")
    link = invite(kim, "Spare", "spare", :admin)
    replies = simulate(only: [], () => tasks.map_index(2, i => if i == 0 {
      anonymous().post_call(Server.reset.set_password(link, "a-password"))
    } else {
      me.post_call(Server.people.set_disabled(kim_id, true))
    }))

    is_withdrawn = replies[1].contains("Spare")
    expect replies[1].status() == 200 and (replies[0].status() == 200) != is_withdrawn
    expect names(me).has("Spare") != is_withdrawn
  })
}

// ## A second invitation to one address

const held_by_rossi_north = "Rossi North is already invited at that address. Use another address, or withdraw that invitation."

test "another farm isn't invited at an address whose invitation is waiting" {
  play(() => {
    me = signed_in("admin")
    link = invite(me, "Rossi North", "rossi", each(Role.all))
    email = each("rossi@example.com", "ROSSI@example.com")
    expect refusal(() => me.send(Server.people.invite("Rossi South", email, :grower)))
      == held_by_rossi_north
    expect names(me) == ["Admin", "Rossi North"] and accept(link)
  })
}

test "the same name gets a new link, and another can have the address once that's withdrawn" {
  play(() => {
    me = signed_in("admin")
    first = invite(me, "Rossi North", "rossi", :grower)
    second = invite(me, " rossi north ", "rossi", :grower)
    expect not accept(first) and names(me).size == 2
    if each(false, true) {
      expect accept(second)
    } else {
      me.send(Server.people.withdraw(id_of(me, "rossi")))
      third = invite(me, "Rossi South", "rossi", :grower)
      expect not accept(second) and accept(third) and names(me) == ["Admin", "Rossi South"]
    }
  })
}

test "an officer is told who has the address, even if that person is disabled or outranks them"
    with test_tabs {
  play(() => {
    (lee, me) = (joined("Lee", :officer), signed_in("admin"))
    _ = invite(me, "Rossi North", "rossi", each(:grower, :admin))
    _ = me.send(Server.people.set_disabled(id_of(me, "rossi"), each(false, true)))
    office = lee.open_tab("/people")
    office.type("Their name", "Rossi South")
    office.type("Their email", "rossi@example.com")
    office.click("Invite")
    expect office.texts(css(".field-error")) == [held_by_rossi_north]
    expect office.value("Their name") == "Rossi South"
    expect column(office, 1) == ["Admin", "Lee", "Rossi North"]
  })
}

test "when two farms are invited at one address at once, only one is saved" {
  play(() => {
    me = signed_in("admin")
    farms: List<UserName> = ["Rossi North", "Rossi South"]
    replies = simulate(only: [], () => tasks.map_index(2, i => {
      me.post_call(Server.people.invite(farms[i], "rossi@example.com", :grower))
    }))

    expect replies.map(reply => reply.status()).sorted() == [200, 400]
    for i, farm in farms { expect names(me).has(farm) == (replies[i].status() == 200) }
  })
}

// ## A name that someone has

test "an invitation is refused if another person has its name" {
  play(() => {
    (_, admin) = (joined("Ann"), signed_in("admin"))
    expect refusal(() => admin.send(Server.people.invite(" ANN ", "rossi@example.com", :grower)))
      == "Someone else is already called Ann. Use a name that tells them apart."

    for _ in 0..2 { _ = invite(admin, "Ann Rossi", "rossi", :grower) }
    expect admin.send(Server.people.list()).map(it => it.name) == ["Admin", "Ann", "Ann Rossi"]
  })
}

test "a name is taken by anyone who is listed, until their invitation is withdrawn" {
  play(() => {
    (_, admin) = (joined("Left"), signed_in("admin"))
    _ = admin.send(Server.people.set_disabled(id_of(admin, "Left"), true))
    admin.send(Server.people.invite(" Zoë", "zoe@example.com", :officer))
    admin.send(Server.people.invite("Di", "di@example.com", :grower))
    (name, email): (UserName, Text) =
      (each("admin", "LEFT\u{a0}", "ZOË", "Zoe\u{308}"), each("new@example.com", "di@example.com"))
    expect refusal(() => admin.send(Server.people.invite(name, email, :grower)))
      .contains(if email == "di@example.com" { "Di is already invited" } else { "already called" })

    for mailbox in ["zoe", "di"] { admin.send(Server.people.withdraw(id_of(admin, mailbox))) }
    admin.send(Server.people.invite("Zoë", email, :grower))
  })
}

test "someone who already shares a name can be invited again under it" {
  var db = State {}
  for id in ["first", "second"] { db.names.put(id, "Ann") }
  expect namesake(db, "second", each("Ann", " ANN ")) is none
  expect namesake(db, "third", "ann") == "Ann"
}

test "when two people are invited under one name at once, only one is added" {
  play(() => {
    admin = signed_in("admin")
    replies = simulate(only: [], () => tasks.map_index(2, i => {
      admin.post_call(Server.people.invite("Ann", "ann-{i}@example.com", :grower))
    }))

    expect replies.map(reply => reply.status()).sorted() == [200, 400]
    expect admin.send(Server.people.list()).map(it => it.name) == ["Admin", "Ann"]
  })
}

// ## Any changes to accounts

type Mailbox = kim | max | pat
type Change = invite(Role) | accept | disable | enable | give(Role) | withdraw
type Changes = List<(Mailbox, Change)> where it.size <= 8

data Account { role: Role, is_invited: Bool, is_disabled: Bool = false }

// What the rules say of each account, and the newest link that each mailbox has been sent.
data Model {
  accounts: Map<Mailbox, Account> = Map(),
  links: Map<Mailbox, Text> = Map(),
  working_links: Set<Mailbox> = Set(),
}

fn Model.remove(edit self, mailbox: Mailbox) {
  _ = @accounts.swap_remove(mailbox)
  _ = @working_links.swap_remove(mailbox)
}

fn Model.update(edit self, mailbox: Mailbox, was: Account, now: Account) {
  @accounts[mailbox] = now
  if now.is_disabled { _ = @working_links.swap_remove(mailbox) }
  is_removed = now.role is not :admin or (now.is_disabled and not was.is_disabled)
  if was.is_invited or was.role is not :admin or not is_removed { return }
  for other in Mailbox.all {
    if @accounts.get(other) is some(it) and it.is_invited and it.role is not :grower {
      @remove(other)
    }
  }
}

// Makes the change on the server too, unless there's no account that it could be made to.
fn Model.apply(edit self, me: TestClient, mailbox: Mailbox, change: Change) {
  match (change, copy @accounts.get(mailbox)) {
    (:invite(role), none | some(Account { is_invited: true, is_disabled: false, .. })) => {
      @links[mailbox] = invite(me, mailbox.name, mailbox.name, role)
      _ = @working_links.add(mailbox)
      @accounts[mailbox] = Account { role, is_invited: true }
    }
    (:accept, _) => if @links.get(mailbox) is some(link) {
      works = @working_links.swap_remove(mailbox)
      expect accept(link) == works
      if works and edit @accounts.get(mailbox) is some(account) { account.is_invited = false }
    }
    (:disable | :enable, some(was)) => {
      _ = me.send(Server.people.set_disabled(id_of(me, mailbox.name), change is :disable))
      @update(mailbox, was, Account { ..was, is_disabled: change is :disable })
    }
    (:give(role), some(was)) => {
      _ = me.send(Server.people.set_role(id_of(me, mailbox.name), role))
      @update(mailbox, was, Account { ..was, role })
    }
    (:withdraw, some(was)) if was.is_invited => {
      me.send(Server.people.withdraw(id_of(me, mailbox.name)))
      @remove(mailbox)
    }
    else => {}
  }
}

fn Model.compare(self, me: TestClient) {
  listed = me.send(Server.people.list())
  for mailbox in Mailbox.all {
    person = listed.first_where(it => it.email == "{mailbox.name}@example.com")
    expect @accounts.get(mailbox) == person.map(it => Account {
      role: it.role,
      is_invited: it.is_invited,
      is_disabled: it.is_disabled,
    })
  }
}

test "whatever is done to accounts, just the right people stay, and just their links work" (
  for_max: Role,
  for_pat: Role,
  changes: Changes,
) {
  set_time_limit(2m)
  play(() => {
    me = signed_in("admin")
    first: Changes = [
      (:kim, :invite(:admin)),
      (:kim, :accept),
      (:max, :invite(for_max)),
      (:pat, :invite(for_pat)),
    ]
    var model = Model {}
    for (mailbox, change) in first + changes {
      model.apply(me, mailbox, change)
      model.compare(me)
    }

    for mailbox in Mailbox.all { model.apply(me, mailbox, :accept) }
  })
}
