// The people in a scene. Each has the password "a-password", and a mailbox at example.com that's
// named after them. `play` adds the first, who is `signed_in("admin")`.
//
// `Server.FILE.NAME(…)` makes the call that the page would. A client's `send` sends it and returns
// the result, or fails as it would on the page. `post_call` returns the whole reply.
import test_tabs { BrowserTab }
import server/scenarios {
  Checkpoint, TestClient, anonymous, as_user, becomes_true, checkpoint, last_as_reply,
}
import ../account { UserName }
import ../people
import ../reset
import ../roles { Role }

// Someone who has been invited by the admin, has accepted, and is signed in.
pub fn joined(name: UserName, role: Role = :grower) -> TestClient {
  expect accept(invite(signed_in("admin"), name, name.lower_ascii(), role))
  signed_in(name)
}

// Returns the code in the link that's mailed to `mailbox`.
pub fn invite(staff: TestClient, name: UserName, mailbox: Str, role: Role) -> Text {
  since = checkpoint()
  staff.send(Server.people.invite(name, "{mailbox}@example.com", role))
  mailed_code(mailbox, since)
}

// Returns whether the link set a password.
pub fn accept(code: Str) -> Bool {
  anonymous().post_call(Server.reset.set_password(code, "a-password")).status() == 200
}

// Returns the code that ends the link in the newest mail to them.
pub fn mailed_code(name: Str, since: Checkpoint) -> Text {
  to_them: Text = "MAIL {name.lower_ascii()}@example.com"
  expect becomes_true(20s, () => not since.outgoing_calls(to_them).is_empty())
  link = copy last_as_reply(since.outgoing_calls(to_them)).body.lines()[0]
  Text(link.cut('#').1 else panic("the mail has no link"))
}

pub fn signed_in(name: Str) -> TestClient {
  signing_in = Server.account.sign_in("{name}@example.com", "a-password")
  as_user(name).with_login(anonymous().post_call(signing_in))
}

pub fn sign_in_by_form(tab: BrowserTab, name: Str, password: Str) {
  tab.type("Email", "{name}@example.com")
  tab.type("Password", password)
  tab.click("Sign in")
}

pub fn id_of(staff: TestClient, name: Str) -> Text {
  everyone = staff.send(Server.people.list())
  copy (everyone.first_where(it => it.email == "{name.lower_ascii()}@example.com")
    else panic("not listed")).id
}
