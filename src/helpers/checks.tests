// Reading back what happened: a refusal, the mail that was sent, or what's on a screen.
import calls
import test_tabs { BrowserTab, css }
import server/scenarios { Checkpoint, StoredRow, checkpoint, stored_rows, wait }

// ## Refusals

// Returns why a call was refused, having checked that it changed nothing and mailed nobody.
pub fn refusal(call: fn() fails calls.CallError, kind: calls.CallErrorKind = :invalid) -> Text {
  wait(5s)
  (since, before) = (checkpoint(), saved_rows())
  _ = call() catch e {
    wait(5s)
    expect e.kind == kind
    expect saved_rows() == before and since.outgoing_calls("MAIL").is_empty()
    return e.message
  }

  panic("the call wasn't refused")
}

// This leaves out what Stet saves for any call: its reply, and when its session was last used.
fn saved_rows() -> List<StoredRow> {
  stored_rows().filter(row => not row.table.starts_with("kit_keys")).map(row => {
    if row.table.starts_with("kit_member_sessions") { StoredRow { ..row, value: "" } } else { row }
  })
}

// ## Mail

// Everything that's mailed for a call, as each person's name and their headline.
pub fn mail_for(
  call: fn() fails calls.CallError,
  names: [Str] = ["Cy", "Ann", "Bo"],
) -> List<Text> {
  wait(1m)
  since = checkpoint()
  call()
  mail = names.flat_map(name => headlines(since, name.lower_ascii()).map(it => "{name}, {it}"))
  expect since.outgoing_calls("MAIL").size == mail.size
  mail
}

// The first line of each notice that they've been sent, in alphabetical order.
pub fn headlines(since: Checkpoint, name: Str) -> List<Text> {
  wait(1m)
  as_received(since, name).sorted()
}

// The same, with no wait, and in the order that they came.
pub fn as_received(since: Checkpoint, name: Str) -> List<Text> {
  mails = since.outgoing_calls("MAIL {name}@example.com").map(call => call.body.utf8_lossy())
  mails
    .filter(body => body.contains("https://app.example/ballots/"))
    .map(body => Text(body.lines()[0]))
}

// ## Screens

// The cells in one column of the screen's table, counting from 1.
pub fn column(tab: BrowserTab, number: Int) -> List<Text> {
  tab.texts(css("tbody tr > :nth-child({number})"))
}

// A run sheet's totals, each after its label.
pub fn totals(sheet: BrowserTab) -> List<Text> { sheet.texts(css(".stats dt, .stats dd")) }

// What a grower's page says that they get on each short day.
pub fn shares(farm: BrowserTab) -> List<Text> {
  farm.texts(css(".short-days :is(.share, .figure)"))
}
