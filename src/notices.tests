import calls { Seen }
import server/scenarios { Checkpoint, checkpoint, wait }
import ./account { signed_in }
import ./main { play }
import ./people { invited }
import ./scenes { decided_mill, march, mill_with_needs }
import ./roll
import ./ballots

with scenarios

// The first line of each notice that they've been sent.
fn headlines(since: Checkpoint, name: Str) -> List<Text> {
  wait(1m)
  mails = since.outgoing_calls("MAIL {name}@example.com").map(call => call.body.utf8_lossy())
  mails
    .filter(body => body.contains("https://app.example/ballots/"))
    .map(body => Text(body.lines()[0]))
    .sorted()
}

test "a grower is mailed at each step that concerns them" {
  play(() => {
    since = checkpoint()
    _ = invited("di")
    decided_mill().post_short_day(march(9), 100)
    expect headlines(since, "ann") == [
      "2027 crush: bins will be short on Tuesday 9 March.",
      "2027 crush: please enter your daily need.",
      "2027 crush: please vote by Tuesday 2 March.",
      "2027 crush: the result is in.",
    ]
    expect headlines(since, "di") == ["2027 crush: please enter your daily need."]
    expect headlines(since, "admin").is_empty()
  })
}

test "only its grower is told that a need was sent back" {
  play(() => {
    mill = mill_with_needs()
    bo = copy mill.officer.send(Server.roll.taking_part(mill.id)).growers[0]
    since = checkpoint()
    mill.officer.send(Server.roll.send_back(mill.id, Seen.of(bo), "Too high"))
    expect headlines(since, "bo") == ["2027 crush: your need has been sent back."]
    expect headlines(since, "ann").is_empty()
  })
}

test "nobody is mailed after they've left, or before they've accepted an invitation" {
  play(() => {
    (officer, since) = (signed_in("admin"), checkpoint())
    officer.send(Server.people.set_disabled(invited("di").1, true))
    officer.send(Server.people.invite("Ed", "ed@example.com", :grower))
    _ = officer.send(Server.ballots.start("2028 crush"))
    expect headlines(since, "di").is_empty() and headlines(since, "ed").is_empty()
  })
}
