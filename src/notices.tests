import calls { Edit, Seen }
import test_tabs
import server/scenarios { checkpoint, kill, set_peer, start, wait }
import ../share/queensland
import ./ballot { Shortage }
import ./ballots
import ./helpers/accounts { id_of, joined, signed_in }
import ./helpers/checks { as_received, headlines }
import ./helpers/dates { march }
import ./helpers/mill { Mill, Reached }
import ./helpers/scenes { crush_with_needs, decided_crush, river_with_needs, voting_crush }
import ./main { play }
import ./opening
import ./people
import ./results
import ./roll
import ./short_days
import ./shortages

with scenarios

test "a grower is mailed at each step that concerns them" {
  play(() => {
    since = checkpoint()
    _ = joined("di")
    decided_crush().post_short_day(march(9), 100)
    expect headlines(since, "ann") == [
      "2027 crush: bins will be short on Tuesday 9 March.",
      "2027 crush: please enter your daily need.",
      "2027 crush: please vote by Tuesday 2 March.",
      "2027 crush: the result is in.",
    ]
    expect headlines(since, "di") == ["2027 crush: please enter your daily need."]
    expect headlines(since, "admin").is_empty()
  })
}

test "those in a ballot are told when it's extended or called off, and nobody else is" {
  play(() => {
    (mill, _) = (voting_crush(), joined("di"))
    wait(1m)
    since = checkpoint()
    mill.officer.send(Server.opening.extend(mill.id, march(9)))
    mill.officer.send(Server.results.call_off(mill.id, "Bo's 60 was a slip"))
    for name in ["ann", "bo", "cy"] {
      expect headlines(since, name) == [
        "2027 crush: this ballot has been called off.",
        "2027 crush: voting now ends on Tuesday 9 March.",
      ]
    }

    expect headlines(since, "di").is_empty()
  })
}

test "growers are told when a short day changes or is removed, but not of a refused one" {
  play(() => {
    mill = decided_crush()
    mill.post_short_day(march(9), 100)
    wait(1m)
    since = checkpoint()
    expect mill.post_short_day(march(10), 200) fails _
    posted = Shortage { cause: "Derailment", available: 100 }
    worse = Edit.of(posted, Shortage { ..posted, available: 70 })
    _ = mill.officer.send(Server.short_days.change(mill.id, march(9), worse))
    posting = copy mill.officer.send(Server.short_days.list(mill.id))[0].posting
    mill.officer.send(Server.short_days.remove(mill.id, Seen.of(posting)))
    expect headlines(since, "ann") == [
      "2027 crush: bins are no longer short on Tuesday 9 March.",
      "2027 crush: the shortage on Tuesday 9 March has changed.",
    ]
  })
}

test "saving a short day as it was doesn't tell growers that it has changed" with test_tabs {
  play(() => {
    mill = decided_crush()
    mill.post_short_day(march(9), 100)
    wait(1m)
    since = checkpoint()
    office = mill.sheet_tab(march(9))
    office.click("Change")
    office.click("Save")
    expect not office.is_visible("Change this short day")
    expect headlines(since, "ann").is_empty()
  })
}

test "at every stage, an officer's call sends mail only if it changes something" {
  play(() => {
    mill = crush_with_needs()
    mill.go_on_to(each(Reached.all))
    (id, officer, shown) = (copy mill.id, copy mill.officer, mill.seen_by(mill.ann))
    (loco, rain) = (copy shown.scenarios[0], Shortage { cause: "Rain", available: 100 })
    for step in 0..8 {
      // The second try is the one that has nothing left to change.
      for _ in 0..2 {
        wait(1m)
        (since, before) = (checkpoint(), anns_view(mill))
        _ = match step {
          0 => officer.post_call(Server.ballots.rename(id, Edit.of(shown.title, shown.title)))
          1 => officer.post_call(
            Server.shortages.change(id, loco.id, Edit.of(loco.shortage, loco.shortage))
          )
          2 => officer.post_call(Server.opening.open_voting(id, mill.figures(), march(8)))
          3 => officer.post_call(Server.opening.extend(id, march(9)))
          4 => officer.post_call(Server.results.record(id, :equal_bins, none))
          5 => officer.post_call(Server.short_days.post(id, march(9), rain))
          6 => officer.post_call(Server.short_days.change(id, march(9), Edit.of(rain, rain)))
          else => officer.post_call(Server.results.call_off(id, "A slip"))
        }

        expect headlines(since, "ann").is_empty() == (anns_view(mill) == before)
      }
    }
  })
}

fn anns_view(mill: Mill) -> (ballots.Overview, List<short_days.ListedDay>) {
  (mill.seen_by(mill.ann), mill.ann.send(Server.short_days.list(mill.id)))
}

// The tests of secrecy don't compare mail.
test "a notice has only its headline and its link, and outlasts a crash" {
  play(() => {
    mill = crush_with_needs()
    wait(1m)
    since = checkpoint()
    mill.open_voting()
    kill()
    start([])
    wait(10m)
    bodies = since.outgoing_calls("MAIL cy@example.com").map(call => call.body.utf8_lossy())
    expected =
      "2027 crush: please vote by Tuesday 2 March.\n\nhttps://app.example/ballots/{mill.id}\n"
    expect not bodies.is_empty() and bodies.all(body => body == expected)
  })
}

test "a ballot's name doesn't stop its notices, whatever is in it" {
  play(() => {
    (officer, _) = (signed_in("admin"), joined("di"))
    since = checkpoint()
    _ = officer.send(
      Server.ballots.start(each("2027\tcrush", "2027\r\nBcc: x@example.com", "Côte 🚂", "a\u{0}b"))
    )
    expect headlines(since, "di").size == 1 and since.outgoing_calls("MAIL").size == 1
  })
}

test "only its grower is told that a need was sent back" {
  play(() => {
    mill = crush_with_needs()
    bo = copy mill.officer.send(Server.roll.taking_part(mill.id)).growers[0]
    since = checkpoint()
    mill.officer.send(Server.roll.send_back(mill.id, Seen.of(bo), "Too high"))
    expect headlines(since, "bo") == ["2027 crush: your need has been sent back."]
    expect headlines(since, "ann").is_empty()
  })
}

test "nobody is mailed after they've left, or before they've accepted an invitation" {
  play(() => {
    (officer, since) = (signed_in("admin"), checkpoint())
    _ = joined("di")
    _ = officer.send(Server.people.set_disabled(id_of(officer, "di"), true))
    officer.send(Server.people.invite("Ed", "ed@example.com", :grower))
    _ = officer.send(Server.ballots.start("2028 crush"))
    expect headlines(since, "di").is_empty() and headlines(since, "ed").is_empty()
  })
}

// ## When mail is held up

test "a short day that's removed and posted again in an outage isn't last said to be off" {
  play(() => {
    mill = decided_crush()
    mill.post_short_day(march(9), 100)
    wait(1m)
    since = checkpoint()
    set_peer("smtp", :down)
    posting = copy mill.officer.send(Server.short_days.list(mill.id))[0].posting
    mill.officer.send(Server.short_days.remove(mill.id, Seen.of(posting)))
    wait(2h)
    mill.post_short_day(march(9), 70)
    wait(1m)
    set_peer("smtp", :ok)
    wait(1h)
    expect as_received(since, "ann").last() == "2027 crush: bins will be short on Tuesday 9 March."
  })
}

type Day = ninth | tenth
type Relay = up | down | slow
type Pause = seconds | minutes
type News = post_or_remove(Day) | change(Day) | extend | call_off

// The relay's state while the officer acts, and the time until their next step.
data Step { relay: Relay, news: News, pause: Pause }
type Steps = List<Step> where it.size <= 6

test "whatever the relay does, the last mail on each matter is the latest news" (steps: Steps) {
  set_time_limit(2m)
  play(() => {
    decided = decided_crush()
    voting = river_with_needs(decided.officer, decided.ann, decided.bo)
    voting.open_voting()
    wait(1m)
    since = checkpoint()

    // By the words that pick out the mail on that matter.
    var latest = Map<Text, Text>()
    for step in steps {
      set_peer("smtp", response_of(step.relay), optional: true)
      if make_news(decided, voting, step.news) is some((matter, headline)) {
        latest[matter] = headline
      }

      wait(if step.pause is :seconds { 2s } else { 15m })
    }

    set_peer("smtp", :ok, optional: true)
    wait(30m)
    for matter, headline in latest {
      expect as_received(since, "ann").last_where(it => it.contains(matter)) == headline
    }
  })
}

table response_of(relay: Relay) -> scenarios.PeerResponse {
  :up   => :ok
  :down => :down
  :slow => :slow(5s)
}

// Returns the matter and its headline, or none if the officer can't take that step now.
fn make_news(decided: Mill, voting: Mill, news: News) -> (Text, Text)? {
  match news {
    :post_or_remove(day) | :change(day) => {
      date = march(if day is :ninth { 9 } else { 10 })
      name = queensland.day_name(date)
      listed = decided.officer.send(Server.short_days.list(decided.id))
      posting = listed.first_where(it => it.posting.date == date)?.posting else {
        decided.post_short_day(date, 100)
        return (name, "2027 crush: bins will be short on {name}.")
      }

      if news is :post_or_remove(_) {
        decided.officer.send(Server.short_days.remove(decided.id, Seen.of(posting)))
        return (name, "2027 crush: bins are no longer short on {name}.")
      }

      worse = Shortage { ..posting.shortage, available: posting.shortage.available - 1 }
      _ = decided.officer.send(
        Server.short_days.change(decided.id, date, Edit.of(posting.shortage, worse))
      )
      (name, "2027 crush: the shortage on {name} has changed.")
    }
    :extend => {
      :voting(last_day) = voting.seen_by(voting.officer).stage else return none
      later = last_day.plus_days(10) else never
      voting.officer.send(Server.opening.extend(voting.id, later))
      ("River line", "River line: voting now ends on {queensland.day_name(later)}.")
    }
    :call_off => {
      if voting.seen_by(voting.officer).stage is :called_off(_) { return none }
      voting.officer.send(Server.results.call_off(voting.id, "A slip"))
      ("River line", "River line: this ballot has been called off.")
    }
  }
}

test "a notice doesn't overtake one on the same matter that the relay is still taking" {
  play(() => {
    mill = voting_crush()
    wait(1m)
    since = checkpoint()
    set_peer("smtp", :slow(20s))
    mill.officer.send(Server.opening.extend(mill.id, march(9)))
    wait(2s)
    set_peer("smtp", :ok)
    mill.officer.send(Server.results.call_off(mill.id, "A slip"))
    wait(15s)
    expect as_received(since, "ann") == ["2027 crush: voting now ends on Tuesday 9 March."]
    wait(1m)
    expect as_received(since, "ann").last() == "2027 crush: this ballot has been called off."
  })
}
