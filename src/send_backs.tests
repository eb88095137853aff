// An officer sends a need back, and the opening waits for another.
import calls { Seen }
import test_tabs { css, wait }
import server/scenarios
import ./helpers/accounts { joined }
import ./helpers/checks { column, refusal }
import ./helpers/dates { june, skip_to }
import ./helpers/mill { Reached, Who }
import ./helpers/scenes { crush_with_needs, north_with_needs, river_with_needs }
import ./main { play }
import ./needs
import ./results
import ./roll

with scenarios

// ## The reason

test "a need is sent back with a reason, which its grower sees until they enter another"
    with test_tabs {
  play(() => {
    mill = crush_with_needs()
    office = mill.tab(mill.officer)
    office.click("Send back Cy's need")
    office.type("Reason", "You filled 80 last year.")
    office.click("Send it back")
    expect column(office, 1) == ["Ann", "Bo"] and mill.seen_by(mill.bo).my_send_back is none

    farm = mill.tab(mill.cy)
    expect farm.screen().contains("You filled 80 last year.")
    farm.type("Your daily need", "80")
    farm.click("Save my need")
    expect mill.seen_by(mill.cy).my_send_back is none

    wait(15s)
    expect column(office, 2) == ["20", "60", "80"] and not office.is_visible("Send it back")
  })
}

test "a need isn't sent back by a grower, or if it has changed, or once it's locked" {
  play(() => {
    mill = crush_with_needs()
    bo = copy mill.officer.send(Server.roll.taking_part(mill.id)).growers[0]
    sending = Server.roll.send_back(mill.id, Seen.of(bo), "Too high")
    expect mill.ann.send(sending) fails e and e.kind is :forbidden
    mill.enter_need(mill.bo, 50)
    expect mill.officer.send(sending) fails e and e.code == "changed_elsewhere"
    mill.enter_need(mill.bo, 60)
    mill.open_voting()
    expect mill.officer.send(sending) fails e and e.message.contains("locked")
  })
}

test "each ballot has its own missing growers, and its own reasons for sending back" {
  play(() => {
    mill = crush_with_needs()
    bo = copy mill.officer.send(Server.roll.taking_part(mill.id)).growers[0]
    mill.officer.send(Server.roll.send_back(mill.id, Seen.of(bo), "Too high"))
    other = river_with_needs(mill.officer, mill.ann, mill.bo)
    expect mill.officer.send(Server.roll.missing(mill.id)) == ["Bo"]
    expect mill.officer.send(Server.roll.missing(other.id)) == ["Cy"]
    expect mill.seen_by(mill.bo).my_send_back == "Too high"
    expect other.seen_by(mill.bo).my_send_back is none
  })
}

test "a grower still sees why their need was sent back, if voting opens before they look"
    with test_tabs {
  play(() => {
    mill = crush_with_needs()
    bo = copy mill.officer.send(Server.roll.taking_part(mill.id)).growers[0]
    mill.officer.send(Server.roll.send_back(mill.id, Seen.of(bo), "You've sold a block."))
    scenarios.wait(96h)
    mill.open_voting()
    expect mill.tab(mill.bo).screen().contains("You've sold a block.")
  })
}

test "at every stage, a reason is on its grower's screen and on nobody else's" with test_tabs {
  play(() => {
    mill = crush_with_needs()
    bo = copy mill.officer.send(Server.roll.taking_part(mill.id)).growers[0]
    mill.officer.send(Server.roll.send_back(mill.id, Seen.of(bo), "You've sold a block."))
    scenarios.wait(96h)
    mill.go_on_to(each(Reached.all))
    expect mill.tab(mill.bo).texts(css(".alert"))
      == ["The traffic office sent your need back: “You've sold a block.”"]
    expect not mill.tab(mill.cy).screen().contains("sent your need back")
  })
}

// ## The wait

test "a need that's sent back on Monday holds up the opening until Thursday has ended" {
  play(() => {
    skip_to(june(7), 9h)
    mill = north_with_needs()
    mill.send_back("Cy")
    waiting =
      "Cy's need was sent back, and they have until the end of Thursday 10 June to enter another."
    expect refusal(() => mill.open_voting()) == waiting
    skip_to(june(10), 23h + 59m)
    expect refusal(() => mill.open_voting()) == waiting

    skip_to(june(11), 0h)
    mill.open_voting()
    seen = mill.seen_by(mill.bo)
    expect seen.stage is :voting(_) and seen.grower_count == 2 and seen.total_need == 160
  })
}

test "another need ends the wait, and sending that back too starts a new one" {
  play(() => {
    skip_to(june(7), 9h)
    mill = north_with_needs()
    mill.send_back("Cy")
    skip_to(june(8), 9h)
    mill.enter_need(mill.cy, 35)
    expect mill.seen_by(mill.bo).total_need == 195
    if each(false, true) {
      mill.send_back("Cy")
      skip_to(june(11), 23h + 59m)
      expect refusal(() => mill.open_voting()).contains("until the end of Friday 11 June")
      skip_to(june(12), 0h)
    }

    mill.open_voting()
  })
}

test "the officer sees who is awaited, beside any other obstacle, and each grower sees their own day"
    with test_tabs {
  play(() => {
    skip_to(june(7), 9h)
    mill = north_with_needs()
    mill.send_back("Cy")
    skip_to(june(8), 9h)
    mill.send_back("Bo", "You've sold a block.")
    (office, farm) = (mill.tab(mill.officer), mill.tab(mill.cy))
    expect office.is_disabled("Open voting")
    expect office.texts(css(".next-step p")) == [
      "Bo's need was sent back, and they have until the end of Friday 11 June to enter another.",
      "Cy's need was sent back, and they have until the end of Thursday 10 June to enter another.",
      "At least two growers have to enter a need first.",
    ]
    expect farm.texts(css(".alert")) == [
      "The traffic office sent your need back: “Too high”",
      "Voting will wait for you to enter another until the end of Thursday 10 June.",
    ]
    expect mill.seen_by(mill.bo).my_wait == june(11) and mill.seen_by(mill.ann).my_wait is none

    mill.enter_need(mill.bo, 50)
    skip_to(june(10), 23h + 59m)
    wait(30s)
    expect office.is_disabled("Open voting") and farm.screen().contains("Thursday 10 June")
    wait(1m)
    expect not office.is_disabled("Open voting") and not farm.screen().contains("will wait")
  })
}

test "a wait holds up no other ballot, and ends if its own is called off" {
  play(() => {
    mill = north_with_needs()
    other = river_with_needs(mill.officer, mill.ann, mill.bo)
    mill.send_back("Bo")
    expect other.seen_by(mill.bo).my_wait is none
    other.open_voting()
    mill.officer.send(Server.results.call_off(mill.id, "A slip"))
    expect mill.seen_by(mill.bo).my_wait is none
  })
}

type NeedStep = send_back(Who) | enter(Who) | withdraw(Who) | next_day
type NeedSteps = List<NeedStep> where it.size <= 8
type Hour = Int where 0 <= it <= 23

test "voting opens on the first day that nobody is awaited" (steps: NeedSteps, hour: Hour) {
  set_time_limit(2m)
  play(() => {
    var today = 7
    skip_to(june(today), 1h * hour)
    mill = north_with_needs()
    for name in ["Di", "Ed"] { mill.enter_need(joined(name), 100) }

    // The day on which each was sent back, if they haven't entered a need since.
    var sent_back = Map<Who, Int>()
    for step in steps {
      match step {
        :send_back(who) => if mill.seen_by(mill.grower(who)).my_need is not none {
          mill.send_back(who.label)
          sent_back[who] = today
        }
        :enter(who) => {
          mill.enter_need(mill.grower(who), 35)
          _ = sent_back.swap_remove(who)
        }
        :withdraw(who) => {
          grower = mill.grower(who)
          grower.send(Server.needs.withdraw(mill.id, Seen.of(mill.seen_by(grower).my_need)))
        }
        :next_day => {
          today += 1
          skip_to(june(today), 1h * hour)
        }
      }
    }

    while sent_back.any((_, day) => today <= day + 3) {
      skip_to(june(today), 23h + 59m)
      why = refusal(() => mill.open_voting())
      for who in Who.all {
        expect why.contains(who.label) == (sent_back.get(who) is some(day) and today <= day + 3)
      }

      today += 1
      skip_to(june(today), 0h)
    }

    mill.open_voting()
  })
}
