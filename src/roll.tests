import test_tabs { css, wait }
import server/scenarios
import ./helpers/accounts { joined }
import ./helpers/checks { column }
import ./helpers/mill { Reached }
import ./helpers/scenes { crush_with_needs, crush_without_needs, river_with_needs }
import ./main { play }
import ./needs

with scenarios

test "the officer sees every grower's bins in each shortage" with test_tabs {
  play(() => {
    mill = crush_with_needs()
    office = mill.tab(mill.officer)
    expect column(office, 1) == ["Ann", "Bo", "Cy"] and column(office, 2) == ["20", "60", "120"]
    expect office.texts(css("thead th"))[..5]
      == ["Grower", "Daily need", "In proportion", "Equal bins", "Equal cuts"]
    expect column(office, 3) == ["12", "36", "72"]
    expect office.texts(css(".summary.method-equal_bins dd")) == ["120", "1", "0", "70"]

    office.click(css("[role=tab]", text: "Flood"))
    expect column(office, 3) == ["5", "15", "30"]
    expect column(office, 4) == ["16", "17", "17"]
    expect column(office, 5) == ["0", "0", "50"]
    expect office.texts(css(".summary.method-equal_cuts dd")) == ["50", "0", "2", "70"]
  })
}

test "a grower who is one bin short isn't counted as having their need met" with test_tabs {
  play(() => {
    mill = crush_without_needs()
    mill.enter_need(mill.ann, 1)
    mill.enter_need(mill.cy, 120)
    expect mill.tab(mill.officer).texts(css(".summary.method-equal_bins dd"))
      == ["120", "1", "0", "1"]
  })
}

test "the officer sees which growers have no need yet, leaving out any who have left"
    with test_tabs {
  play(() => {
    mill = crush_without_needs()
    expect mill.tab(mill.officer).is_visible("Nobody has entered a need.")
    mill.enter_need(mill.bo, 60)
    _ = joined("di")
    mill.set_disabled("di", true)
    expect mill.tab(mill.officer).is_visible("No need entered by Ann, Cy.")
  })
}

test "a need is sent back with a reason, which its grower sees until they enter another"
    with test_tabs {
  play(() => {
    mill = crush_with_needs()
    office = mill.tab(mill.officer)
    office.click("Send back Cy's need")
    office.type("Reason", "You filled 80 last year.")
    office.click("Send it back")
    expect column(office, 1) == ["Ann", "Bo"] and mill.seen_by(mill.bo).my_send_back is none

    farm = mill.tab(mill.cy)
    expect farm.screen().contains("You filled 80 last year.")
    farm.type("Your daily need", "80")
    farm.click("Save my need")
    expect mill.seen_by(mill.cy).my_send_back is none

    wait(15s)
    expect column(office, 2) == ["20", "60", "80"] and not office.is_visible("Send it back")
  })
}

test "a need isn't sent back by a grower, or if it has changed, or once it's locked" {
  play(() => {
    mill = crush_with_needs()
    bo = copy mill.officer.send(Server.roll.taking_part(mill.id)).growers[0]
    sending = Server.roll.send_back(mill.id, Seen.of(bo), "Too high")
    expect mill.ann.send(sending) fails e and e.kind is :forbidden
    mill.enter_need(mill.bo, 50)
    expect mill.officer.send(sending) fails e and e.code == "changed_elsewhere"
    mill.enter_need(mill.bo, 60)
    mill.open_voting()
    expect mill.officer.send(sending) fails e and e.message.contains("locked")
  })
}

test "each ballot has its own missing growers, and its own reasons for sending back" {
  play(() => {
    mill = crush_with_needs()
    bo = copy mill.officer.send(Server.roll.taking_part(mill.id)).growers[0]
    mill.officer.send(Server.roll.send_back(mill.id, Seen.of(bo), "Too high"))
    other = river_with_needs(mill.officer, mill.ann, mill.bo)
    expect mill.officer.send(Server.roll.missing(mill.id)) == ["Bo"]
    expect mill.officer.send(Server.roll.missing(other.id)) == ["Cy"]
    expect mill.seen_by(mill.bo).my_send_back == "Too high"
    expect other.seen_by(mill.bo).my_send_back is none
  })
}

test "a grower still sees why their need was sent back, if voting opens before they look"
    with test_tabs {
  play(() => {
    mill = crush_with_needs()
    bo = copy mill.officer.send(Server.roll.taking_part(mill.id)).growers[0]
    mill.officer.send(Server.roll.send_back(mill.id, Seen.of(bo), "You've sold a block."))
    scenarios.wait(96h)
    mill.open_voting()
    expect mill.tab(mill.bo).screen().contains("You've sold a block.")
  })
}

test "at every stage, a reason is on its grower's screen and on nobody else's" with test_tabs {
  play(() => {
    mill = crush_with_needs()
    bo = copy mill.officer.send(Server.roll.taking_part(mill.id)).growers[0]
    mill.officer.send(Server.roll.send_back(mill.id, Seen.of(bo), "You've sold a block."))
    scenarios.wait(96h)
    mill.go_on_to(each(Reached.all))
    expect mill.tab(mill.bo).texts(css(".alert"))
      == ["The traffic office sent your need back: “You've sold a block.”"]
    expect not mill.tab(mill.cy).screen().contains("sent your need back")
  })
}

test "the dialog for a withdrawn need doesn't vanish, and come back over the corrected one"
    with test_tabs {
  play(() => {
    mill = crush_with_needs()
    office = mill.tab(mill.officer)
    office.click("Send back Ann's need")
    mill.ann.send(Server.needs.withdraw(mill.id, Seen<Need?>.of(20)))
    wait(5s)
    was_open = office.is_visible("Send it back")
    mill.enter_need(mill.ann, 15)
    wait(5s)
    expect office.is_visible("Send it back") == was_open
  })
}

test "whatever becomes of a need, its dialog keeps the reason and sends back nothing unseen"
    with test_tabs {
  play(() => {
    mill = crush_with_needs()
    office = mill.tab(mill.officer)
    bo = copy mill.officer.send(Server.roll.taking_part(mill.id)).growers[0]
    office.click("Send back Bo's need")
    office.type("Reason", "Too high")
    match each(0..4) {
      0 => mill.bo.send(Server.needs.withdraw(mill.id, Seen<Need?>.of(60)))
      1 => mill.officer.send(Server.roll.send_back(mill.id, Seen.of(bo), "A slip?"))
      2 => mill.enter_need(mill.bo, 55)
      else => mill.open_voting()
    }

    wait(5s)
    if each(false, true) and mill.seen_by(mill.bo).stage is :collecting {
      mill.enter_need(mill.bo, 40)
      wait(5s)
    }

    before = mill.seen_by(mill.bo)
    expect office.is_visible("Send it back") and office.value("Reason") == "Too high"
    office.click("Send it back")
    expect mill.seen_by(mill.bo) == before and office.value("Reason") == "Too high"
  })
}
