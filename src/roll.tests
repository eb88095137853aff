import test_tabs { css }
import server/scenarios
import ./main { play }
import ./people { invited }
import ./scenes { column, mill_with_needs, new_mill }

with scenarios

test "the officer sees every grower's bins in each shortage" with test_tabs {
  play(() => {
    mill = mill_with_needs()
    office = mill.tab(mill.officer)
    expect column(office, 1) == ["ann", "bo", "cy"] and column(office, 2) == ["20", "60", "120"]
    expect column(office, 3) == ["12", "36", "72"]
    expect office.texts(css(".summary.method-equal_bins dd")) == ["120", "1", "0", "70"]

    office.click(css("[role=tab]", text: "Flood"))
    expect column(office, 3) == ["5", "15", "30"]
    expect column(office, 4) == ["16", "17", "17"]
    expect column(office, 5) == ["0", "0", "50"]
    expect office.texts(css(".summary.method-equal_cuts dd")) == ["50", "0", "2", "70"]
  })
}

test "the officer sees which growers have no need yet, leaving out any who have left"
    with test_tabs {
  play(() => {
    mill = new_mill()
    expect mill.tab(mill.officer).is_visible("Nobody has entered a need.")
    mill.enter_need(mill.bo, 60)
    mill.officer.send(Server.people.set_disabled(invited("di").1, true))
    expect mill.tab(mill.officer).is_visible("No need entered by ann, cy.")
  })
}
