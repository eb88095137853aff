import test_tabs { css }
import server/scenarios
import ./helpers/accounts { joined }
import ./helpers/checks { column }
import ./helpers/scenes { crush_with_needs, crush_without_needs }
import ./main { play }

with scenarios

test "the officer sees every grower's bins in each shortage" with test_tabs {
  play(() => {
    mill = crush_with_needs()
    office = mill.tab(mill.officer)
    expect column(office, 1) == ["Ann", "Bo", "Cy"] and column(office, 2) == ["20", "60", "120"]
    expect office.texts(css("thead th"))[..5]
      == ["Grower", "Daily need", "In proportion", "Equal bins", "Equal cuts"]
    expect column(office, 3) == ["12", "36", "72"]
    expect office.texts(css(".summary.method-equal_bins dd")) == ["120", "1", "0", "70"]

    office.click(css("[role=tab]", text: "Flood"))
    expect column(office, 3) == ["5", "15", "30"]
    expect column(office, 4) == ["16", "17", "17"]
    expect column(office, 5) == ["0", "0", "50"]
    expect office.texts(css(".summary.method-equal_cuts dd")) == ["50", "0", "2", "70"]
  })
}

test "a grower who is one bin short isn't counted as having their need met" with test_tabs {
  play(() => {
    mill = crush_without_needs()
    mill.enter_need(mill.ann, 1)
    mill.enter_need(mill.cy, 120)
    expect mill.tab(mill.officer).texts(css(".summary.method-equal_bins dd"))
      == ["120", "1", "0", "1"]
  })
}

test "the officer sees which growers have no need yet, leaving out any who have left"
    with test_tabs {
  play(() => {
    mill = crush_without_needs()
    expect mill.tab(mill.officer).is_visible("Nobody has entered a need.")
    mill.enter_need(mill.bo, 60)
    _ = joined("di")
    mill.set_disabled("di", true)
    expect mill.tab(mill.officer).is_visible("No need entered by Ann, Cy.")
  })
}
