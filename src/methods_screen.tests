// The explanation of the methods, which visitors see too.
import test_tabs { css, open_tab }
import server/scenarios
import ./helpers/accounts { joined }
import ./main { play }

with scenarios

test "a visitor can try the methods on the example farms" with test_tabs {
  play(() => {
    tab = open_tab("/")
    expect tab.is_visible("The mill has 120 of 200 bins")
    expect tab.texts(css(".method-proportional strong")) == ["12 bins", "36 bins", "72 bins"]
    expect tab.texts(css(".method-equal_bins strong")) == ["20 bins", "50 bins", "50 bins"]
    expect tab.texts(css(".method-equal_cuts strong")) == ["0 bins", "30 bins", "90 bins"]

    tab.type("Bins at the mill", "17")
    expect tab.is_visible("The mill has 170 of 200 bins")
    expect tab.texts(css(".method-equal_cuts strong")) == ["10 bins", "50 bins", "110 bins"]

    // A point is a step and the bins that are missing. Equal bins fill this farm at 60 of 200.
    tab.click("Small farm")
    line = tab.attribute(css("polyline.method-equal_bins"), "points") else ""
    expect line.starts_with("0,20 1,17 2,14 3,10 4,7 5,4 6,0 7,0") and line.ends_with(" 20,0")
  })
}

test "the page on the methods explains handing back, with an example" with test_tabs {
  play(() => {
    tab = joined("ann").open_tab("/methods")
    expect tab.count(css(".handing-back li")) == 5
    expect tab.texts(css(".handing-back li"))[2].contains("locked need less what they already have")
    expect tab.is_visible("A limit only caps what you would have got.")
    expect tab.is_visible(
      "In proportion, the three farms share 120 bins as 12, 36 and 72. If the medium farm isn't cutting, the small farm gets 17 and the large farm 103."
    )

    expect tab.is_visible(
      "If the large farm then sets a limit of 102, it gets 102, and the small farm 18."
    )
  })
}
