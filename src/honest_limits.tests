// A limit only caps what its grower would have got. Each scene begins at 9 am on Monday 7 June
// 2027, each limit is for 8 June, and bins are listed in the order of entry: Cy, Ann and Bo.
import test_tabs
import server/scenarios { TestClient }
import ../share/handing_back { Limit }
import ../share/methods { Need }
import ./ballot { Bins }
import ./helpers/accounts { joined }
import ./helpers/checks { mail_for, shares, totals }
import ./helpers/dates { between, june }
import ./helpers/mill { Mill }
import ./helpers/scenes { north_with_short_days }
import ./main { play }

with scenarios

// Sets the limit, and returns the run sheet's bins.
fn bins_after(mill: Mill, grower: TestClient, limit: Limit) -> List<Int> {
  mill.set_limit(grower, limit, between(8, 8))
  mill.bins_on(june(8))
}

test "a limit of 70 gets 70 where no limit gets 71, and only Cy is emailed" with test_tabs {
  play(() => {
    mill = north_with_short_days()
    expect bins_after(mill, mill.bo, 20) == [29, 71, 20]
    expect mail_for(() => mill.set_limit(mill.ann, 70, between(8, 8)))
      == ["Cy, North: your bins on a short day have changed."]
    expect mill.bins_on(june(8)) == [30, 70, 20]
    expect shares(mill.tab(mill.ann))[1] == "Your share 70 bins need met"
  })
}

test "limits above what their growers get move no bins, and email nobody" with test_tabs {
  play(() => {
    mill = north_with_short_days()
    mill.set_limit(mill.bo, 20, between(8, 8))
    expect mail_for(() => mill.set_limit(mill.ann, 75, between(8, 8))).is_empty()
    expect mill.bins_on(june(8)) == [29, 71, 20]
    expect shares(mill.tab(mill.ann))[1] == "Your share 71 bins 4 short"
    expect mail_for(() => mill.set_limit(mill.cy, 30, between(8, 8))).is_empty()
    expect mill.bins_on(june(8)) == [29, 71, 20]
  })
}

test "a limit only caps with equal cuts" {
  play(() => {
    mill = north_with_short_days(:equal_cuts)
    expect bins_after(mill, mill.bo, 20) == [20, 80, 20]
    expect bins_after(mill, mill.ann, 80) == [20, 80, 20]
    expect bins_after(mill, mill.ann, 75) == [25, 75, 20]
  })
}

test "a limit only caps with equal bins" {
  play(() => {
    mill = north_with_short_days(:equal_bins)
    mill.set_limit(mill.bo, 20, between(8, 8))
    expect bins_after(mill, mill.ann, 70) == [40, 60, 20]
  })
}

test "bins are spare only once nobody can fill more" with test_tabs {
  play(() => {
    mill = north_with_short_days()
    expect bins_after(mill, mill.bo, 0) == [34, 86, 0]
    expect bins_after(mill, mill.ann, 70) == [40, 70, 0]
    expect totals(mill.sheet_tab(june(8)))[2..] == ["Short by", "0 bins", "Spare", "10 bins"]
  })
}

// Another ballot, decided in proportion, whose other growers have these needs.
fn south_line(needs: [Need], available: Bins) -> (Mill, List<TestClient>) {
  north = north_with_short_days()
  growers = List.filled_by(needs.size, i => (joined("south{i}"), needs[i]))
  south = north.decided_ballot("South", growers)
  south.post_short_day(june(8), available)
  (south, growers.map(it => copy it.0))
}

test "bins that take someone over their limit are handed back in turn" {
  play(() => {
    (south, growers) = south_line([40, 100, 60, 50], 150)
    expect south.bins_on(june(8)) == [24, 60, 36, 30]
    expect bins_after(south, growers[2], 0) == [32, 79, 0, 39]
    expect bins_after(south, growers[1], 70) == [36, 70, 0, 44]
    expect bins_after(south, growers[3], 42) == [38, 70, 0, 42]
  })
}

test "a limit doesn't cost its grower an odd bin" {
  play(() => {
    (south, growers) = south_line([1, 3, 3, 2], 4)
    expect south.bins_on(june(8)) == [1, 1, 1, 1]
    expect bins_after(south, growers[3], 0) == [1, 2, 1, 0]
    expect bins_after(south, growers[1], 2) == [1, 2, 1, 0]
  })
}
