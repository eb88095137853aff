import ./methods { deal, max_need }

test "the bins of a grower who isn't cutting go to the others, by the same method" {
  expect share_day(:proportional, [40, 100, 60], [40, 100, 0], 120) == [34, 86, 0]
  expect share_day(:equal_bins, [40, 100, 60], [40, 100, 0], 120) == [40, 80, 0]
  expect share_day(:equal_cuts, [40, 100, 60], [40, 100, 0], 120) == [30, 90, 0]
}

test "a limit above its grower's share moves nothing, until there are bins to pass on" {
  expect share_day(:proportional, [40, 100, 60], [40, 70, 60], 120) == [24, 60, 36]
  expect share_day(:proportional, [40, 100, 60], [40, 100, 20], 120) == [29, 71, 20]
  expect share_day(:proportional, [40, 100, 60], [40, 70, 20], 120) == [30, 70, 20]
}

test "before the changeover, a limit also lowered its grower's part of those bins" {
  expect share_day(:proportional, [40, 100, 60], [40, 70, 20], 120, basis: :limit) == [34, 66, 20]
}

// The 36 go as 8, 19 and 9. The second grower hands back 9, and then the last hands back 2.
test "bins are handed back and shared again as often as it takes" {
  expect share_day(:proportional, [40, 100, 60, 50], [40, 70, 0, 42], 150) == [38, 70, 0, 42]
}

test "bins that nobody can fill stay at the mill" {
  method = each(Method.all)
  expect share_day(method, [40, 100, 60], [40, 70, 0], 120) == [40, 70, 0]
  expect share_day(method, [40, 100, 60], [0, 0, 0], 120) == [0, 0, 0]
  expect share_day(method, [], [], 120).is_empty()
}

// Sharing four bins afresh among needs of 1, 3 and 3 would take the first grower's away.
test "nobody loses an odd bin to another's limit, and the earlier grower wins a tie" {
  expect allocate(:proportional, [1, 3, 3], 4) == [0, 2, 2]
  expect share_day(:proportional, [1, 3, 3, 2], [1, each(3, 2), 3, 0], 4) == [1, 2, 1, 0]
}

type SmallNeed = Int where 1 <= it <= 12
data Farm { need: SmallNeed, limit: u8? }

fn Farm.fillable(self) -> Limit { Limit(@limit.map(limit => limit % (@need + 1)) else @need) }

// The steps as an officer would do them by hand, with one bin moved at a time.
fn by_hand(method: Method, needs: [Need], fillable: [Limit], available: Int) -> List<Int> {
  var bins = deal(method, needs, available), handed_back = 0
  loop {
    var takers = List<Int>(), wants = List<Need>()
    for i, most in fillable {
      while bins[i] > most {
        bins[i] -= 1
        handed_back += 1
      }

      if bins[i] < most {
        takers.push(i)
        wants.push(Need(needs[i] - bins[i]))
      }
    }

    if handed_back == 0 or takers.is_empty() { return bins }
    for turn, extra in deal(method, wants, handed_back) {
      bins[takers[turn]] += extra
      handed_back -= extra
    }
  }
}

// Before the changeover there was just one more sharing, by what more each could fill.
fn once_by_hand(method: Method, needs: [Need], fillable: [Limit], available: Int) -> List<Int> {
  var bins = deal(method, needs, available), handed_back = 0
  var takers = List<Int>(), wants = List<Need>()
  for i, most in fillable {
    while bins[i] > most {
      bins[i] -= 1
      handed_back += 1
    }

    if bins[i] < most {
      takers.push(i)
      wants.push(Need(most - bins[i]))
    }
  }

  for turn, extra in deal(method, wants, handed_back) { bins[takers[turn]] += extra }
  bins
}

test "each method matches handing back by hand" (farms: List<Farm>, bins: u16) {
  needs = farms.map(it => Need(it.need))
  fillable = farms.map(it => it.fillable())
  available = Int(bins) % (methods.total(needs) + 2)
  for method in Method.all {
    expect share_day(method, needs, fillable, available)
      == by_hand(method, needs, fillable, available)
    expect share_day(method, needs, fillable, available, basis: :limit)
      == once_by_hand(method, needs, fillable, available)
  }
}

test "a grower gets the smaller of their limit and what they'd get without one" (
  farms: List<Farm>,
  bins: u16,
) {
  needs = farms.map(it => Need(it.need))
  fillable = farms.map(it => it.fillable())
  available = Int(bins) % (methods.total(needs) + 2)
  for method in Method.all {
    for i, got in share_day(method, needs, fillable, available) {
      var unlimited = copy fillable
      unlimited[i] = needs[i]
      expect got == min(fillable[i], share_day(method, needs, unlimited, available)[i])
    }
  }
}

test "each method passes bins on among the most growers that it allows" {
  needs = List.filled_by(max_growers, i => Need(max_need - i % max_need))
  fillable = List.filled_by(max_growers, i => Limit(if i % 5 == 0 { 0 } else { needs[i] }))
  available = methods.total(needs) / 2
  expect share_day(each(Method.all), needs, fillable, available).sum() == available
}

// With equal cuts, each sharing reaches only the largest needs that are left, and they keep one
// bin.
test "bins go down a long line of growers who can each fill only one" {
  needs = List.filled_by(max_need, i => Need(max_need - i))
  bins = share_day(:equal_cuts, needs, List.filled(max_need, Limit(1)), max_need - 1)
  expect bins[..max_need - 1].all(it => it == 1) and bins.last() == 0
}
