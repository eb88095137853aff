// The claims leave open who gets an odd bin, so most of these tests are about that.

test "three farms share 120 of the 200 bins that they need" {
  expect allocate(:proportional, [20, 60, 120], 120) == [12, 36, 72]
  expect allocate(:equal_bins, [20, 60, 120], 120) == [20, 50, 50]
  expect allocate(:equal_cuts, [20, 60, 120], 120) == [0, 30, 90]
}

test "no bins, enough bins and no growers" {
  method = each(Method.all)
  expect allocate(method, [3, 9], 0) == [0, 0]
  expect allocate(method, [3, 9], each(12, 500)) == [3, 9]
  expect allocate(method, [], each(0, 5)).is_empty()
}

test "between equal needs, the earlier grower gets the odd bin" {
  expect allocate(each(Method.all), [5, 5, 5], 7) == [3, 2, 2]
}

test "between unequal needs, the odd bin and the odd cut both go to the larger" {
  expect allocate(:proportional, [1, 3], 2) == [0, 2]
  expect allocate(:equal_bins, [4, 6], 5) == [2, 3]
  expect allocate(:equal_cuts, [6, 4], 7) == [4, 3]
}

test "in proportion, a larger fraction beats a larger need" {
  expect allocate(:proportional, [max_need, 1], 1_001) == [1_000, 1]
}

// Deals the bins out one at a time, as someone might at the siding.
pub fn deal(method: Method, needs: [Need], available: Int) -> List<Int> {
  var given = List.filled(needs.size, 0)
  whole = needs.sum(need => need)
  for _ in 0..available {
    still_short = List.filled_by(needs.size, i => i).filter(i => given[i] < needs[i])
    next = still_short.min_by(i => match method {
      :proportional => (given[i] * whole - needs[i] * available, 0 - needs[i], i)
      :equal_bins => (given[i], 0 - needs[i], i)
      :equal_cuts => (given[i] - needs[i], Int(needs[i]), i)
    }) else break

    given[next] += 1
  }

  given
}

type SmallNeed = Int where 1 <= it <= 12

test "each method matches dealing the bins one at a time" (drawn: List<SmallNeed>, bins: u16) {
  needs: List<Need> = drawn.map(need => Need(need))
  available = Int(bins) % (total(needs) + 2)
  for method in Method.all {
    expect allocate(method, needs, available) == deal(method, needs, available)
  }
}

test "a larger need never gets fewer bins than a smaller one" (needs: List<Need>, bins: u32) {
  for method in Method.all {
    shares = allocate(method, needs, Int(bins) % (total(needs) + 1))
    for i, need in needs {
      for j, other in needs { expect need <= other or shares[i] >= shares[j] }
    }
  }
}

test "a hundred thousand growers are dealt their odd bins without a long wait" {
  shares = allocate(:equal_bins, List.filled(100_000, Need(3)), 299_999)
  expect shares.count(share => share == 3) == 99_999 and shares.last() == 2
}

// A run's limit on steps stops any method whose work grows much faster than the number of growers.
test "each method shares among the most growers that it allows, with many ties or few" {
  (method, different_needs) = (each(Method.all), each(1, max_need))
  needs = List.filled_by(max_growers, i => Need(max_need - i % different_needs))
  available = total(needs) / 2 + max_growers / 3
  expect allocate(method, needs, available).sum() == available
}
