// The three methods of sharing bins. The server uses them for real ballots, and the page for its
// worked example.
import ./rounding { add_spares }

// This is several times what the largest harvesting group fills, so it only catches a slip.
pub const max_need = 2_000

pub type Need = Int where 1 <= it <= max_need, "Enter a whole number of bins, from 1 to 2,000."

// No mill comes near this many growers. The limit lets the prover show that no sum overflows.
const max_growers = 1_000_000

pub table Method | label: Str {
  proportional   | "In proportion"
  equal_bins     | "Equal bins"
  equal_cuts     | "Equal cuts"
}

pub fn total(needs: [Need]) -> Int { needs.sum(need => need) }

// Returns each grower's bins, in the order of `needs`. Between growers with the same need, an odd
// bin goes to the earlier one.
pub fn allocate(method: Method, needs: [Need], available: Size) -> List<Int> {
  require needs.size <= max_growers
  claim never panics
  claim result.size == needs.size

  // A shortage's bins are all handed out, and on any other day every need is met.
  claim result.sum() == min(available, needs.sum(need => need))

  // Nobody gets more than they need, or less than zero.
  claim every i in 0..needs.size { 0 <= result[i] <= needs[i] }

  if available >= total(needs) { return needs.map(need => Int(need)) }
  match method {
    :proportional => in_proportion(needs, available)
    :equal_bins => equal_bins(needs, available)
    :equal_cuts => equal_cuts(needs, available)
  }
}

spec fn hands_out(shares: [Int], needs: [Need], available: Int) -> Bool {
  shares.size == needs.size
    and shares.sum() == available
    and every i in 0..needs.size { 0 <= shares[i] <= needs[i] }
}

// The odd bins go to the largest fractions, and then to the larger needs.
fn in_proportion(needs: [Need], available: Size) -> List<Int> {
  proved require needs.size <= max_growers and available < total(needs)
  claim hands_out(result, needs, available)

  // Everyone is less than one bin from their exact share, which is need × available ÷ total.
  claim every i in 0..needs.size {
    (result[i] - 1) * total(needs) < needs[i] * available < (result[i] + 1) * total(needs)
  }

  whole = total(needs)
  var shares = List<Int>(), priorities = List<Int>()
  for at, need in needs {
    invariant shares.size == at and priorities.size == at
    invariant 0
      <= total(needs[..at]) * available - shares.sum() * whole
      <= priorities.count(it => it > 0) * whole
    invariant every i in 0..at { 0 <= shares[i] < needs[i] }
    invariant every i in 0..at {
      shares[i] * whole <= needs[i] * available < (shares[i] + 1) * whole
    }

    invariant every i in 0..at {
      if priorities[i] > 0 { shares[i] * whole < needs[i] * available }
    }

    fraction = need * available % whole
    shares.push(need * available / whole)
    priorities.push(if fraction > 0 { fraction * max_need + need } else { 0 })
  }

  add_spares(shares, priorities, available - shares.sum())
}

// The odd bins go to the larger needs.
fn equal_bins(needs: [Need], available: Size) -> List<Int> {
  proved require needs.size <= max_growers and available < total(needs)
  claim hands_out(result, needs, available)

  // Nobody who is left short is more than one bin behind anyone else.
  claim every i in 0..needs.size {
    if result[i] < needs[i] {
      every j in 0..needs.size { result[j] <= result[i] + 1 }
    }
  }

  level = highest_level(needs, available)
  shares = needs.map(need => min(need, level))
  priorities = needs.map(need => if need > level { Int(need) } else { 0 })
  proof one_level_up(needs, level)
  prove shares.sum() == bins_to_reach(needs, level)
  prove priorities.count(it => it > 0) == needs.count(need => need > level)
  add_spares(shares, priorities, available - shares.sum())
}

// This cuts one bin too deep, and gives the odd bins back to the smaller needs.
fn equal_cuts(needs: [Need], available: Size) -> List<Int> {
  proved require needs.size <= max_growers and available < total(needs)
  claim hands_out(result, needs, available)

  // Nobody loses over one bin more than a grower who still gets some.
  claim every i in 0..needs.size {
    if result[i] > 0 {
      every j in 0..needs.size { needs[j] - result[j] <= needs[i] - result[i] + 1 }
    }
  }

  cut = highest_level(needs, total(needs) - available) + 1
  shares = needs.map(need => need - min(need, cut))
  priorities = needs.map(need => if need >= cut { max_need + 1 - need } else { 0 })
  proof one_level_up(needs, cut - 1)
  prove shares.sum() == total(needs) - bins_to_reach(needs, cut)
  prove priorities.count(it => it > 0) == needs.count(need => need > cut - 1)
  add_spares(shares, priorities, available - shares.sum())
}

type Level = Int where 0 <= it < max_need

// How many bins it takes to bring everyone up to `level`, or to their need if that's less.
spec fn bins_to_reach(needs: [Need], level: Int) -> Int { needs.sum(need => min(need, level)) }

// The highest level that `bins` are enough to reach.
fn highest_level(needs: [Need], bins: Int) -> Level {
  proved require needs.size <= max_growers and 0 <= bins <= total(needs)
  claim bins_to_reach(needs, result) <= bins <= bins_to_reach(needs, result + 1)

  proof sum_same(needs, need => min(need, max_need), need => need)
  proof sum_bounds(needs, need => min(need, 0), 0, 0)
  var low = 0, high = max_need
  while low + 1 < high {
    invariant 0 <= low < high <= max_need
    invariant bins_to_reach(needs, low) <= bins <= bins_to_reach(needs, high)

    middle = (low + high) / 2
    if needs.sum(need => min(need, middle)) <= bins { low = middle } else { high = middle }
  }

  low
}

// The next level takes one more bin for each grower whose need is above this one.
proof fn one_level_up(needs: [Need], level: Int) {
  claim bins_to_reach(needs, level + 1)
    == bins_to_reach(needs, level) + needs.count(need => need > level)

  if needs.size > 0 { one_level_up(needs[..needs.size - 1], level) }
}
