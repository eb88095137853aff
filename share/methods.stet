// The three methods of sharing bins. The server uses them for real ballots, and the page for its
// worked example.
import ./levels { bins_to_reach, highest_level, one_level_up }
import ./rounding { add_spares }

// This is several times what the largest harvesting group fills, so it only catches a slip.
pub const max_need = 2_000

pub type Need = Int where 1 <= it <= max_need, "Enter a whole number of bins, from 1 to 2,000."

// No mill comes near this many growers. The limit lets the prover show that no sum overflows.
pub const max_growers = 1_000_000

pub table Method | label: Str {
  proportional   | "In proportion"
  equal_bins     | "Equal bins"
  equal_cuts     | "Equal cuts"
}

pub fn total(needs: [Need]) -> Int { needs.sum(need => need) }

// Returns each grower's bins, in the order of `needs`. Between growers with the same need, an odd
// bin goes to the earlier one.
pub fn allocate(method: Method, needs: [Need], available: Size) -> List<Int> {
  require needs.size <= max_growers
  claim never panics
  claim result.size == needs.size

  // A shortage's bins are all handed out, and on any other day every need is met.
  claim result.sum() == min(available, needs.sum(need => need))

  // Nobody gets more than they need, or less than zero.
  claim every i in 0..needs.size { 0 <= result[i] <= needs[i] }

  // Each method does what its name says.
  claim if available < needs.sum(need => need) {
    match method {
      :proportional => is_proportional(result, needs, available)
      :equal_bins => has_equal_bins(result, needs)
      :equal_cuts => has_equal_cuts(result, needs)
    }
  }

  if available >= total(needs) { return needs.map(need => Int(need)) }
  match method {
    :proportional => in_proportion(needs, available)
    :equal_bins => equal_bins(needs, available)
    :equal_cuts => equal_cuts(needs, available)
  }
}

spec fn hands_out(shares: [Int], needs: [Need], available: Int) -> Bool {
  shares.size == needs.size
    and shares.sum() == available
    and every i in 0..needs.size { 0 <= shares[i] <= needs[i] }
}

// Everyone is less than one bin from their exact share, which is need × available ÷ total.
spec fn is_proportional(shares: [Int], needs: [Need], available: Int) -> Bool {
  whole = needs.sum(need => need)
  shares.size == needs.size and every i in 0..needs.size {
    (shares[i] - 1) * whole < needs[i] * available < (shares[i] + 1) * whole
  }
}

// Nobody who is left short is more than one bin behind anyone else.
spec fn has_equal_bins(shares: [Int], needs: [Need]) -> Bool {
  shares.size == needs.size and every i in 0..needs.size {
    if shares[i] < needs[i] {
      every j in 0..needs.size { shares[j] <= shares[i] + 1 }
    }
  }
}

// Nobody loses over one bin more than a grower who still gets some.
spec fn has_equal_cuts(shares: [Int], needs: [Need]) -> Bool {
  shares.size == needs.size and every i in 0..needs.size {
    if shares[i] > 0 {
      every j in 0..needs.size { needs[j] - shares[j] <= needs[i] - shares[i] + 1 }
    }
  }
}

// The odd bins go to the largest fractions, and then to the larger needs.
fn in_proportion(needs: [Need], available: Size) -> List<Int> {
  proved require needs.size <= max_growers and available < total(needs)
  claim hands_out(result, needs, available)
  claim is_proportional(result, needs, available)

  whole = total(needs)
  var shares = List<Int>(), priorities = List<Int>()
  for at, need in needs {
    invariant shares.size == at and priorities.size == at
    invariant 0
      <= total(needs[..at]) * available - shares.sum() * whole
      <= priorities.count(it => it > 0) * whole
    invariant every i in 0..at { 0 <= shares[i] < needs[i] }
    invariant every i in 0..at {
      shares[i] * whole <= needs[i] * available < (shares[i] + 1) * whole
    }

    invariant every i in 0..at {
      if priorities[i] > 0 { shares[i] * whole < needs[i] * available }
    }

    fraction = need * available % whole
    shares.push(need * available / whole)
    priorities.push(if fraction > 0 { fraction * max_need + need } else { 0 })
  }

  add_spares(shares, priorities, available - shares.sum())
}

// The odd bins go to the larger needs.
fn equal_bins(needs: [Need], available: Size) -> List<Int> {
  proved require needs.size <= max_growers and available < total(needs)
  claim hands_out(result, needs, available)
  claim has_equal_bins(result, needs)

  level = highest_level(needs, available)
  shares = needs.map(need => min(need, level))
  priorities = needs.map(need => if need > level { Int(need) } else { 0 })

  // There are no more odd bins than there are growers who can take one.
  proof one_level_up(needs, level)
  prove priorities.count(it => it > 0) == needs.count(need => need > level)
  add_spares(shares, priorities, available - shares.sum())
}

// This cuts one bin too deep, and gives the odd bins back to the smaller needs.
fn equal_cuts(needs: [Need], available: Size) -> List<Int> {
  proved require needs.size <= max_growers and available < total(needs)
  claim hands_out(result, needs, available)
  claim has_equal_cuts(result, needs)

  cut = highest_level(needs, total(needs) - available) + 1
  shares = needs.map(need => need - min(need, cut))
  priorities = needs.map(need => if need >= cut { max_need + 1 - need } else { 0 })

  // There are no more odd bins than there are growers who can take one.
  proof one_level_up(needs, cut - 1)
  prove priorities.count(it => it > 0) == needs.count(need => need > cut - 1)
  add_spares(shares, priorities, available - shares.sum())
}
