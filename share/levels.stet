// Equal bins and equal cuts both fill the needs to a common level, as water fills a row of tanks.
// One pours in the bins that there are, and the other those that are missing.
import ./methods { Need, max_growers, max_need, total }

pub type Level = Int where 0 <= it < max_need

// How many bins it takes to bring everyone up to `level`, or to their need if that's less.
pub spec fn bins_to_reach(needs: [Need], level: Int) -> Int { needs.sum(need => min(need, level)) }

// The highest level that `bins` are enough to reach.
pub fn highest_level(needs: [Need], bins: Int) -> Level {
  proved require needs.size <= max_growers and 0 <= bins <= total(needs)
  claim bins_to_reach(needs, result) <= bins <= bins_to_reach(needs, result + 1)

  var low = 0, high = max_need
  while low + 1 < high {
    invariant 0 <= low < high <= max_need

    // The answer is always between the two.
    invariant bins_to_reach(needs, low) <= bins <= bins_to_reach(needs, high)

    middle = (low + high) / 2
    if needs.sum(need => min(need, middle)) <= bins { low = middle } else { high = middle }
  }

  low
}

// The next level takes one more bin for each grower whose need is above this one.
pub proof fn one_level_up(needs: [Need], level: Int) {
  claim bins_to_reach(needs, level + 1)
    == bins_to_reach(needs, level) + needs.count(need => need > level)

  if needs.size > 0 { one_level_up(needs[..needs.size - 1], level) }
}
