// Bins can't be split. So each method rounds its shares down, and this hands out what's left over.

// Gives one more bin to each of the `spare` growers who have the highest priorities. The earlier
// grower wins a tie, and a priority of 0 never gets one.
pub fn add_spares(shares: [Int], priorities: [Int], spare: Int) -> List<Int> {
  proved require priorities.size == shares.size
  proved require every share in shares { share < Int.max_value() }
  proved require 0 <= spare <= priorities.count(it => it > 0)
  claim result.size == shares.size
  claim result.sum() == shares.sum() + spare
  claim every i in 0..shares.size {
    result[i] == shares[i] or (priorities[i] > 0 and result[i] == shares[i] + 1)
  }

  // Everyone above the bar gets one, and what's left goes to the first of those who are on it.
  bar = lowest_bar(priorities, spare)
  var rounded = List<Int>(), left = spare - priorities.count(it => it > bar)
  for at, priority in priorities {
    invariant rounded.size == at

    // There are enough growers still to come on the bar for what's left, and no bin is lost.
    invariant 0
      <= left
      <= priorities.count(it => it == bar) - priorities[..at].count(it => it == bar)
    invariant if bar == 0 { left == 0 }
    invariant rounded.sum() + left + priorities.count(it => it > bar)
      == shares[..at].sum() + spare + priorities[..at].count(it => it > bar)

    wins_tie = priority == bar and left > 0
    if wins_tie { left -= 1 }
    rounded.push(if priority > bar or wins_tie { shares[at] + 1 } else { shares[at] })
  }

  rounded
}

// The lowest priority that no more than `spare` growers are above.
fn lowest_bar(priorities: [Int], spare: Int) -> Int {
  proved require 0 <= spare
  claim result >= 0 and priorities.count(it => it > result) <= spare
  claim result == 0 or spare < priorities.count(it => it > result - 1)

  var low = 0, high = max(priorities.max() else 0, 0)
  while low < high {
    // The answer is always one of the two, or between them.
    invariant 0 <= low <= high and priorities.count(it => it > high) <= spare
    invariant low == 0 or spare < priorities.count(it => it > low - 1)

    middle = low + (high - low) / 2
    if priorities.count(it => it > middle) <= spare { high = middle } else { low = middle + 1 }
  }

  low
}
