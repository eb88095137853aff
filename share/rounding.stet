// Bins can't be split. So each method rounds its shares down, and this hands out what's left over.

// Gives one more bin to each of the `spare` growers who have the highest priorities. The earlier
// grower wins a tie, and a priority of 0 never gets one.
pub fn add_spares(shares: [Int], priorities: [Int], spare: Int) -> List<Int> {
  proved require priorities.size == shares.size
  proved require every share in shares { share < Int.max_value() }
  proved require 0 <= spare <= priorities.count(it => it > 0)
  claim result.size == shares.size
  claim result.sum() == shares.sum() + spare
  claim every i in 0..shares.size {
    result[i] == shares[i] or (priorities[i] > 0 and result[i] == shares[i] + 1)
  }

  var rounded = shares.list(), waiting = priorities.list()
  for given in 0..spare {
    invariant rounded.sum() == shares.sum() + given
    invariant every i in 0..shares.size {
      (rounded[i] == shares[i] and waiting[i] == priorities[i])
        or (priorities[i] > 0 and rounded[i] == shares[i] + 1 and waiting[i] == 0)
    }

    next = first_highest(waiting)
    rounded[next] += 1
    waiting[next] = 0
  }

  rounded
}

fn first_highest(priorities: [Int]) -> Size {
  proved require not priorities.is_empty()
  claim result < priorities.size
  claim every priority in priorities { priority <= priorities[result] }

  var best: Size = 0
  for i, priority in priorities {
    if priority > priorities[best] { best = i }
  }

  best
}
