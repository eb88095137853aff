// Sharing a short day among growers who can't all fill their bins.
import ./methods { Method, Need, allocate, max_growers, max_need }

// From nothing up to the largest need.
pub type Limit = Int
  where 0 <= it <= max_need, "Enter a whole number of bins, from 0 to the daily need."

// Returns each grower's final bins, in the order of `needs`. Everyone hands back what they can't
// fill of their share, and those bins are shared again by the same method.
pub fn share_day(method: Method, needs: [Need], fillable: [Limit], available: Size) -> List<Int> {
  require needs.size <= max_growers and fillable.size == needs.size
  require every i in 0..needs.size { fillable[i] <= needs[i] }
  spec first = allocate(method, needs, available)
  claim result.size == needs.size

  // A bin is left at the mill only if nobody can fill it.
  claim result.sum() == min(available, fillable.sum(it => it))

  // Nobody is sent a bin that they can't fill, or loses one of their first share that they can.
  claim every i in 0..needs.size { 0 <= result[i] <= fillable[i] }
  claim every i in 0..needs.size { min(first[i], fillable[i]) <= result[i] }

  // Where nobody has a bin to hand back, nothing moves.
  claim if every i in 0..needs.size { first[i] <= fillable[i] } { result == first }

  shares = allocate(method, needs, available)
  var kept = List<Int>(), room = List<Limit>()
  for at, share in shares {
    invariant kept.size == at and room.size == at
    invariant every i in 0..at {
      kept[i] == min(shares[i], fillable[i]) and kept[i] + room[i] == fillable[i]
    }

    invariant kept.sum() <= shares[..at].sum()
    invariant kept.sum() + room.sum(it => it) == fillable[..at].sum(it => it)

    kept.push(min(share, fillable[at]))
    room.push(fillable[at] - kept[at])
  }

  handed_back = shares.sum() - kept.sum()
  if handed_back == 0 { return kept }
  pass_on(method, kept, room, handed_back)
}

// Adds `bins` to what's kept, sharing them among those with room for more, with that as their need.
fn pass_on(method: Method, kept: [Int], room: [Limit], bins: Size) -> List<Int> {
  proved require kept.size == room.size <= max_growers
  claim result.size == room.size
  claim result.sum() == kept.sum() + min(bins, room.sum(it => it))
  claim every i in 0..room.size { kept[i] <= result[i] <= kept[i] + room[i] }

  wants = room.filter(it => it > 0).map(it => Need(it))
  extras = allocate(method, wants, bins)
  var totals = List<Int>(), next = 0
  for at, more in room {
    invariant totals.size == at and next == room[..at].filter(it => it > 0).size
    invariant totals.sum() == kept[..at].sum() + extras[..next].sum()
    invariant every i in 0..at { kept[i] <= totals[i] <= kept[i] + room[i] }

    proof filter_join(room[..at], room[at..], it => it > 0)
    if more > 0 {
      totals.push(kept[at] + extras[next])
      next += 1
    } else {
      totals.push(kept[at])
    }
  }

  totals
}
