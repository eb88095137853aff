// Sharing a short day among growers who can't all fill their bins.
import ./methods { Method, Need, allocate, max_growers, max_need }

// From nothing up to the largest need.
pub type Limit = Int
  where 0 <= it <= max_need, "Enter a whole number of bins, from 0 to the daily need."

// When handed-back bins are shared, a grower's need is this less what they already have. Going by
// the limit can cost its grower bins, so that's only for days that had passed before the
// changeover.
pub type Basis = locked_need | limit

// Returns each grower's final bins, in the order of `needs`. Everyone hands back what they can't
// fill of their share, and those bins are shared again by the same method, as often as it takes.
pub fn share_day(
  method: Method,
  needs: [Need],
  fillable: [Limit],
  available: Size,
  basis: Basis = :locked_need,
) -> List<Int> {
  require needs.size <= max_growers and fillable.size == needs.size
  require every i in 0..needs.size { fillable[i] <= needs[i] }
  spec first = allocate(method, needs, available)
  claim terminates
  claim result.size == needs.size

  // A bin is left at the mill only if nobody can fill it.
  claim result.sum() == min(available, fillable.sum(it => it))

  // Nobody is sent a bin that they can't fill, or loses one of their first share that they can.
  claim every i in 0..needs.size { 0 <= result[i] <= fillable[i] }
  claim every i in 0..needs.size { min(first[i], fillable[i]) <= result[i] }

  // Where nobody has a bin to hand back, nothing moves.
  claim if every i in 0..needs.size { first[i] <= fillable[i] } { result == first }

  // `a_limit_only_caps` follows the sharings by this.
  claim allocate(method, needs, available) returns _ and capped(first, fillable) returns _
  claim settled(method, needs, fillable, available, basis, capped(first, fillable)) is some(bins)
    and bins == result

  var bins = capped(allocate(method, needs, available), fillable)
  while bins.sum() < min(available, fillable.sum(it => it)) {
    // Between sharings, everything above a limit has been handed back.
    invariant may_keep(bins, needs, fillable, available)
    invariant every i in 0..needs.size { min(first[i], fillable[i]) <= bins[i] }
    invariant if every i in 0..needs.size { first[i] <= fillable[i] } { bins == first }
    invariant settled(method, needs, fillable, available, basis, bins)
      == settled(method, needs, fillable, available, basis, capped(first, fillable))
    decreases available - bins.sum()

    bins = share_again(method, needs, fillable, available, basis, bins)
  }

  bins
}

// Nobody has more than they can fill, and no bin is made up.
spec fn may_keep(bins: [Int], needs: [Need], fillable: [Limit], available: Size) -> Bool {
  bins.size == needs.size
    and fillable.size == needs.size <= max_growers
    and bins.sum() <= available
    and every i in 0..needs.size { 0 <= bins[i] <= fillable[i] <= needs[i] }
}

// What each grower keeps, once they've handed back any bins above their limit.
fn capped(bins: [Int], fillable: [Limit]) -> List<Int> {
  proved require bins.size == fillable.size <= max_growers
  claim never panics
  claim result.size == bins.size and result.sum() <= bins.sum()
  claim every i in 0..bins.size { result[i] == min(bins[i], fillable[i]) }

  List.filled_by(bins.size, i => min(bins[i], fillable[i]))
}

// Shares the bins that nobody has kept among those who could fill more, and caps the totals.
fn share_again(
  method: Method,
  needs: [Need],
  fillable: [Limit],
  available: Size,
  basis: Basis,
  kept: [Int],
) -> List<Int> {
  proved require may_keep(kept, needs, fillable, available)
  proved require kept.sum() < min(available, fillable.sum(it => it))
  claim may_keep(result, needs, fillable, available)
  claim every i in 0..needs.size { kept[i] <= result[i] }

  // Whoever is given a bin can keep at least one, so the sharing comes to an end.
  claim kept.sum() < result.sum()

  unmet = List.filled_by(kept.size, i => {
    most = if basis is :locked_need { Limit(needs[i]) } else { fillable[i] }
    Limit(if kept[i] < fillable[i] { most - kept[i] } else { 0 })
  })

  capped(pass_on(method, kept, unmet, available - kept.sum()), fillable)
}

// Adds `bins` to what's kept, sharing them by these needs. Those with none take no part.
fn pass_on(method: Method, kept: [Int], unmet: [Limit], bins: Size) -> List<Int> {
  proved require kept.size == unmet.size <= max_growers
  claim result.size == unmet.size
  claim result.sum() == kept.sum() + min(bins, unmet.sum(it => it))
  claim every i in 0..unmet.size { kept[i] <= result[i] <= kept[i] + unmet[i] }

  wants = unmet.filter(it => it > 0).map(it => Need(it))
  extras = allocate(method, wants, bins)
  var totals = List<Int>(), next = 0
  for at, more in unmet {
    invariant totals.size == at and next == unmet[..at].filter(it => it > 0).size
    invariant totals.sum() == kept[..at].sum() + extras[..next].sum()
    invariant every i in 0..at { kept[i] <= totals[i] <= kept[i] + unmet[i] }

    proof filter_join(unmet[..at], unmet[at..], it => it > 0)
    if more > 0 {
      totals.push(kept[at] + extras[next])
      next += 1
    } else {
      totals.push(kept[at])
    }
  }

  totals
}

// ## An honest limit costs nothing

// With everyone else's limits the same, a grower gets the smaller of their own limit and what
// they'd get without one.
pub proof fn a_limit_only_caps(
  method: Method,
  needs: [Need],
  fillable: [Limit],
  unlimited: [Limit],
  available: Size,
  grower: Int,
) {
  require is_lifted(unlimited, fillable, needs, grower)
  claim if share_day(method, needs, fillable, available) returns bins
      and share_day(method, needs, unlimited, available) returns free {
    bins[grower] == min(fillable[grower], free[grower])
  }

  if allocate(method, needs, available) returns first {
    (kept, kept_free) = (capped(first, fillable), capped(first, unlimited))
    in_step(method, needs, fillable, unlimited, available, grower, kept, kept_free)
  }
}

// Whether `unlimited` is what everyone can fill once this grower's limit is cleared.
pub spec fn is_lifted(unlimited: [Limit], fillable: [Limit], needs: [Need], grower: Int) -> Bool {
  0 <= grower < needs.size <= max_growers
    and fillable.size == needs.size
    and unlimited.size == needs.size
    and every i in 0..needs.size {
      fillable[i] <= needs[i]
        and unlimited[i] == if i == grower { Int(needs[i]) } else { Int(fillable[i]) }
    }
}

// Everyone's bins after all the sharings that are still to come, or none if one doesn't return.
spec fn settled(
  method: Method,
  needs: [Need],
  fillable: [Limit],
  available: Size,
  basis: Basis,
  kept: [Int],
) -> List<Int>? {
  require may_keep(kept, needs, fillable, available)
  decreases available - kept.sum()

  if kept.sum() >= min(available, fillable.sum(it => it)) { return kept }
  next = try next_sharing(method, needs, fillable, available, basis, kept)
  settled(method, needs, fillable, available, basis, next)
}

// To a proof, this is none if the sharing doesn't return.
fn next_sharing(
  method: Method,
  needs: [Need],
  fillable: [Limit],
  available: Size,
  basis: Basis,
  kept: [Int],
) -> List<Int>? {
  proved require may_keep(kept, needs, fillable, available)
  proved require kept.sum() < min(available, fillable.sum(it => it))

  share_again(method, needs, fillable, available, basis, kept)
}

// No sharing takes away a bin that was kept.
proof fn stays_kept(
  method: Method,
  needs: [Need],
  fillable: [Limit],
  available: Size,
  kept: [Int],
) {
  require may_keep(kept, needs, fillable, available)
  decreases available - kept.sum()
  claim if settled(method, needs, fillable, available, :locked_need, kept) is some(bins) {
    bins.size == needs.size and every i in 0..needs.size { kept[i] <= bins[i] <= fillable[i] }
  }

  if kept.sum() < min(available, fillable.sum(it => it))
      and next_sharing(method, needs, fillable, available, :locked_need, kept) is some(next) {
    stays_kept(method, needs, fillable, available, next)
  }
}

// Each sharing is the same with the limit as without it, until its grower reaches it. From then on
// they stay there with it, and can only gain without it.
proof fn in_step(
  method: Method,
  needs: [Need],
  fillable: [Limit],
  unlimited: [Limit],
  available: Size,
  grower: Int,
  kept: [Int],
  free: [Int],
) {
  require is_lifted(unlimited, fillable, needs, grower)
  require may_keep(kept, needs, fillable, available), may_keep(free, needs, unlimited, available)
  require every i in 0..needs.size { kept[i] == min(free[i], fillable[i]) }
  decreases available - kept.sum()
  claim if settled(method, needs, fillable, available, :locked_need, kept) is some(last)
      and settled(method, needs, unlimited, available, :locked_need, free) is some(last_free) {
    last[grower] == min(fillable[grower], last_free[grower])
  }

  stays_kept(method, needs, fillable, available, kept)
  stays_kept(method, needs, unlimited, available, free)
  if kept[grower] < fillable[grower] {
    prove kept == free
    prove kept.sum() < fillable.sum(it => it) and kept.sum() < unlimited.sum(it => it)
    if kept.sum() < available
        and next_sharing(method, needs, fillable, available, :locked_need, kept) is some(next)
        and next_sharing(method, needs, unlimited, available, :locked_need, free)
          is some(next_free) {
      in_step(method, needs, fillable, unlimited, available, grower, next, next_free)
    }
  }
}
