// Approval voting, in which each grower ticks every method that they could live with.
import ./methods { Method }
import ./outcomes { ByMethod, by_method }

pub type Vote = ByMethod<Bool>

pub const approves_nothing: Vote = by_method(_ => false)

// How many growers approved each method.
pub type Tally = ByMethod<Int>

pub fn count_approvals(votes: [Vote]) -> Tally {
  claim result.proportional == votes.count(vote => vote.proportional)
  claim result.equal_bins == votes.count(vote => vote.equal_bins)
  claim result.equal_cuts == votes.count(vote => vote.equal_cuts)

  by_method(method => Int(votes.count(vote => vote.get(method))))
}

// Whether somebody approved this method, and no other beat it.
pub fn is_most_approved(tally: Tally, method: Method) -> Bool {
  claim result
    == (tally.get(method) > 0 and every other: Method { tally.get(other) <= tally.get(method) })

  highest = max(tally.proportional, max(tally.equal_bins, tally.equal_cuts))
  highest > 0 and tally.get(method) == highest
}

// This has several methods if they tie, and none if nobody approved any.
pub fn most_approved(tally: Tally) -> List<Method> {
  claim every method: Method { result.has(method) == is_most_approved(tally, method) }

  Method.all.filter(method => is_most_approved(tally, method))
}

pub spec fn ties_with_another(tally: Tally, method: Method) -> Bool {
  [tally.proportional, tally.equal_bins, tally.equal_cuts].count(it => it == tally.get(method)) > 1
}
