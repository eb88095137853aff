// What the three methods give, side by side.
import ./methods { Method, Need, allocate, max_growers }

// One value for each method, such as a grower's bins.
pub data ByMethod<T: Copy + Owned> { proportional: T, equal_bins: T, equal_cuts: T }

pub fn by_method<T: Copy + Owned>(value: fn(Method) -> T) -> ByMethod<T> {
  ByMethod {
    proportional: value(:proportional),
    equal_bins: value(:equal_bins),
    equal_cuts: value(:equal_cuts),
  }
}

pub fn ByMethod.get(self, method: Method) -> T {
  match method {
    :proportional => @proportional
    :equal_bins => @equal_bins
    :equal_cuts => @equal_cuts
  }
}

// Whether `bins` has what this grower gets, each under the name of the method that gives it.
pub spec fn are_bins_of(bins: ByMethod<Int>, needs: [Need], grower: Int, available: Size) -> Bool {
  0 <= grower < needs.size <= max_growers
    and bins.proportional == allocate(:proportional, needs, available)[grower]
    and bins.equal_bins == allocate(:equal_bins, needs, available)[grower]
    and bins.equal_cuts == allocate(:equal_cuts, needs, available)[grower]
}

// Each grower's bins under each method, in the order of `needs`.
pub fn compare(needs: [Need], available: Size) -> List<ByMethod<Int>> {
  claim result.size == needs.size
  claim every grower, bins in result { are_bins_of(bins, needs, grower, available) }

  shares = Method.all.map(method => allocate(method, needs, available))
  List.filled_by(needs.size, grower => by_method(method => shares[Int(method)][grower]))
}

// What one grower gets when the mill has `available` bins.
pub data Outcome { available: Size, bins: ByMethod<Int> }

pub fn outcome(needs: [Need], grower: Size, available: Size) -> Outcome {
  claim result.available == available and are_bins_of(result.bins, needs, grower, available)

  Outcome { available, bins: compare(needs, available)[grower] }
}

pub const curve_steps = 20

// One grower's outcomes, in even steps from no bins at all up to enough for everyone.
pub fn curve(needs: [Need], grower: Size) -> List<Outcome> {
  claim result.size == curve_steps + 1
  claim result[0].available == 0 and result[curve_steps].available == needs.sum(need => need)
  claim every point in result { are_bins_of(point.bins, needs, grower, point.available) }

  whole = methods.total(needs)
  List.filled_by(curve_steps + 1, step => outcome(needs, grower, whole * step / curve_steps))
}
