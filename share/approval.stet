// Approval voting, in which each grower ticks every method that they could live with.
import ./outcomes { ByMethod, by_method }

pub type Vote = ByMethod<Bool>

pub const approves_nothing: Vote = by_method(_ => false)
