// The stages that a ballot goes through.
import time
import ../share/approval { Tally }
import ../share/methods { Method }
import ../share/queensland

// Why an officer did something.
pub type Reason = Text
  where not it.is_blank() and it.char_count() <= 300, "Give a reason of up to 300 characters."

// No code can make or save one of these for a method that lost.
pub data Decision { tally: Tally, method: Method, tie_reason: Reason? }
  where approval.is_most_approved(tally, method)

pub type Stage =
  | collecting
  | voting(last_day: time.Date)
  | counted(Tally)
  | decided(Decision)
  | called_off(Reason)

pub fn Stage.takes_votes(self, now: Moment) -> Bool {
  // Votes are taken from the opening until midnight in Queensland on the last day.
  claim if queensland.is_dated(now) {
    result == (self is :voting(day) and not queensland.is_over(day, now))
  }

  self is :voting(last_day) and queensland.date(now) <= last_day
}

pub spec fn has_winner(tally: Tally) -> Bool {
  tally.proportional > 0 or tally.equal_bins > 0 or tally.equal_cuts > 0
}

pub fn Stage.can_be_called_off(self) -> Bool {
  // Once a count has a winner, the officer can't set it aside. Until then there's a way out.
  claim result
    == (self is :collecting | :voting(_) or (self is :counted(counts) and not has_winner(counts)))

  match self {
    :collecting | :voting(_) => true
    :counted(tally) => approval.most_approved(tally).is_empty()
    :decided(_) | :called_off(_) => false
  }
}

// Whether one change may take a ballot from this stage to `next`.
pub fn Stage.leads_to(self, next: Stage) -> Bool {
  // Locked figures are never unlocked, and a recorded result is never changed.
  claim if result and next is :collecting { self is :collecting }
  claim if result and self is :decided(_) { next == self }

  // A count that has a winner stands, and only a method that won it can be recorded.
  claim if result and self is :counted(counts) and any method: Method { counts.get(method) > 0 } {
    next == self or (next is :decided(chosen) and approval.is_most_approved(counts, chosen.method))
  }

  // No stage is skipped or returned to, and the last day to vote is never brought forward.
  claim if result and next != self {
    match next {
      :collecting => false
      :voting(day) => self is :collecting or (self is :voting(earlier) and earlier < day)
      :counted(_) => self is :voting(_)
      :decided(chosen) => self == :counted(chosen.tally)
      :called_off(_) => @can_be_called_off()
    }
  }

  // A ballot that's called off is never revived, and keeps its reason.
  claim if result and self is :called_off(_) { next == self }

  match (self, next) {
    (:collecting, :voting(_)) => true
    (:voting(last_day), :voting(new_last_day)) => last_day <= new_last_day
    (:voting(_), :counted(_)) => true
    (:counted(tally), :decided(decision)) => decision.tally == tally
    (_, :called_off(_)) if @can_be_called_off() => true
    else => self == next
  }
}
