// The stages that a ballot goes through.
import time
import ../share/queensland

// Why an officer did something.
pub type Reason = Text
  where not it.is_blank() and it.char_count() <= 300, "Give a reason of up to 300 characters."

pub type Stage = collecting | voting(last_day: time.Date)

pub fn Stage.takes_votes(self, now: Moment) -> Bool {
  self is :voting(last_day) and queensland.date(now) <= last_day
}

// Whether one change may take a ballot from this stage to `next`.
pub fn Stage.leads_to(self, next: Stage) -> Bool {
  match (self, next) {
    (:collecting, :voting(_)) => true
    (:voting(last_day), :voting(new_last_day)) => last_day <= new_last_day
    else => self == next
  }
}
