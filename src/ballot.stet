// A ballot is one decision on how bins will be shared, usually for a season.
import ../share/approval { Vote }
import ../share/methods { Need }
import ./stage { Stage }

pub type Title = Text
  where not it.is_blank() and it.char_count() <= 80, "Enter a name of up to 80 characters."

pub type Cause = Text
  where not it.is_blank() and it.char_count() <= 60,
    "Say what the cause is, in up to 60 characters."

pub type Bins = Int where 0 <= it <= 1_000_000, "Enter a whole number of bins, from 0 to a million."

// A day on which the mill has only `available` bins for all the growers together.
pub data Shortage { cause: Cause, available: Bins }

// A shortage that might happen, on which the methods are compared.
pub data Scenario { key id: Text, shortage: Shortage }

// A shortage that's real. Its shares aren't saved, since the needs and the method can't change,
// and nor can the limits of a day that has passed, or which side of the changeover it's on.
pub data ShortDay { shortage: Shortage }

// A grower's usual daily need in one ballot. `turn` sorts after that of each earlier entry.
pub data Entry { need: Need, turn: Text }

// A grower's ballot paper.
pub data Paper { vote: Vote }

pub data Ballot { title: Title, scenarios: List<Scenario> = [], stage: Stage = :collecting }

// Every screen lists the scenarios in this order.
pub fn Ballot.mildest_first(self) -> List<Scenario> {
  claim is_permutation(result, @scenarios)
  claim every i in 1..result.size {
    result[i - 1].shortage.available >= result[i].shortage.available
  }

  @scenarios.sorted_by(scenario => 0 - scenario.shortage.available)
}
