// The officer's view of who is in a ballot. `id` is always the ballot's.
import calls { Seen }
import server/backend { Staff, Tx }
import server/private_rows { Private }
import ../share/methods { Need }
import ../share/outcomes { ByMethod }
import ../share/queensland
import ./access { GrowerNeed }
import ./account { name_of }
import ./ballot { Scenario }
import ./facts
import ./notices
import ./roles
import ./stage { Reason }
import ./state { database, State }

pub data Grower { key id: Text, name: Text, need: Need, has_voted: Bool }

// `shares` is in the order of the Roll's growers.
pub data Comparison { scenario: Scenario, shares: List<ByMethod<Int>> }
pub data Roll { growers: List<Grower>, comparisons: List<Comparison> }

// These are in the order that their needs were entered.
pub fn growers_in(db: State, officer: Staff, id: Str) -> List<Grower> {
  named = access.named_needs(db, officer, id)
  named.map(it => Grower {
    id: it.grower_id,
    name: name_of(db, it.grower_id),
    need: it.need,
    has_voted: db.votes.has((id, it.grower_id)),
  })
}

export query taking_part(officer: Staff, db: State, id: Text) -> Roll {
  claim succeeds == (db.ballots.row(id) is not none)

  // It has the ballot's growers, and each of its shortages.
  claim if succeeds and db.ballots.row(id) is some(listed) {
    result.growers.map(it => GrowerNeed { grower_id: it.id, need: it.need }) == access.roll(db, id)
      and result.comparisons.map(it => it.scenario) == listed.mildest_first()
  }

  claim if succeeds {
    every it in result.growers { it.name == (db.names.row(it.id) else "") }
  }

  // Beside each grower are the same bins that the grower is shown.
  claim if succeeds {
    every it in result.comparisons {
      it.shares.size == result.growers.size and every i, grower in result.growers {
        facts.are_shares_of(it.shares[i], db, id, grower.id, it.scenario.shortage.available)
      }
    }
  }

  saved = access.find_ballot(db, id)
  growers = growers_in(db, officer, id)
  needs = growers.map(grower => grower.need)

  // No grower is listed twice, so looking one up by their id finds the same place.
  prove needs == access.roll(db, id).map(it => it.need)
  prove every i, grower in growers {
    access.roll(db, id).find_where(it => it.grower_id == grower.id) == i
  }

  comparisons = saved.mildest_first().map(scenario => Comparison {
    scenario,
    shares: outcomes.compare(needs, scenario.shortage.available),
  })

  Roll { growers, comparisons }
}

// The names of the growers who have an account, but no need in this ballot.
export query missing(_: Staff, id: Text) -> List<Text> {
  db = database.state()
  _ = access.find_ballot(db, id)
  database.members()
    .list().items
    .filter(member => roles.with_rank(member.role) is :grower and not member.disabled)
    .filter(member => not db.needs.has((id, member.id)))
    .map(member => name_of(db, member.id))
    .sorted()
}

const days_to_wait = 3

// An officer can't set a need, but can take one out and tell its grower why. The opening then waits
// for another, so that this can't be used to take their vote.
export mutation send_back(
  officer: Staff,
  edit db: State,
  edit tx: Tx,
  id: Text,
  seen: Seen<Grower>,
  reason: Reason,
) {
  _ = access.unlocked_ballot(db, id)
  growers = growers_in(db, officer, id)
  grower = growers.first_where(it => it.id == seen.value.id)
    else fail calls.not_found("That need is no longer in the ballot.")
  seen.check_unchanged(grower)
  db.needs.remove((id, grower.id))
  db.send_backs.put((id, grower.id), Private(grower.id, reason))
  last_day = queensland.date(tx.now).plus_days(days_to_wait) else panic("the calendar has run out")
  db.waits.put((id, grower.id), last_day)
  notices.tell(db, edit tx, id, grower.id, :progress, "your need has been sent back")
}
