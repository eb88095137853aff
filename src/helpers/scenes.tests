// Ballots that are ready for a scene. There are three, and each function is named after its own.
//
//   Ballot       Needs, in order of entry   Possible shortages
//   2027 crush   Bo 60, Cy 120, Ann 20      Flood 50, Loco down 120   For needs, votes and results
//   North        Cy 40, Ann 100, Bo 60      Loco down 120             For limits and accounts
//   River line   Ann 20, Bo 60              Flood 50                  A second or a quick ballot
//
// For any other, call `start_ballot` or `decided_ballot` on one of these.
import calls { Edit, Seen }
import server/scenarios { TestClient }
import ../../share/methods { Method, Need }
import ../ballot { Shortage }
import ../ballots
import ../needs
import ../opening
import ../results
import ../shortages
import ./accounts { joined, signed_in }
import ./dates { june, march, skip_to }
import ./mill { Mill }

const flood = Shortage { cause: "Flood", available: 50 }
const loco_down = Shortage { cause: "Loco down", available: 120 }

fn mill_without_ballot() -> Mill {
  Mill { officer: signed_in("admin"), ann: joined("Ann"), bo: joined("Bo"), cy: joined("Cy") }
}

// ## 2027 crush

pub fn crush_without_needs() -> Mill {
  mill_without_ballot().start_ballot("2027 crush", [], possible: [flood, loco_down])
}

// They're entered in a different order from their names, accounts and sizes.
pub fn crush_with_needs() -> Mill {
  mill = crush_without_needs()
  mill.enter_need(mill.bo, 60)
  mill.enter_need(mill.cy, 120)
  mill.enter_need(mill.ann, 20)
  mill
}

pub fn voting_crush() -> Mill {
  mill = crush_with_needs()
  mill.open_voting()
  mill
}

// Equal bins has three approvals, proportional shares two, and equal cuts one.
pub fn crush_with_votes() -> Mill {
  mill = voting_crush()
  mill.vote(mill.ann, [:equal_bins])
  mill.vote(mill.bo, [:equal_bins, :proportional])
  mill.vote(mill.cy, Method.all)
  mill
}

pub fn decided_crush() -> Mill {
  mill = crush_with_votes()
  mill.count_votes()
  mill.record(:equal_bins)
  mill
}

// ## North

pub fn north_with_needs() -> Mill {
  mill = mill_without_ballot()
  mill.start_ballot("North", [(mill.cy, 40), (mill.ann, 100), (mill.bo, 60)], possible: [loco_down])
}

// The North ballot at 9 am on Monday 7 June, decided, with no short day.
pub fn decided_north(method: Method = :proportional) -> Mill {
  skip_to(june(7), 9h)
  mill = north_with_needs()
  mill.decide(method, [copy mill.ann, copy mill.bo, copy mill.cy])
  mill
}

// The same, with 120 bins posted for 7, 8 and 9 June.
pub fn north_with_short_days(method: Method = :proportional) -> Mill {
  mill = decided_north(method: method)
  for day in 7..=9 { mill.post_short_day(june(day), 120) }
  scenarios.wait(1m)
  mill
}

// ## River line

// A ballot for any two growers, on a server that may have others.
pub fn river_with_needs(officer: TestClient, ann: TestClient, bo: TestClient) -> Mill {
  mill = Mill { officer, ann, bo, cy: scenarios.anonymous() }
  mill.start_ballot("River line", [(ann, 20), (bo, 60)], possible: [flood])
}

// A server with only those two growers and no mail left to send, which keeps a simulation short.
pub fn river_alone() -> Mill {
  mill = river_with_needs(signed_in("admin"), joined("Ann"), joined("Bo"))
  scenarios.wait(1s)
  mill
}

// Takes a River line through a season, so that the generated tests see each of its calls work.
pub fn use_every_call(officer: TestClient, grower: TestClient, neighbour: TestClient) -> Mill {
  mill = river_with_needs(officer, grower, neighbour)
  grower.send(Server.needs.withdraw(mill.id, Seen<Need?>.of(20)))
  mill.enter_need(grower, 25)
  scenario = copy mill.seen_by(officer).scenarios[0]
  worse = Edit.of(scenario.shortage, Shortage { ..scenario.shortage, available: 40 })
  _ = officer.send(Server.shortages.change(mill.id, scenario.id, worse))
  mill.open_voting()
  officer.send(Server.opening.extend(mill.id, march(3)))
  mill.vote(grower, [:equal_bins])
  mill.vote(neighbour, [])
  mill.count_votes()
  mill.record(:equal_bins)
  mill.post_short_day(march(10), 50)

  mistaken = officer.send(Server.ballots.start("A false start"))
  officer.send(Server.results.call_off(mistaken, "Started twice"))
  mill
}
