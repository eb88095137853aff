// What the scenes share. Most use three growers who need 20, 60 and 120 bins, 200 in all.
import calls { Edit, ExportCall, Seen }
import test_tabs { BrowserTab, css }
import time
import server/scenarios { TestClient }
import ../share/approval { Vote, approves_nothing }
import ../share/methods { Method, Need }
import ../share/outcomes { by_method }
import ./account { joined, signed_in }
import ./ballot { Bins, Shortage }
import ./ballots { Overview }
import ./needs
import ./opening { Figures }
import ./results
import ./short_days
import ./shortages
import ./votes

pub data Mill { id: Text, officer: TestClient, ann: TestClient, bo: TestClient, cy: TestClient }

// A ballot that has two possible shortages, and no needs yet.
pub fn new_mill() -> Mill {
  (officer, ann, bo, cy) = (signed_in("admin"), joined("ann"), joined("bo"), joined("cy"))
  id = officer.send(Server.ballots.start("2027 crush"))
  officer.send(Server.shortages.add(id, Shortage { cause: "Flood", available: 50 }))
  officer.send(Server.shortages.add(id, Shortage { cause: "Loco down", available: 120 }))
  Mill { id, officer, ann, bo, cy }
}

// They're entered in a different order from their names, accounts and sizes.
pub fn mill_with_needs() -> Mill {
  mill = new_mill()
  mill.enter_need(mill.bo, 60)
  mill.enter_need(mill.cy, 120)
  mill.enter_need(mill.ann, 20)
  mill
}

pub fn Mill.tab(self, person: TestClient) -> BrowserTab { person.open_tab("/ballots/{@id}") }

pub fn Mill.seen_by(self, person: TestClient) -> Overview { person.send(Server.ballots.one(@id)) }

pub fn Mill.enter_need(self, grower: TestClient, need: Need) {
  _ = grower.send(Server.needs.enter(@id, Edit.of(@seen_by(grower).my_need, some(need))))
}

// The cells in one column of the screen's table, counting from 1.
pub fn column(tab: BrowserTab, number: Int) -> List<Text> {
  tab.texts(css("tbody tr > :nth-child({number})"))
}

// A scene starts at 7 pm on Monday 1 March 2027 in Queensland.
pub fn march(day: Int) -> time.Date { time.Date.of(2027, 3, day) else never }

pub fn Mill.figures(self) -> Seen<Figures> {
  Seen.of(@officer.send(Server.opening.readiness(@id)).figures)
}

pub fn Mill.open_voting(self) {
  @officer.send(Server.opening.open_voting(@id, @figures(), march(2)))
}

pub fn voting_mill() -> Mill {
  mill = mill_with_needs()
  mill.open_voting()
  mill
}

pub fn first_vote(id: Str, approved: [Method]) -> ExportCall<Vote> {
  Server.votes.cast(id, Edit.of(approves_nothing, by_method(method => approved.has(method))))
}

pub fn Mill.vote(self, grower: TestClient, approved: [Method]) {
  _ = grower.send(first_vote(@id, approved))
}

// Equal bins has three approvals, proportional shares two, and equal cuts one.
pub fn mill_with_votes() -> Mill {
  mill = voting_mill()
  mill.vote(mill.ann, [:equal_bins])
  mill.vote(mill.bo, [:equal_bins, :proportional])
  mill.vote(mill.cy, Method.all)
  mill
}

pub fn Mill.count_votes(self) { @officer.send(Server.results.count_votes(@id)) }

pub fn Mill.record(self, method: Method) { @officer.send(Server.results.record(@id, method, none)) }

pub fn decided_mill() -> Mill {
  mill = mill_with_votes()
  mill.count_votes()
  mill.record(:equal_bins)
  mill
}

pub type Reached = collecting | voting | voting_over | counted | decided | called_off

// Takes a ballot that's collecting needs on to any stage. Only Ann votes.
pub fn Mill.go_on_to(self, stage: Reached) {
  if stage is :collecting { return }
  @open_voting()
  @vote(@ann, [:equal_bins])
  if stage is :called_off { @officer.send(Server.results.call_off(@id, "A slip")) }
  if stage is :voting | :called_off { return }
  scenarios.wait(30h)
  if stage is :counted | :decided { @count_votes() }
  if stage is :decided { @record(:equal_bins) }
}

pub fn Mill.post_short_day(self, date: time.Date, available: Bins) {
  @officer.send(Server.short_days.post(@id, date, Shortage { cause: "Derailment", available }))
}

// Another ballot on the same server, in which only Ann and Bo have entered their needs.
pub fn ballot_for_two(officer: TestClient, ann: TestClient, bo: TestClient) -> Mill {
  id = officer.send(Server.ballots.start("River line"))
  officer.send(Server.shortages.add(id, Shortage { cause: "Flood", available: 50 }))
  mill = Mill { id, officer, ann, bo, cy: scenarios.anonymous() }
  mill.enter_need(ann, 20)
  mill.enter_need(bo, 60)
  mill
}

// Takes another ballot through a season, so that the generated tests see each of its calls work.
pub fn use_every_call(officer: TestClient, grower: TestClient, neighbour: TestClient) -> Mill {
  mill = ballot_for_two(officer, grower, neighbour)
  grower.send(Server.needs.withdraw(mill.id, Seen<Need?>.of(20)))
  mill.enter_need(grower, 25)
  flood = copy mill.seen_by(officer).scenarios[0]
  worse = Edit.of(flood.shortage, Shortage { ..flood.shortage, available: 40 })
  _ = officer.send(Server.shortages.change(mill.id, flood.id, worse))
  mill.open_voting()
  officer.send(Server.opening.extend(mill.id, march(3)))
  mill.vote(grower, [:equal_bins])
  mill.vote(neighbour, [])
  mill.count_votes()
  mill.record(:equal_bins)
  mill.post_short_day(march(9), 50)

  mistaken = officer.send(Server.ballots.start("A false start"))
  officer.send(Server.results.call_off(mistaken, "Started twice"))
  mill
}

// A server with only those two growers and no mail left to send, which keeps a simulation short.
pub fn small_mill() -> Mill {
  mill = ballot_for_two(signed_in("admin"), joined("ann"), joined("bo"))
  scenarios.wait(1s)
  mill
}
