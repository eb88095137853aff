// What the scenes share. Most use three growers who need 20, 60 and 120 bins, 200 in all.
import calls { Edit, ExportCall, Seen }
import test_tabs { BrowserTab }
import time
import server/scenarios { TestClient }
import ../../share/approval { Vote, approves_nothing }
import ../../share/handing_back { Limit }
import ../../share/methods { Method, Need }
import ../../share/outcomes { by_method }
import ../ballot { Bins, Shortage, Title }
import ../ballots { Overview }
import ../limits
import ../needs
import ../opening { Figures }
import ../people
import ../results
import ../roles { Role }
import ../roll
import ../schedule { Days }
import ../short_days { RunSheet }
import ../shortages
import ../stage { Reason }
import ../votes
import ./accounts { id_of, joined, signed_in }
import ./dates { june, march, skip_to, tomorrow }

pub data Mill { id: Text, officer: TestClient, ann: TestClient, bo: TestClient, cy: TestClient }

// A ballot that has two possible shortages, and no needs yet.
pub fn new_mill() -> Mill {
  (officer, ann, bo, cy) = (signed_in("admin"), joined("ann"), joined("bo"), joined("cy"))
  id = officer.send(Server.ballots.start("2027 crush"))
  officer.send(Server.shortages.add(id, Shortage { cause: "Flood", available: 50 }))
  officer.send(Server.shortages.add(id, Shortage { cause: "Loco down", available: 120 }))
  Mill { id, officer, ann, bo, cy }
}

// They're entered in a different order from their names, accounts and sizes.
pub fn mill_with_needs() -> Mill {
  mill = new_mill()
  mill.enter_need(mill.bo, 60)
  mill.enter_need(mill.cy, 120)
  mill.enter_need(mill.ann, 20)
  mill
}

// Cy, Ann and Bo need 40, 100 and 60 bins, and the one possible shortage has 120.
pub fn north_mill() -> Mill {
  (officer, ann, bo, cy) = (signed_in("admin"), joined("Ann"), joined("Bo"), joined("Cy"))
  id = officer.send(Server.ballots.start("North"))
  officer.send(Server.shortages.add(id, Shortage { cause: "Loco down", available: 120 }))
  mill = Mill { id, officer, ann, bo, cy }
  mill.enter_need(mill.cy, 40)
  mill.enter_need(mill.ann, 100)
  mill.enter_need(mill.bo, 60)
  mill
}

pub fn Mill.tab(self, person: TestClient) -> BrowserTab { person.open_tab("/ballots/{@id}") }

pub fn Mill.sheet_tab(self, date: time.Date) -> BrowserTab {
  @officer.open_tab("/ballots/{@id}/days/{date}")
}

pub fn Mill.seen_by(self, person: TestClient) -> Overview { person.send(Server.ballots.one(@id)) }

pub fn Mill.enter_need(self, grower: TestClient, need: Need) {
  _ = grower.send(Server.needs.enter(@id, Edit.of(@seen_by(grower).my_need, some(need))))
}

pub fn Mill.send_back(self, name: Str, reason: Reason = "Too high") {
  growers = @officer.send(Server.roll.taking_part(@id)).growers
  grower = growers.first_where(it => it.name == name) else panic("they have no need")
  @officer.send(Server.roll.send_back(@id, Seen.of(grower), reason))
}

pub fn Mill.set_disabled(self, name: Str, is_disabled: Bool) {
  _ = @officer.send(Server.people.set_disabled(id_of(@officer, name), is_disabled))
}

pub fn Mill.set_role(self, name: Str, role: Role) {
  _ = @officer.send(Server.people.set_role(id_of(@officer, name), role))
}

pub fn Mill.figures(self) -> Seen<Figures> {
  Seen.of(@officer.send(Server.opening.readiness(@id)).figures)
}

pub fn Mill.open_voting(self) {
  @officer.send(Server.opening.open_voting(@id, @figures(), tomorrow()))
}

pub fn voting_mill() -> Mill {
  mill = mill_with_needs()
  mill.open_voting()
  mill
}

pub fn first_vote(id: Str, approved: [Method]) -> ExportCall<Vote> {
  Server.votes.cast(id, Edit.of(approves_nothing, by_method(method => approved.has(method))))
}

pub fn Mill.vote(self, grower: TestClient, approved: [Method]) {
  _ = grower.send(first_vote(@id, approved))
}

// Equal bins has three approvals, proportional shares two, and equal cuts one.
pub fn mill_with_votes() -> Mill {
  mill = voting_mill()
  mill.vote(mill.ann, [:equal_bins])
  mill.vote(mill.bo, [:equal_bins, :proportional])
  mill.vote(mill.cy, Method.all)
  mill
}

pub fn Mill.count_votes(self) { @officer.send(Server.results.count_votes(@id)) }

pub fn Mill.record(self, method: Method) { @officer.send(Server.results.record(@id, method, none)) }

pub fn decided_mill() -> Mill {
  mill = mill_with_votes()
  mill.count_votes()
  mill.record(:equal_bins)
  mill
}

pub type Reached = collecting | voting | voting_over | counted | decided | called_off

// Takes a ballot that's collecting needs on to any stage. Only Ann votes.
pub fn Mill.go_on_to(self, stage: Reached) {
  if stage is :collecting { return }
  @open_voting()
  @vote(@ann, [:equal_bins])
  if stage is :called_off { @officer.send(Server.results.call_off(@id, "A slip")) }
  if stage is :voting | :called_off { return }
  scenarios.wait(30h)
  if stage is :counted | :decided { @count_votes() }
  if stage is :decided { @record(:equal_bins) }
}

pub fn Mill.post_short_day(self, date: time.Date, available: Bins) {
  @officer.send(Server.short_days.post(@id, date, Shortage { cause: "Derailment", available }))
}

pub fn Mill.remove_short_day(self, date: time.Date) {
  listed = @officer.send(Server.short_days.list(@id))
  day = listed.first_where(it => it.posting.date == date) else panic("that day isn't posted")
  @officer.send(Server.short_days.remove(@id, Seen.of(day.posting)))
}

pub fn Mill.decide(self, method: Method, growers: [TestClient]) {
  @open_voting()
  for grower in growers { @vote(grower, [method]) }
  @count_votes()
  @record(method)
}

// The North ballot at 9 am on Monday 7 June, decided, with no short day.
pub fn decided_north(method: Method = :proportional) -> Mill {
  skip_to(june(7), 9h)
  mill = north_mill()
  mill.decide(method, [copy mill.ann, copy mill.bo, copy mill.cy])
  mill
}

// The same, with 120 bins posted for 7, 8 and 9 June.
pub fn june_mill(method: Method = :proportional) -> Mill {
  mill = decided_north(method: method)
  for day in 7..=9 { mill.post_short_day(june(day), 120) }
  scenarios.wait(1m)
  mill
}

pub fn Mill.set_limit(self, grower: TestClient, bins: Limit, days: Days) {
  grower.send(Server.limits.set_own(@id, bins, days))
}

pub fn Mill.set_limit_for(self, name: Str, bins: Limit, days: Days, reason: Reason) {
  @officer.send(Server.limits.set_for(@id, id_of(@officer, name), bins, days, reason))
}

pub fn Mill.sheet_on(self, date: time.Date) -> RunSheet {
  @officer.send(Server.short_days.run_sheet(@id, date)) else panic("that day isn't posted")
}

// A run sheet's bins, in the order that the needs were entered.
pub fn Mill.bins_on(self, date: time.Date) -> List<Int> {
  @sheet_on(date).deliveries.map(it => it.bins)
}

// Another ballot on the same server, in which only Ann and Bo have entered their needs.
pub fn ballot_for_two(officer: TestClient, ann: TestClient, bo: TestClient) -> Mill {
  id = officer.send(Server.ballots.start("River line"))
  officer.send(Server.shortages.add(id, Shortage { cause: "Flood", available: 50 }))
  mill = Mill { id, officer, ann, bo, cy: scenarios.anonymous() }
  mill.enter_need(ann, 20)
  mill.enter_need(bo, 60)
  mill
}

// Another ballot on the same server, which is ready to open.
pub fn start_beside(
  north: Mill,
  title: Title,
  needs: [(TestClient, Need)],
  worst: Bins = 10,
) -> Mill {
  mill = Mill { ..north, id: north.officer.send(Server.ballots.start(title)) }
  mill.officer.send(Server.shortages.add(mill.id, Shortage { cause: "Flood", available: worst }))
  for (grower, need) in needs { mill.enter_need(grower, need) }
  mill
}

// The same, decided in proportion.
pub fn line_beside(
  north: Mill,
  title: Title,
  needs: [(TestClient, Need)],
  worst: Bins = 10,
) -> Mill {
  mill = start_beside(north, title, needs, worst: worst)
  mill.decide(:proportional, needs.map(it => copy it.0))
  mill
}

// Takes another ballot through a season, so that the generated tests see each of its calls work.
pub fn use_every_call(officer: TestClient, grower: TestClient, neighbour: TestClient) -> Mill {
  mill = ballot_for_two(officer, grower, neighbour)
  grower.send(Server.needs.withdraw(mill.id, Seen<Need?>.of(20)))
  mill.enter_need(grower, 25)
  flood = copy mill.seen_by(officer).scenarios[0]
  worse = Edit.of(flood.shortage, Shortage { ..flood.shortage, available: 40 })
  _ = officer.send(Server.shortages.change(mill.id, flood.id, worse))
  mill.open_voting()
  officer.send(Server.opening.extend(mill.id, march(3)))
  mill.vote(grower, [:equal_bins])
  mill.vote(neighbour, [])
  mill.count_votes()
  mill.record(:equal_bins)
  mill.post_short_day(march(10), 50)

  mistaken = officer.send(Server.ballots.start("A false start"))
  officer.send(Server.results.call_off(mistaken, "Started twice"))
  mill
}

// A server with only those two growers and no mail left to send, which keeps a simulation short.
pub fn small_mill() -> Mill {
  mill = ballot_for_two(signed_in("admin"), joined("ann"), joined("bo"))
  scenarios.wait(1s)
  mill
}
