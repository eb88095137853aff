// A ballot and its people, with a step for each thing that they can do to it. scenes.tests has
// ballots that are ready to use.
import calls { Edit, ExportCall, Seen }
import test_tabs { BrowserTab }
import time
import server/scenarios { TestClient }
import ../../share/approval { Vote, approves_nothing }
import ../../share/handing_back { Limit }
import ../../share/methods { Method, Need }
import ../../share/outcomes { by_method }
import ../ballot { Bins, Shortage, Title }
import ../ballots { Overview }
import ../limits
import ../needs
import ../opening { Figures }
import ../people
import ../results
import ../roles { Role }
import ../roll
import ../schedule { Days }
import ../short_days { RunSheet }
import ../shortages
import ../stage { Reason }
import ../votes
import ./accounts { id_of }
import ./dates { tomorrow }

// `id` is the ballot's, and is blank until one is started. `officer` is the first admin.
pub data Mill {
  id: Text = "",
  officer: TestClient,
  ann: TestClient,
  bo: TestClient,
  cy: TestClient,
}

// For steps that are drawn at random.
pub table Who | label: Str {
  ann         | "Ann"
  bo          | "Bo"
  cy          | "Cy"
}

pub fn Mill.grower(self, who: Who) -> TestClient {
  match who {
    :ann => @ann
    :bo => @bo
    :cy => @cy
  }
}

// ## Starting a ballot

// Returns a new ballot on the same server, whose needs have been entered in the order given. The
// default shortage is below any two needs, so that voting can open.
pub fn Mill.start_ballot(
  self,
  title: Title,
  needs: [(TestClient, Need)],
  possible: [Shortage] = [Shortage { cause: "Flood", available: 1 }],
) -> Mill {
  mill = Mill { ..self, id: @officer.send(Server.ballots.start(title)) }
  for shortage in possible { @officer.send(Server.shortages.add(mill.id, shortage)) }
  for (grower, need) in needs { mill.enter_need(grower, need) }
  mill
}

// The same, decided in proportion.
pub fn Mill.decided_ballot(self, title: Title, needs: [(TestClient, Need)]) -> Mill {
  mill = @start_ballot(title, needs)
  mill.decide(:proportional, needs.map(it => copy it.0))
  mill
}

// ## Steps

pub fn Mill.enter_need(self, grower: TestClient, need: Need) {
  _ = grower.send(Server.needs.enter(@id, Edit.of(@seen_by(grower).my_need, some(need))))
}

pub fn Mill.send_back(self, name: Str, reason: Reason = "Too high") {
  growers = @officer.send(Server.roll.taking_part(@id)).growers
  grower = growers.first_where(it => it.name == name) else panic("they have no need")
  @officer.send(Server.roll.send_back(@id, Seen.of(grower), reason))
}

pub fn Mill.set_disabled(self, name: Str, is_disabled: Bool) {
  _ = @officer.send(Server.people.set_disabled(id_of(@officer, name), is_disabled))
}

pub fn Mill.set_role(self, name: Str, role: Role) {
  _ = @officer.send(Server.people.set_role(id_of(@officer, name), role))
}

pub fn Mill.figures(self) -> Seen<Figures> {
  Seen.of(@officer.send(Server.opening.readiness(@id)).figures)
}

pub fn Mill.open_voting(self) {
  @officer.send(Server.opening.open_voting(@id, @figures(), tomorrow()))
}

pub fn first_vote(id: Str, approved: [Method]) -> ExportCall<Vote> {
  Server.votes.cast(id, Edit.of(approves_nothing, by_method(method => approved.has(method))))
}

pub fn Mill.vote(self, grower: TestClient, approved: [Method]) {
  _ = grower.send(first_vote(@id, approved))
}

pub fn Mill.count_votes(self) { @officer.send(Server.results.count_votes(@id)) }

pub fn Mill.record(self, method: Method) { @officer.send(Server.results.record(@id, method, none)) }

pub fn Mill.decide(self, method: Method, growers: [TestClient]) {
  @open_voting()
  for grower in growers { @vote(grower, [method]) }
  @count_votes()
  @record(method)
}

pub type Reached = collecting | voting | voting_over | counted | decided | called_off

// Takes a ballot that's collecting needs on to any stage. Only Ann votes.
pub fn Mill.go_on_to(self, stage: Reached) {
  if stage is :collecting { return }
  @open_voting()
  @vote(@ann, [:equal_bins])
  if stage is :called_off { @officer.send(Server.results.call_off(@id, "A slip")) }
  if stage is :voting | :called_off { return }
  scenarios.wait(30h)
  if stage is :counted | :decided { @count_votes() }
  if stage is :decided { @record(:equal_bins) }
}

pub fn Mill.post_short_day(self, date: time.Date, available: Bins) {
  @officer.send(Server.short_days.post(@id, date, Shortage { cause: "Derailment", available }))
}

pub fn Mill.remove_short_day(self, date: time.Date) {
  listed = @officer.send(Server.short_days.list(@id))
  day = listed.first_where(it => it.posting.date == date) else panic("that day isn't posted")
  @officer.send(Server.short_days.remove(@id, Seen.of(day.posting)))
}

pub fn Mill.set_limit(self, grower: TestClient, bins: Limit, days: Days) {
  grower.send(Server.limits.set_own(@id, bins, days))
}

pub fn Mill.set_limit_for(self, name: Str, bins: Limit, days: Days, reason: Reason) {
  @officer.send(Server.limits.set_for(@id, id_of(@officer, name), bins, days, reason))
}

// ## What people see

pub fn Mill.tab(self, person: TestClient) -> BrowserTab { person.open_tab("/ballots/{@id}") }

pub fn Mill.sheet_tab(self, date: time.Date) -> BrowserTab {
  @officer.open_tab("/ballots/{@id}/days/{date}")
}

pub fn Mill.seen_by(self, person: TestClient) -> Overview { person.send(Server.ballots.one(@id)) }

pub fn Mill.sheet_on(self, date: time.Date) -> RunSheet {
  @officer.send(Server.short_days.run_sheet(@id, date)) else panic("that day isn't posted")
}

// A run sheet's bins, in the order that the needs were entered.
pub fn Mill.bins_on(self, date: time.Date) -> List<Int> {
  @sheet_on(date).deliveries.map(it => it.bins)
}
