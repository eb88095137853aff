// An open form keeps what was typed while others change the ballot.
import calls { Edit, Seen }
import test_tabs { BrowserTab, css }
import server/scenarios { stored_rows, wait }
import ../share/methods { Need }
import ./ballot { Bins, Shortage }
import ./ballots
import ./helpers/accounts { joined }
import ./helpers/dates { june, march, onward, skip_to }
import ./helpers/mill { Mill, Who }
import ./helpers/scenes { crush_with_needs, decided_north, river_alone, voting_crush }
import ./limits
import ./main { play }
import ./needs
import ./opening
import ./roll
import ./short_days
import ./shortages

with scenarios

fn Mill.add_shortage(self, available: Bins) {
  @officer.send(Server.shortages.add(@id, Shortage { cause: "Storm", available }))
}

fn Mill.remove_shortages(self) {
  for scenario in @seen_by(@officer).scenarios {
    @officer.send(Server.shortages.remove(@id, Seen.of(scenario)))
  }
}

fn errors(tab: BrowserTab) -> List<Text> { tab.texts(css(".form-error, .field-error")) }

test "forms for a limit and a short day stay when the first coming day is posted" with test_tabs {
  play(() => {
    mill = decided_north()
    (farm, office) = (mill.tab(mill.bo), mill.tab(joined("Clerk", :officer)))
    farm.click("Set a limit")
    farm.type("Most bins each day", "20")
    office.click("Post a short day")
    office.type("Day", "2027-06-09")
    office.type("Cause", "Flood")
    office.type("Bins available", "100")

    mill.post_short_day(june(8), 120)
    wait(5s)
    expect farm.screen().contains("Derailment") and office.screen().contains("Derailment")
    expect farm.is_visible("Save the limit") and farm.value("Most bins each day") == "20"
    expect office.value("Day") == "2027-06-09" and office.value("Bins available") == "100"
    farm.click("Save the limit")
    wait(5s)
    office.click("Share the bins")
    expect mill.bins_on(june(8)) == [29, 71, 20] and mill.bins_on(june(9)) == [20, 50, 30]
  })
}

test "a form for a limit stays when the last coming day is removed" with test_tabs {
  play(() => {
    mill = decided_north()
    mill.post_short_day(june(8), 120)
    farm = mill.tab(mill.bo)
    farm.click("Set a limit")
    farm.type("Most bins each day", "20")
    mill.remove_short_day(june(8))
    wait(5s)
    expect farm.is_visible("No short days are coming up.") and farm.is_visible("Save the limit")
    farm.click("Save the limit")
    expect farm.texts(css(".limits li > div")) == ["Up to 20 bins Tuesday 8 June"]
  })
}

test "the form for sending back the only need stays when shortages come and go" with test_tabs {
  play(() => {
    mill = crush_with_needs()
    mill.remove_shortages()
    for name in ["Ann", "Cy"] { mill.send_back(name) }
    office = mill.tab(mill.officer)
    office.click("Send back Bo's need")
    office.type("Reason", "Too high")
    mill.add_shortage(10)
    wait(5s)
    expect office.is_visible("Send it back") and office.value("Reason") == "Too high"

    is_withdrawn = each(false, true)
    if is_withdrawn {
      mill.bo.send(Server.needs.withdraw(mill.id, Seen<Need?>.of(60)))
    } else {
      mill.remove_shortages()
    }

    wait(5s)
    expect office.is_visible("Send it back") and office.value("Reason") == "Too high"
    office.click("Send it back")
    if is_withdrawn {
      expect errors(office) == ["That need is no longer in the ballot."]
      expect office.value("Reason") == "Too high" and mill.seen_by(mill.bo).my_send_back is none
    } else {
      expect mill.seen_by(mill.bo).my_send_back == "Too high"
    }
  })
}

test "the dialog for a withdrawn need doesn't vanish, and come back over the corrected one"
    with test_tabs {
  play(() => {
    mill = crush_with_needs()
    office = mill.tab(mill.officer)
    office.click("Send back Ann's need")
    mill.ann.send(Server.needs.withdraw(mill.id, Seen<Need?>.of(20)))
    wait(5s)
    was_open = office.is_visible("Send it back")
    mill.enter_need(mill.ann, 15)
    wait(5s)
    expect office.is_visible("Send it back") == was_open
  })
}

test "whatever becomes of a need, its dialog keeps the reason and sends back nothing unseen"
    with test_tabs {
  play(() => {
    mill = crush_with_needs()
    office = mill.tab(mill.officer)
    bo = copy mill.officer.send(Server.roll.taking_part(mill.id)).growers[0]
    office.click("Send back Bo's need")
    office.type("Reason", "Too high")
    match each(0..4) {
      0 => mill.bo.send(Server.needs.withdraw(mill.id, Seen<Need?>.of(60)))
      1 => mill.officer.send(Server.roll.send_back(mill.id, Seen.of(bo), "A slip?"))
      2 => mill.enter_need(mill.bo, 55)
      else => mill.open_voting()
    }

    wait(5s)
    if each(false, true) and mill.seen_by(mill.bo).stage is :collecting {
      mill.enter_need(mill.bo, 40)
      wait(5s)
    }

    before = mill.seen_by(mill.bo)
    expect office.is_visible("Send it back") and office.value("Reason") == "Too high"
    office.click("Send it back")
    expect mill.seen_by(mill.bo) == before and office.value("Reason") == "Too high"
  })
}

test "the form for editing a shortage stays when that's removed, and is refused" with test_tabs {
  play(() => {
    mill = river_alone()
    form = fill_in(mill.office(), ["Edit Flood"], [("Bins available", "33")], "Save")
    mill.remove_shortages()
    expect_kept([copy form])
    form.tab.click("Save")
    expect errors(form.tab) == ["That shortage has been removed."] and form.is_kept()
  })
}

test "the form for changing a short day stays when that's removed or has passed, and is refused"
    with test_tabs {
  play(() => {
    mill = decided_north()
    mill.post_short_day(june(7), 120)
    sheet = mill.sheet_tab(june(7))
    form = fill_in(sheet, ["Change"], [("Bins available", "33")], "Save")
    is_removed = each(false, true)
    if is_removed { mill.remove_short_day(june(7)) } else { skip_to(june(8), 1m) }
    expect_kept([copy form])
    sheet.click("Save")
    why = if is_removed {
      "No shortage is posted for that day."
    } else {
      "That day has already passed."
    }

    expect errors(sheet) == [why] and form.is_kept()

    sheet.click("Cancel")
    expect not sheet.is_visible("Change") and sheet.is_visible("Print") != is_removed
    expect sheet.is_visible(why) == is_removed
  })
}

// ## Every form, under any changes

data Form { tab: BrowserTab, entries: List<(Text, Text)>, button: Text }

// Opens a form by those clicks, and types each entry in its field.
fn fill_in(tab: BrowserTab, clicks: [Str], entries: [(Text, Text)], button: Str) -> Form {
  for target in clicks { tab.click(target) }
  for (field, typed) in entries { tab.type(field, typed) }
  Form { tab, entries, button }
}

fn Form.is_kept(self) -> Bool {
  @tab.is_visible(@button) and @entries.all(((field, typed)) => @tab.value(field) == typed)
}

fn expect_kept(forms: [Form]) {
  wait(3s)
  for form in forms { expect form.is_kept() }
}

fn ballot_rows() -> List<scenarios.StoredRow> {
  stored_rows().filter(row => not row.table.starts_with("kit_"))
}

// Each save is someone else's change to the forms that are still open.
fn expect_saved_or_refused(forms: [Form], is_already_so: Bool = false) {
  for i, form in forms {
    expect_kept(forms[i..])
    before = ballot_rows()
    form.tab.click(form.button)
    if errors(form.tab).is_empty() {
      expect (ballot_rows() == before) == is_already_so
    } else {
      expect ballot_rows() == before
      expect form.is_kept()
    }

    form.tab.close()
  }
}

fn Mill.office(self) -> BrowserTab { @tab(@officer) }

fn Mill.renaming(self) -> Form {
  fill_in(@office(), ["Manage this ballot", "Rename"], [("Name", "Hill line")], "Save")
}

fn Mill.calling_off(self) -> Form {
  fill_in(@office(), ["Manage this ballot", "Call off"], [("Reason", "A slip")], "Call it off")
}

fn Mill.rename(self) {
  title = @seen_by(@officer).title
  _ = @officer.send(Server.ballots.rename(@id, Edit.of(title, "{title}!")))
}

// River line has no Cy.
type AnnOrBo = Who where it is not :cy
type FewBins = Int where 1 <= it <= 15

type EarlyChange =
  | add_shortage(FewBins)
  | ease_worst_shortage
  | remove_shortages
  | enter(AnnOrBo, FewBins)
  | withdraw(AnnOrBo)
  | send_back(AnnOrBo)
  | rename

type EarlyChanges = List<EarlyChange> where it.size <= 6

fn Mill.make_early(self, change: EarlyChange) {
  match change {
    :add_shortage(available) => @add_shortage(available)
    :ease_worst_shortage => if @seen_by(@officer).scenarios.last() is some(worst) {
      eased = Edit.of(worst.shortage, Shortage { cause: "Drizzle", available: 70 })
      _ = @officer.send(Server.shortages.change(@id, worst.id, eased))
    }
    :remove_shortages => @remove_shortages()
    :enter(who, need) => @enter_need(@grower(who), need)
    :withdraw(who) => {
      seen = Seen.of(@seen_by(@grower(who)).my_need)
      @grower(who).send(Server.needs.withdraw(@id, seen))
    }
    :send_back(who) => if @seen_by(@grower(who)).my_need is not none { @send_back(who.label) }
    :rename => @rename()
  }
}

type EarlyForm = edit_shortage | add_shortage | send_back | need | open_voting | rename | call_off

const fire: List<(Text, Text)> = [("Cause", "Fire"), ("Bins available", "33")]

fn Mill.open_early(self, form: EarlyForm) -> Form {
  match form {
    :edit_shortage => fill_in(@office(), ["Edit Flood"], fire, "Save")
    :add_shortage => fill_in(@office(), ["Add a shortage"], fire, "Add")
    :send_back => fill_in(@office(), ["Send back Bo's need"], [("Reason", "Low")], "Send it back")
    :need => fill_in(@tab(@bo), [], [("Your daily need", "55")], "Save my need")
    :open_voting =>
      fill_in(@office(), ["Open voting"], [("Last day to vote", "2027-03-20")], "Lock and open")
    :rename => @renaming()
    :call_off => @calling_off()
  }
}

test "any form stays through any changes while needs are collected" (
  kind: EarlyForm,
  changes: EarlyChanges,
) with test_tabs {
  set_time_limit(2m)
  play(() => {
    mill = river_alone()
    forms = [mill.open_early(kind)]
    for change in changes {
      mill.make_early(change)
      expect_kept(forms)
    }

    expect_saved_or_refused(forms)
  })
}

test "every form stays through each change while votes are cast" with test_tabs {
  play(() => {
    mill = voting_crush()
    farm = mill.tab(mill.bo)
    last_day = [(Text("Last day to vote"), Text("2027-03-20"))]
    forms = [
      fill_in(farm, ["Approve equal bins"], [], "Save my vote"),
      fill_in(mill.office(), ["Allow more time"], last_day, "Extend voting"),
      mill.renaming(),
      mill.calling_off(),
    ]

    for grower in [copy mill.ann, copy mill.cy] { mill.vote(grower, [:equal_cuts]) }
    expect_kept(forms)
    mill.officer.send(Server.opening.extend(mill.id, march(each(10, 25))))
    mill.rename()
    expect_kept(forms)
    expect farm.is_checked("Approve equal bins")
    expect_saved_or_refused(forms)
  })
}

test "the form for breaking a tie stays when the ballot is renamed" with test_tabs {
  play(() => {
    mill = river_alone()
    mill.open_voting()
    for grower in [copy mill.ann, copy mill.bo] { mill.vote(grower, [:equal_bins, :equal_cuts]) }
    mill.count_votes()
    (office, how) = (mill.office(), [(Text("How you chose"), Text("A coin toss"))])
    clicks: [Str] = ["Break the tie", css("input[value=equal_cuts]")]
    expect_saved_or_refused([mill.renaming(), fill_in(office, clicks, how, "Record the result")])
    expect mill.seen_by(mill.bo).stage is :decided(_)
  })
}

// A day that's toggled is posted if it wasn't, and removed if it was.
type HarvestChange =
  | toggle_first_day
  | toggle_later_day
  | change_first_day(FewBins)
  | limit(FewBins)
  | clear_limit
  | replace_ballot
  | rename
  | let_first_day_pass

type HarvestChanges = List<HarvestChange> where it.size <= 6

fn Mill.make_in_harvest(self, change: HarvestChange) {
  day = june(if change is :toggle_later_day { 12 } else { 7 })
  posted = @officer.send(Server.short_days.list(@id)).first_where(it => it.posting.date == day)
  match (change, posted?.posting) {
    // This is refused if the ballot has been replaced, or the day has passed.
    (:toggle_first_day | :toggle_later_day, none) => {
      _ = @officer.post_call(Server.short_days.post(@id, day, Shortage {
        cause: "Storm",
        available: 9,
      }))
    }
    (:toggle_first_day | :toggle_later_day, some(it)) if not it.is_past => @remove_short_day(day)
    (:change_first_day(available), some(it)) if not it.is_past => {
      worse = Edit.of(it.shortage, Shortage { cause: "Storm", available })
      _ = @officer.send(Server.short_days.change(@id, day, worse))
    }
    (:limit(bins), _) => @set_limit_for("Bo", bins, onward(10), "Wet")
    (:clear_limit, _) => @set_limit(@bo, 60, onward(9))
    (:replace_ballot, _) => _ = @decided_ballot("New season", [(copy @ann, 50), (copy @bo, 110)])
    (:rename, _) => @rename()
    (:let_first_day_pass, _) => skip_to(june(8), 1m)
    else => {}
  }
}

type HarvestForm = change_day | post_day | set_own | set_for | clear_own | clear_for | rename

fn Mill.open_in_harvest(self, form: HarvestForm) -> Form {
  (bins, reason, run) =
    ("Most bins each day", "Reason, which they'll see", "From Sunday 20 June on")
  match form {
    :change_day => fill_in(@sheet_tab(june(7)), ["Change"], fire, "Save")
    :post_day => fill_in(@office(), ["Post a short day"], fire, "Share the bins")
    :set_own => fill_in(@tab(@bo), ["Set a limit"], [(bins, "20")], "Save the limit")
    :set_for => {
      office = @office()
      office.click("Set a grower's limit")
      office.type("Grower", "Cy")
      fill_in(office, ["Cy (needs 40)"], [(bins, "5"), (reason, "Wet")], "Save the limit")
    }
    :clear_own =>
      fill_in(@tab(@bo), ["Clear {run}"], [("First day", "2027-06-25")], "Clear the limit")
    :clear_for =>
      fill_in(@office(), ["Clear Bo's limit, {run}"], [(reason, "Dry")], "Clear the limit")
    :rename => @renaming()
  }
}

test "any form stays through any changes during the harvest" (
  kind: HarvestForm,
  changes: HarvestChanges,
) with test_tabs {
  set_time_limit(2m)
  play(() => {
    mill = decided_north()
    mill.post_short_day(june(7), 120)
    mill.set_limit(mill.bo, 0, onward(20))
    forms = [mill.open_in_harvest(kind)]
    for change in changes {
      mill.make_in_harvest(change)
      expect_kept(forms)
    }

    // Clearing a limit that has gone works, and leaves nothing to change.
    has_no_limit = mill.bo.send(Server.limits.mine(mill.id)).is_empty()
    expect_saved_or_refused(forms, is_already_so: kind is :clear_own and has_no_limit)
  })
}
