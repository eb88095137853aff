import test_tabs { wait }
import server/scenarios { kill, start }
import ./helpers/accounts { joined }
import ./helpers/checks { column }
import ./helpers/dates { march }
import ./helpers/mill { first_vote }
import ./helpers/scenes { crush_with_needs, river_alone, voting_crush }
import ./main { play }
import ./opening

with scenarios

test "a grower votes and changes their mind, and has still voted once" with test_tabs {
  play(() => {
    mill = voting_crush()
    farm = mill.tab(mill.ann)
    farm.click("Approve proportional shares")
    farm.click("Approve equal bins")
    farm.click("Save my vote")
    expect farm.is_visible("You approved proportional shares and equal bins.")

    farm.click("Approve proportional shares")
    farm.click("Approve equal cuts")
    expect farm.is_visible("This change isn't saved yet.")
    farm.click("Save my vote")
    expect farm.is_visible("You approved equal bins and equal cuts.") and farm.is_visible("1 of 3")
    expect column(mill.tab(mill.officer), 6) == ["Voted", "Not voted", "Not voted"]
  })
}

test "a tick isn't left on the device for whoever uses it next" with test_tabs {
  play(() => {
    mill = voting_crush()
    farm = mill.tab(mill.ann)
    farm.click("Approve equal bins")
    wait(5s)
    farm.reload()
    expect not farm.is_checked("Approve equal bins")
  })
}

test "a grower can vote for none of the methods" with test_tabs {
  play(() => {
    mill = voting_crush()
    farm = mill.tab(mill.ann)
    farm.click("Vote for none of them")
    expect farm.is_visible("You approved none of the methods.") and farm.is_visible("1 of 3")
  })
}

test "nobody votes before voting opens, or without a need" with test_tabs {
  play(() => {
    (mill, di) = (crush_with_needs(), joined("di"))
    expect mill.vote(mill.ann, [:equal_bins]) fails e and e.message == "Voting hasn't opened yet."
    mill.open_voting()
    expect mill.vote(di, [:equal_bins]) fails e and e.kind is :forbidden
    expect mill.vote(mill.officer, [:equal_bins]) fails e and e.kind is :forbidden
    expect mill.tab(di)
      .is_visible("You had no need entered when voting opened, so you have no vote.")
  })
}

test "a stale screen can't overwrite a vote" {
  play(() => {
    mill = voting_crush()
    mill.vote(mill.ann, [:equal_bins])
    expect mill.vote(mill.ann, [:equal_cuts]) fails e and e.code == "changed_elsewhere"
  })
}

test "voting ends at midnight in Queensland, unless it's extended" with test_tabs {
  play(() => {
    mill = voting_crush()
    wait(28h + 55m)
    mill.vote(mill.ann, [:equal_bins])
    wait(6m)
    expect mill.vote(mill.bo, [:equal_bins]) fails e and e.message.contains("voting has ended")
    farm = mill.tab(mill.bo)
    expect farm.is_visible("Voting ended on Tuesday 2 March")
      and not farm.is_visible("Approve equal bins")

    mill.officer.send(Server.opening.extend(mill.id, march(4)))
    mill.vote(mill.bo, [:equal_bins])
  })
}

test "a vote gets through a bad connection, and outlasts a restart" with test_tabs {
  play(() => {
    mill = voting_crush()
    farm = mill.tab(mill.ann)
    farm.click("Approve equal cuts")
    farm.set_network(each(:lost_request(1), :lost_reply(1)))
    farm.click("Save my vote")
    wait(45s)
    kill()
    start([])
    farm.reload()
    expect farm.is_visible("You approved equal cuts.") and farm.is_visible("1 of 3")
  })
}

test "a vote is saved once, even if the server crashes or its disk fails" {
  set_time_limit(2m)
  play(() => {
    mill = river_alone()
    mill.open_voting()
    scenarios.wait(1s)
    same_call = mill.ann.with_header("idempotency-key", "first-vote")
    _ = simulate(() => same_call.post_call(first_vote(mill.id, [:equal_bins])))
    _ = same_call.send(first_vote(mill.id, [:equal_bins]))
    seen = mill.seen_by(mill.ann)
    expect seen.vote_count == 1 and seen.my_vote?.equal_bins == true
  })
}
