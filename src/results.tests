import calls { Edit }
import tasks
import test_tabs { css, wait }
import server/scenarios
import ./helpers/accounts { joined }
import ./helpers/checks { refusal }
import ./helpers/dates { march }
import ./helpers/scenes { crush_with_votes, north_with_needs, river_alone, voting_crush }
import ./main { play }
import ./opening
import ./votes

with scenarios

test "the officer counts the votes and records the most approved method" with test_tabs {
  play(() => {
    mill = crush_with_votes()
    office = mill.tab(mill.officer)
    office.click("Count the votes")
    office.click("End voting and count")
    expect mill.tab(mill.cy).is_visible("The traffic officer has yet to record the result.")
    office.click("Record equal bins")

    farm = mill.tab(mill.cy)
    expect farm.is_visible("The growers chose equal bins")
    expect farm.texts(css("article.method-equal_bins .badge")) == ["The method in use"]
    expect farm.count(css("article .badge")) == 1
    expect farm.texts(css(".approvals"))
      == ["2 of 3 approved", "3 of 3 approved", "1 of 3 approved"]
    expect (farm.attribute(css(".method-proportional .bar div"), "style") else "").contains("66%")
  })
}

test "the votes aren't counted while a grower still has time to vote" with test_tabs {
  play(() => {
    mill = voting_crush()
    mill.vote(mill.ann, [:equal_bins])
    mill.vote(mill.bo, [])
    expect mill.tab(mill.officer).is_disabled("Count the votes")
    expect mill.count_votes() fails e and e.message.contains("still have time")

    wait(30h)
    mill.count_votes()
    expect mill.tab(mill.cy).texts(css(".approvals"))
      == ["0 of 2 approved", "1 of 2 approved", "0 of 2 approved"]
  })
}

test "only an officer records, only the winner, and only once" {
  play(() => {
    mill = crush_with_votes()
    expect mill.record(:equal_bins) fails e and e.message.contains("no count")
    expect mill.ann.send(Server.results.count_votes(mill.id)) fails e and e.kind is :forbidden
    mill.count_votes()
    expect mill.officer.send(Server.opening.extend(mill.id, march(9))) fails e
      and e.kind is :invalid
    expect mill.ann.send(Server.results.record(mill.id, :equal_bins, none)) fails e
      and e.kind is :forbidden
    expect mill.record(:proportional) fails e and e.message.contains("wasn't the most approved")
    mill.record(:equal_bins)
    expect mill.record(:equal_bins) fails e and e.message.contains("already been recorded")
  })
}

test "the officer breaks a tie between the tied methods, and has to say how" with test_tabs {
  play(() => {
    mill = voting_crush()
    mill.vote(mill.ann, [:equal_bins, :proportional])
    mill.vote(mill.bo, [:proportional, :equal_cuts])
    mill.vote(mill.cy, [:equal_cuts])
    mill.count_votes()
    expect mill.record(:equal_cuts) fails e and e.message.contains("how you broke the tie")

    office = mill.tab(mill.officer)
    expect office.is_visible("It's a tie between proportional shares and equal cuts")
    office.click("Break the tie")
    expect office.texts(css("dialog fieldset label")) == ["In proportion", "Equal cuts"]
    office.click(css("dialog label", text: "Equal cuts"))
    office.type("How you chose", "A coin toss")
    office.click("Record the result")

    farm = mill.tab(mill.ann)
    expect farm.is_visible("The growers chose equal cuts")
    expect farm.is_visible("The traffic officer broke a tie: “A coin toss”")
  })
}

test "when two methods have one approval each, neither is recorded without a reason"
    with test_tabs {
  play(() => {
    mill = north_with_needs()
    mill.open_voting()
    mill.vote(mill.ann, [:proportional])
    mill.vote(mill.bo, [:equal_bins])
    mill.vote(mill.cy, [])
    mill.count_votes()
    for method in [Method.proportional, Method.equal_bins] {
      expect refusal(() => mill.record(method)) == "Tell the growers how you broke the tie."
    }

    mill.officer.send(Server.results.record(mill.id, :equal_bins, "Tossed a coin"))
    farm = mill.tab(mill.cy)
    expect farm.texts(css(".approvals"))
      == ["1 of 3 approved", "1 of 3 approved", "0 of 3 approved"]
    expect farm.is_visible("The growers chose equal bins")
    expect farm.is_visible("The traffic officer broke a tie: “Tossed a coin”")
  })
}

test "a method that nobody approved isn't recorded" with test_tabs {
  play(() => {
    mill = voting_crush()
    wait(30h)
    mill.count_votes()
    expect mill.tab(mill.officer).is_visible("No method was approved")
    for method in Method.all {
      expect mill.officer.send(Server.results.record(mill.id, method, "I like it")) fails e
        and e.kind is :invalid
    }
  })
}

test "a vote that races the count is either counted or refused" {
  play(() => {
    mill = crush_with_votes()
    taking_back = Edit.of(mill.seen_by(mill.ann).my_vote else never, approval.approves_nothing)
    anns_turn = each(0, 1)
    simulate(only: [], () => {
      replies = tasks.map_index(2, i => if i == anns_turn {
        mill.ann.post_call(Server.votes.cast(mill.id, taking_back))
      } else {
        mill.officer.post_call(Server.results.count_votes(mill.id))
      })

      :counted(tally) = mill.seen_by(mill.bo).stage else never
      expect tally.equal_bins == if replies[anns_turn].status() == 200 { 2 } else { 3 }
    })
  })
}

test "when two officers break a tie at once, only one choice is recorded" {
  play(() => {
    mill = river_alone()
    officers = [copy mill.officer, joined("clerk", :officer)]
    mill.open_voting()
    mill.vote(mill.ann, Method.all)
    mill.vote(mill.bo, [])
    mill.count_votes()
    replies = simulate(only: [], () => tasks.map_index(2, i => {
      officers[i].post_call(Server.results.record(mill.id, Method.all[i], "A coin toss"))
    }))

    :decided(decision) = mill.seen_by(mill.bo).stage else never
    for i, reply in replies {
      expect (reply.status() == 200) == (decision.method == Method.all[i])
    }
  })
}

test "a ballot that's called off says why, takes no votes, and is never counted" with test_tabs {
  play(() => {
    mill = voting_crush()
    mill.vote(mill.ann, [:equal_bins])
    office = mill.tab(mill.officer)
    office.click("Manage this ballot")
    office.click("Call off")
    office.type("Reason", "A need was mistyped.")
    office.click("Call it off")
    expect mill.tab(mill.bo).is_visible("A need was mistyped.")
    expect mill.vote(mill.bo, [:equal_bins]) fails e and e.message.contains("voting has ended")
    expect mill.enter_need(mill.bo, 5) fails e and e.message.contains("locked")
    wait(30h)
    expect mill.count_votes() fails e and e.kind is :invalid
  })
}

test "an officer who dislikes the count can't call the ballot off" {
  play(() => {
    mill = crush_with_votes()
    mill.count_votes()
    expect not mill.seen_by(mill.officer).can_be_called_off
    expect mill.officer.send(Server.results.call_off(mill.id, "Try again")) fails e
      and e.message.contains("can't be called off")
  })
}
