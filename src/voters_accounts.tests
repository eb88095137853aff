// An officer can't take a vote from a grower by disabling or promoting them.
import tasks
import test_tabs { css, wait }
import server/scenarios
import ./account
import ./helpers/accounts { id_of, joined, signed_in }
import ./helpers/checks { refusal }
import ./helpers/dates { march }
import ./helpers/mill { Mill, Who }
import ./helpers/scenes { north_with_needs, river_alone, river_with_needs }
import ./main { play }
import ./opening
import ./people
import ./results
import ./roles { Role }

with scenarios

test "voting doesn't open while someone with a need is disabled or an officer" {
  play(() => {
    mill = north_with_needs()
    mill.set_disabled("Bo", true)
    expect refusal(() => mill.open_voting()) == "Bo has a need in this ballot, but is disabled."
    mill.set_disabled("Bo", false)
    mill.set_role("Ann", :officer)
    expect refusal(() => mill.open_voting()) == "Ann has a need in this ballot, but is an officer."
    mill.set_role("Ann", :grower)
    mill.open_voting()
  })
}

test "from the opening to the result, nobody with a need is disabled or promoted" {
  play(() => {
    (mill, _) = (north_with_needs(), joined("Di"))
    mill.open_voting()
    mill.vote(mill.ann, [:equal_bins])
    for name in ["Ann", "Bo"] {
      why = "{name} has a need in “North”, and stays an active grower until its result is recorded or it's called off."
      expect refusal(() => mill.set_disabled(name, true)) == why
      for role in [Role.officer, Role.admin] {
        expect refusal(() => mill.set_role(name, role)) == why
      }
    }

    mill.set_disabled("Di", true)
    mill.vote(mill.bo, [])
    mill.vote(mill.cy, [])
    mill.count_votes()
    expect refusal(() => mill.set_disabled("Bo", true)).contains("Bo has a need in “North”")
    mill.record(:equal_bins)
    mill.set_disabled("Bo", true)
    expect mill.seen_by(mill.bo) fails e and e.kind is :signed_out
  })
}

test "the officer's screens say who holds up the opening, and why an account can't be changed"
    with test_tabs {
  play(() => {
    mill = north_with_needs()
    office = mill.tab(mill.officer)
    mill.set_disabled("Bo", true)
    mill.set_role("Ann", :admin)
    wait(5s)
    expect office.is_disabled("Open voting")
    expect office.texts(css(".next-step p")) == [
      "Ann has a need in this ballot, but is an admin.",
      "Bo has a need in this ballot, but is disabled.",
    ]

    mill.set_disabled("Bo", false)
    mill.set_role("Ann", :grower)
    mill.open_voting()
    office.visit("/people")
    office.click("Manage bo@example.com")
    office.click(each("Disable", "Make officer"))
    expect office.screen().contains("Bo has a need in “North”")
  })
}

test "a need stays in a decided ballot if its grower is disabled or made an officer" {
  play(() => {
    mill = north_with_needs()
    mill.go_on_to(:decided)
    mill.set_role("Ann", :officer)
    mill.set_disabled("Cy", true)
    expect mill.seen_by(mill.bo).total_need == 200
  })
}

test "a grower in two ballots keeps their account until both are over" {
  play(() => {
    north = north_with_needs()
    both = [copy north, river_with_needs(north.officer, north.ann, north.bo)]
    for mill in both { mill.open_voting() }
    first = each(0, 1)
    north.officer.send(Server.results.call_off(both[first].id, "A slip"))
    still_open = both[1 - first].seen_by(north.bo)
    expect refusal(() => north.set_disabled("Bo", true)).contains(still_open.title)
    north.officer.send(Server.results.call_off(still_open.id, "A slip"))
    north.set_disabled("Bo", true)
  })
}

test "when the opening races a change to a grower's account, only one of them goes through" {
  play(() => {
    mill = river_alone()
    (figures, bo_id, opening_turn) = (mill.figures(), id_of(mill.officer, "bo"), each(0, 1))
    change = each(Server.people.set_disabled(bo_id, true), Server.people.set_role(bo_id, :officer))
    opening = Server.opening.open_voting(mill.id, figures, march(2))
    replies = simulate(only: [], () => tasks.map_index(2, i => {
      if i == opening_turn {
        mill.officer.post_call(opening)
      } else {
        mill.officer.post_call(change)
      }
    }))

    expect replies.map(reply => reply.status()).sorted() == [200, 400]
    is_open = mill.seen_by(mill.ann).stage is :voting(_)
    expect is_open == (replies[opening_turn].status() == 200)
  })
}

type AccountStep = disable(Who) | enable(Who) | give(Who, Role) | go_on | call_off
type AccountSteps = List<AccountStep> where it.size <= 10

test "whatever is done to accounts, everyone with a need can vote, and only that is refused" (
  is_open_at_first: Bool,
  steps: AccountSteps,
) {
  set_time_limit(2m)
  play(() => {
    // Cy's only need is in a ballot that never opens, so Cy's account can always be changed.
    north = north_with_needs()
    mill = river_with_needs(north.officer, north.ann, north.bo)
    if is_open_at_first { mill.open_voting() }
    var disabled = Set<Who>(), promoted = Set<Who>()
    for step in steps {
      stage = mill.seen_by(mill.officer).stage
      is_under_way = stage is :voting(_) | :counted(_)
      match step {
        :disable(who) if is_under_way and who is not :cy =>
          expect refusal(() => mill.set_disabled(who.label, true)).contains("River line")
        :give(who, role) if is_under_way and who is not :cy and role is not :grower =>
          expect refusal(() => mill.set_role(who.label, role)).contains("River line")
        :disable(who) | :enable(who) => {
          mill.set_disabled(who.label, step is :disable(_))
          if step is :disable(_) { _ = disabled.add(who) } else { _ = disabled.swap_remove(who) }
        }
        :give(who, role) => {
          mill.set_role(who.label, role)
          if role is :grower { _ = promoted.swap_remove(who) } else { _ = promoted.add(who) }
        }
        :go_on => go_on(mill, Who.all.filter(who => {
          who is not :cy and (disabled.has(who) or promoted.has(who))
        }))
        :call_off => if stage is :collecting | :voting(_) {
          mill.officer.send(Server.results.call_off(mill.id, "A slip"))
        }
      }
    }

    if mill.seen_by(mill.officer).stage is :voting(_) { go_on(mill, []) }
  })
}

// Takes Ann and Bo's ballot to its next stage, unless the opening has to be refused for `unfit`.
fn go_on(mill: Mill, unfit: [Who]) {
  match mill.seen_by(mill.officer).stage {
    :collecting if unfit.is_empty() => mill.open_voting()
    :collecting => {
      why = refusal(() => mill.open_voting())
      expect Who.all.filter(who => why.contains(who.label)) == unfit
    }
    :voting(_) => {
      for voter in [signed_in("ann"), signed_in("bo")] {
        expect not voter.send(Server.account.is_officer())
        mill.vote(voter, [:equal_bins])
      }

      mill.count_votes()
    }
    :counted(_) => mill.record(:equal_bins)
    :decided(_) | :called_off(_) => {}
  }
}
