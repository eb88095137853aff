// Earlier builds let a voter be disabled or promoted, and such a ballot has to go on working.
import system
import server/members
import server/rules as callers
import server/saved_state { Tx }
import server/scenarios { kill, start }
import ./account { signed_in }
import ./main { play_with }
import ./roles { Role }
import ./scenes { north_mill, refusal }
import ./state { database }

with scenarios

fn main_after_old_edits() -> u8 {
  if Env.get("OLD_EDITS") is not none {
    _ = promote_ann_and_disable_cy() catch _ { panic("the edits weren't saved") }
  }

  main.main()
}

fn promote_ann_and_disable_cy() {
  with saved_state.Store = database.open(state.store_options) {
    database.change(callers.no_caller(), (_, tx) => {
      (ann, cy) = (account_id(tx, "ann"), account_id(tx, "cy"))
      members.set_role(edit tx, ann, Role.officer.rank(), members.allowed_by_app(), database)
      members.disable(edit tx, cy, members.allowed_by_app(), database)
    })
  }
}

fn account_id(tx: Tx, name: Str) -> Text {
  tx.members.by_name("{name}@example.com")?.id else panic("they have no account")
}

test "an open ballot carries on with a disabled grower, and an officer who keeps their vote" {
  play_with(main_after_old_edits, () => {
    mill = north_mill()
    mill.open_voting()
    kill()
    start(["OLD_EDITS=yes"])
    mill.vote(mill.ann, [:equal_bins])
    mill.vote(mill.bo, [])
    expect mill.vote(mill.cy, []) fails e and e.kind is :signed_out
    seen = mill.seen_by(mill.bo)
    expect seen.total_need == 200 and seen.vote_count == 2 and not seen.is_ready_to_count

    if each(false, true) {
      expect refusal(() => mill.set_role("Ann", :admin)).contains("North")
      mill.set_role("Ann", :grower)
      mill.set_disabled("Cy", false)
      mill.vote(signed_in("cy"), [])
    } else {
      scenarios.wait(30h)
    }

    mill.count_votes()
    mill.record(:equal_bins)
  })
}
