// An officer can't take a vote from a grower, by sending their need back or changing their account.
import server/scenarios
import ./main { play }
import ./scenes { june, north_mill, refusal, skip_to }

with scenarios

// ## Waiting for a need that was sent back

test "a need that's sent back on Monday holds up the opening until Thursday has ended" {
  play(() => {
    skip_to(june(7), 9h)
    mill = north_mill()
    mill.send_back("Cy")
    waiting =
      "Cy's need was sent back, and they have until the end of Thursday 10 June to enter another."
    expect refusal(() => mill.open_voting()) == waiting
    skip_to(june(10), 23h + 59m)
    expect refusal(() => mill.open_voting()) == waiting

    skip_to(june(11), 0h)
    mill.open_voting()
    seen = mill.seen_by(mill.bo)
    expect seen.stage is :voting(_) and seen.grower_count == 2 and seen.total_need == 160
  })
}

test "another need ends the wait, and sending that back too starts a new one" {
  play(() => {
    skip_to(june(7), 9h)
    mill = north_mill()
    mill.send_back("Cy")
    skip_to(june(8), 9h)
    mill.enter_need(mill.cy, 35)
    expect mill.seen_by(mill.bo).total_need == 195
    if each(false, true) {
      mill.send_back("Cy")
      skip_to(june(11), 23h + 59m)
      expect refusal(() => mill.open_voting()).contains("until the end of Friday 11 June")
      skip_to(june(12), 0h)
    }

    mill.open_voting()
  })
}
