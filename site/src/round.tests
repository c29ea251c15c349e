import ./division { divide }
import ./guest { Guest }
import ./helpers { DrawnTier, claves }

// Three guests on eight steps, who are joined by two more in the second bar.
fn growing_party() -> Party {
  var tier = Tier(:lemon, :kick, 8, 0)
  for name in ["Ada", "Bo", "Cy"] { tier.invite(Guest(name, 0)) }
  for name in ["Dot", "Eli"] { tier.invite(Guest(name, 1)) }
  Party { tiers: [tier], bars: 2, tempo: 120 }
}

fn patterns(round: [BarPlan]) -> List<Text> {
  round.map(plan => plan.layers[0].serving.division.pattern())
}

test "the groove thickens round the old cuts, whose guests stay in their seats" {
  round = plan_round(growing_party(), BarPlan {})
  expect patterns(round) == ["x..x..x.", "xx.x.xx."]
  expect round[1].layers[0].serving.seats[..3] == round[0].layers[0].serving.seats
}

test "the long slices stay apart, even where bunching them would keep more old cuts" {
  var tier = Tier(:lemon, :kick, 10, 0)
  tier.invite_enough_for([5, 4], [])

  // "x.x.x..x.." would keep three.
  expect patterns(plan_round(Party { tiers: [tier], bars: 2, tempo: 120 }, BarPlan {}))
    == ["x.x.x.x.x.", "x..x.x..x."]
}

test "the first bar of a round follows the last bar of the round before" {
  var party = growing_party()
  party.tiers[0].uninvite(4)
  first = plan_round(party, BarPlan {})
  expect plan_round(party, first[1])[0].layers[0].serving.previous
    == first[1].layers[0].serving.division.cuts
}

test "a tier without a pin stays where the last round left it" {
  var party = growing_party()
  party.tiers[0].set_pin(1)
  left = plan_round(party, BarPlan {})[0]
  party.tiers[0].set_pin(none)
  expect patterns(plan_round(party, left))[0] == ".x..x..x"
}

test "a tier whose steps have changed starts afresh" {
  var party = growing_party()
  left = plan_round(party, BarPlan {})[1]
  party.tiers[0].set_steps(6, 2)
  expect plan_round(party, left)[0].layers[0].serving.previous.is_empty()
}

test "a pinned step is cut in every bar that has a guest, round after round" (drawn: DrawnTier) {
  tier = drawn.tier()
  party = Party { tiers: [tier], bars: 4, tempo: 120 }
  first = plan_round(party, BarPlan {})
  for bar, plan in first + plan_round(party, first[3]) {
    cuts = plan.layers[0].serving.division.cuts
    expect cuts.size == tier.headcount(bar % 4)
    if tier.pin is some(pin) { expect cuts.is_empty() or cuts.has(pin) }
  }
}

test "a favorite is played wherever its tier has that many guests, and the later bars follow" {
  var party = claves(4, [(8, none, [2, 0, 2, 4]), (8, none, [2, 0, 2, 4])])
  plain = plan_round(party, BarPlan {})
  party.change_tier(0, tier => tier.toggle_favorite(divide(8, 2, 3)))
  first = plan_round(party, BarPlan {})
  for round in [first, plan_round(party, first[3])] {
    expect patterns(round) == ["...x...x", "........", "...x...x", ".x.x.x.x"]
  }

  expect first.map(plan => plan.layers[1]) == plain.map(plan => plan.layers[1])
}
