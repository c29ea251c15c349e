import ./guest { Guest }

fn small_party() -> Party {
  var tier = Tier(:lemon, :kick, 8, 0)
  tier.invite(Guest("Ada", 0, last: 0))
  tier.invite(Guest("Cleo", 1, last: 1))
  Party { tiers: [tier], bars: 2, tempo: 120 }
}

test "a new tier has a flavor, a sound and names of its own" {
  var party = small_party()
  party.add_tier(1)
  expect party.tiers[1].guests.map(guest => guest.name) == ["Bo", "Dev", "Eli"]
  for batch in 2..11 { party.add_tier(batch) }
  expect party.tiers.size == 5 and Set.of(party.tiers.map(tier => tier.drum)).size == 5
}

test "the last tier can't be removed" {
  var party = small_party()
  party.add_tier(1)
  party.remove_tier(:lemon)
  party.remove_tier(:chocolate)
  expect party.tiers.map(tier => tier.flavor) == [Flavor.chocolate]
}

test "a new bar has the guests of the last one" {
  var party = small_party()
  party.add_bar()
  expect party.bars == 3 and party.tiers[0].present(2) == [1]
}

test "a party has from 1 to 16 bars" {
  var party = small_party()
  for _ in 0..20 { party.add_bar() }
  expect party.bars == 16
  for _ in 0..20 { party.remove_bar() }
  expect party.bars == 1
}
