fn favorites(tier: Tier) -> List<Text> {
  List.filled_by(tier.steps + 1, guests => tier.favorite(guests)).filter_map(it => it?.pattern())
}

test "there's one favorite for each number of guests, and choosing it again drops it" {
  var tier = tier_of(8, [])
  for (guests, first) in [(5, 6), (3, 1), (3, 5)] { tier.toggle_favorite(divide(8, guests, first)) }
  expect favorites(tier) == ["x..x.x..", "x.xx.xx."]
  tier.toggle_favorite(divide(8, 3, 5))
  expect favorites(tier) == ["x.xx.xx."]
}

test "a pattern that repeats is one favorite, whichever cut it's listed from" {
  var one = tier_of(16, []), other = copy one
  one.toggle_favorite(divide(16, 6, 3))
  other.toggle_favorite(divide(16, 6, 11))
  expect one == other and favorites(one) == [".x.x..x..x.x..x."]
  one.toggle_favorite(divide(16, 6, 11))
  expect one == tier_of(16, [])
}

test "other steps drop the favorites, but not steps that are refused" {
  var tier = tier_of(3, [Guest("Ada", 0), Guest("Bo", 0), Guest("Cy", 1)])
  tier.toggle_favorite(divide(3, 2, 1))
  tier.set_steps(2, 4)
  expect favorites(tier) == ["xx."]
  tier.set_steps(4, 4)
  expect favorites(tier) == []
}
