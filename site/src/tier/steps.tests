test "steps stop at the number of guests who come" {
  var tier = tier_of(8, [Guest("Ada", 0), Guest { name: "Bo" }, Guest("Cy", 1), Guest("Dot", 3)])
  tier.set_steps(4, 4)
  expect names(tier) == ["Ada", "Bo", "Cy", "Dot"]
  tier.set_steps(2, 4)
  expect tier.steps == 3 and names(tier) == ["Ada", "Cy", "Dot"]
}

test "fewer steps take only the places that they need, and a typed name is the last to go" {
  absent = ["Grandma", "Bo", "Cy", "Uncle Al"].map(name => Guest { name })
  var tier = tier_of(5, [Guest("Ada", 0)] + absent)
  tier.set_steps(4, 4)
  expect names(tier) == ["Ada", "Grandma", "Bo", "Uncle Al"]
  tier.set_steps(2, 4)
  expect names(tier) == ["Ada", "Grandma"]
}

test "the pin keeps its place on the circle as the steps change" {
  var tier = Tier(:lemon, :snare, 16, 4)
  tier.set_steps(12, 4)
  expect tier.pin == 3
  tier.set_pin(11)
  tier.set_steps(3, 4)
  expect tier.pin == 0
}
