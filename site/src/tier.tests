import ./helpers { DrawnTier }

fn tier_of(steps: Steps, guests: [Guest]) -> Tier {
  var tier = Tier(:lemon, :kick, steps, 0)
  for guest in guests { tier.invite(guest) }
  tier
}

fn headcounts(tier: Tier) -> List<Int> { List.filled_by(4, bar => tier.headcount(bar)) }

fn names(tier: Tier) -> List<Text> { tier.guests.map(guest => guest.name) }

fn names_in(tier: Tier, bar: Bar) -> List<Text> {
  tier.present(bar).map(place => tier.guests[place].name)
}

test "one more guest stays from this bar on" {
  var tier = tier_of(8, [Guest("Ada", 0), Guest("Bo", 3)])
  tier.welcome_one(1, 4, "Cleo")
  expect headcounts(tier) == [1, 2, 2, 3]
  expect names(tier) == ["Ada", "Bo", "Cleo"]
}

test "one guest fewer thins out the later bars too" {
  var tier = tier_of(8, [Guest("Ada", 0), Guest("Bo", 0, last: 1)])
  tier.send_one_home(1, 4)
  expect headcounts(tier) == [2, 1, 0, 0]
}

test "a guest who now never comes leaves the list, if they had a stock name" {
  var tier = tier_of(8, [Guest("Ada", 0), Guest("Bo", 0)])
  tier.set_headcount(1, 0, 4, [])
  expect names(tier) == ["Ada"]
  tier.set_headcount(3, 0, 4, ["Ada", "Bo"])
  expect names(tier) == ["Ada", "Cleo", "Dev"]
}

test "a guest with a typed name who was sent home is the first to be asked back" {
  before = tier_of(8, [Guest("Ada", 0), Guest("Grandma", 0)])
  var tier = copy before
  tier.send_one_home(0, 4)
  tier.welcome_one(0, 4, "Cleo")
  expect tier == before
}

test "when the list is full, a latecomer comes early" {
  var tier = tier_of(2, [Guest("Ada", 0), Guest("Bo", 3)])
  tier.welcome_one(1, 4, "Cleo")
  expect headcounts(tier) == [1, 2, 2, 2]
  expect names(tier) == ["Ada", "Bo"]
}

test "the headcount goes up or down by one, and earlier bars stay as they were" (
  drawn: DrawnTier,
  bar: Bar,
) {
  before = drawn.tier()
  var more = copy before, fewer = copy before
  more.welcome_one(bar, max_bars, "Ada")
  fewer.send_one_home(bar, max_bars)
  expect more.headcount(bar) == min(before.headcount(bar) + 1, before.steps)
  expect fewer.headcount(bar) == max(before.headcount(bar) - 1, 0)
  for earlier in 0..bar {
    expect more.present(earlier) == before.present(earlier)
    expect names_in(fewer, earlier) == names_in(before, earlier)
  }
}

test "the Guests control keeps the list in order" (drawn: DrawnTier, wanted: Step, bar: Bar) {
  // A drawn tier's ids rise down its list.
  var tier = drawn.tier()
  tier.set_headcount(wanted, bar, max_bars, [])
  ids = tier.guests.map(guest => guest.id)
  expect ids == ids.sorted()
}

test "when a guest leaves the list, those below move up and keep their bars" {
  var tier = tier_of(2, [Guest("Ada", 2, last: 2), Guest("Bo", 1, last: 1)])
  tier.send_one_home(2, max_bars)
  expect names(tier) == ["Bo"] and headcounts(tier) == [0, 1, 0, 0]
}

test "steps stop at the number of guests who come" {
  var tier = tier_of(8, [Guest("Ada", 0), Guest { name: "Bo" }, Guest("Cy", 1), Guest("Dot", 3)])
  tier.set_steps(4, 4)
  expect names(tier) == ["Ada", "Bo", "Cy", "Dot"]
  tier.set_steps(2, 4)
  expect tier.steps == 3 and names(tier) == ["Ada", "Cy", "Dot"]
}

test "fewer steps take only the places that they need, and a typed name is the last to go" {
  absent = ["Grandma", "Bo", "Cy", "Uncle Al"].map(name => Guest { name })
  var tier = tier_of(5, [Guest("Ada", 0)] + absent)
  tier.set_steps(4, 4)
  expect names(tier) == ["Ada", "Grandma", "Bo", "Uncle Al"]
  tier.set_steps(2, 4)
  expect names(tier) == ["Ada", "Grandma"]
}

test "the pin keeps its place on the circle as the steps change" {
  var tier = Tier(:lemon, :snare, 16, 4)
  tier.set_steps(12, 4)
  expect tier.pin == 3
  tier.set_pin(11)
  tier.set_steps(3, 4)
  expect tier.pin == 0
}

fn favorites(tier: Tier) -> List<Text> {
  List.filled_by(tier.steps + 1, guests => tier.favorite(guests)).filter_map(it => it?.pattern())
}

test "there's one favorite for each number of guests, and choosing it again drops it" {
  var tier = tier_of(8, [])
  for (guests, first) in [(5, 6), (3, 1), (3, 5)] { tier.toggle_favorite(divide(8, guests, first)) }
  expect favorites(tier) == ["x..x.x..", "x.xx.xx."]
  tier.toggle_favorite(divide(8, 3, 5))
  expect favorites(tier) == ["x.xx.xx."]
}

test "a pattern that repeats is one favorite, whichever cut it's listed from" {
  var one = tier_of(16, []), other = copy one
  one.toggle_favorite(divide(16, 6, 3))
  other.toggle_favorite(divide(16, 6, 11))
  expect one == other and favorites(one) == [".x.x..x..x.x..x."]
  one.toggle_favorite(divide(16, 6, 11))
  expect one == tier_of(16, [])
}

test "other steps drop the favorites, but not steps that are refused" {
  var tier = tier_of(3, [Guest("Ada", 0), Guest("Bo", 0), Guest("Cy", 1)])
  tier.toggle_favorite(divide(3, 2, 1))
  tier.set_steps(2, 4)
  expect favorites(tier) == ["xx."]
  tier.set_steps(4, 4)
  expect favorites(tier) == []
}
