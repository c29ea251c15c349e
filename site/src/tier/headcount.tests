import ../helpers { DrawnTier }

fn headcounts(tier: Tier) -> List<Int> { List.filled_by(4, bar => tier.headcount(bar)) }

fn names_in(tier: Tier, bar: Bar) -> List<Text> {
  tier.present(bar).map(place => tier.guests[place].name)
}

test "one more guest stays from this bar on" {
  var tier = tier_of(8, [Guest("Ada", 0), Guest("Bo", 3)])
  tier.welcome_one(1, 4, "Cleo")
  expect headcounts(tier) == [1, 2, 2, 3]
  expect names(tier) == ["Ada", "Bo", "Cleo"]
}

test "one guest fewer thins out the later bars too" {
  var tier = tier_of(8, [Guest("Ada", 0), Guest("Bo", 0, last: 1)])
  tier.send_one_home(1, 4)
  expect headcounts(tier) == [2, 1, 0, 0]
}

test "a guest who now never comes leaves the list, if they had a stock name" {
  var tier = tier_of(8, [Guest("Ada", 0), Guest("Bo", 0)])
  tier.set_headcount(1, 0, 4, [])
  expect names(tier) == ["Ada"]
  tier.set_headcount(3, 0, 4, ["Ada", "Bo"])
  expect names(tier) == ["Ada", "Cleo", "Dev"]
}

test "a guest with a typed name who was sent home is the first to be asked back" {
  before = tier_of(8, [Guest("Ada", 0), Guest("Grandma", 0)])
  var tier = copy before
  tier.send_one_home(0, 4)
  tier.welcome_one(0, 4, "Cleo")
  expect tier == before
}

test "when the list is full, a latecomer comes early" {
  var tier = tier_of(2, [Guest("Ada", 0), Guest("Bo", 3)])
  tier.welcome_one(1, 4, "Cleo")
  expect headcounts(tier) == [1, 2, 2, 2]
  expect names(tier) == ["Ada", "Bo"]
}

test "the headcount goes up or down by one, and earlier bars stay as they were" (
  drawn: DrawnTier,
  bar: Bar,
) {
  before = drawn.tier()
  var more = copy before, fewer = copy before
  more.welcome_one(bar, max_bars, "Ada")
  fewer.send_one_home(bar, max_bars)
  expect more.headcount(bar) == min(before.headcount(bar) + 1, before.steps)
  expect fewer.headcount(bar) == max(before.headcount(bar) - 1, 0)
  for earlier in 0..bar {
    expect more.present(earlier) == before.present(earlier)
    expect names_in(fewer, earlier) == names_in(before, earlier)
  }
}

test "the Guests control keeps the list in order" (drawn: DrawnTier, wanted: Step, bar: Bar) {
  // A drawn tier's ids rise down its list.
  var tier = drawn.tier()
  tier.set_headcount(wanted, bar, max_bars, [])
  ids = tier.guests.map(guest => guest.id)
  expect ids == ids.sorted()
}

test "when a guest leaves the list, those below move up and keep their bars" {
  var tier = tier_of(2, [Guest("Ada", 2, last: 2), Guest("Bo", 1, last: 1)])
  tier.send_one_home(2, max_bars)
  expect names(tier) == ["Bo"] and headcounts(tier) == [0, 1, 0, 0]
}
