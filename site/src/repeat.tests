import random
import ./division { Step, Steps }
import ./helpers { claves }
import ./party { Party }
import ./recipes { Recipe }

fn snapshot_in(party: Party, round_number: Int) -> Snapshot {
  var round = plan_round(party, BarPlan {})
  for _ in 1..round_number { round = plan_round(party, round[party.bars - 1]) }
  Snapshot { party, round, round_number, bar: 0 }
}

// The first and last of the repeating rounds, and how many bars they have.
fn repeat_from(party: Party, round_number: Int) -> (Int, Int, Int)? {
  repeat = try find_repeat(snapshot_in(party, round_number))
  (repeat.first, repeat.last(), repeat.bars().size)
}

test "Birthday settles in round 2, and Havana alternates unless its conga is muted" {
  expect repeat_from(Recipe.birthday.party(), 1) == (2, 2, 8)
  expect repeat_from(Recipe.birthday.party(), 5) == (5, 5, 8)
  var havana = Recipe.havana.party()
  expect repeat_from(havana, 1) == (1, 2, 16) and repeat_from(havana, 2) == (2, 3, 16)
  havana.change_tier(1, tier => tier.is_muted = true)
  expect repeat_from(havana, 1) == (1, 1, 8)
}

test "twelve rounds of five bars can be saved, but not of six" {
  var party = claves(5, [(16, none, [1, 3, 4, 4, 4]), (16, none, [1, 5, 3, 3, 3])])
  expect repeat_from(party, 1) == (1, 12, 60)
  party.add_bar()
  expect repeat_from(party, 1) is none
}

test "64 bars can be saved" {
  expect repeat_from(claves(16, [(16, none, [1, 3, 4])]), 1) == (1, 4, 64)
}

test "rounds that are left behind don't count toward the 64 bars" {
  party = claves(3, [(31, none, [13, 16, 8]), (31, none, [5, 16, 17])])
  expect repeat_from(party, 1) == (14, 33, 60)
  expect_as_the_page_plays(snapshot_in(party, 1))
}

test "it doesn't wait for tiers that repeat every 16, 15, 13, 11 and 7 rounds" {
  party = claves(3, [
    (32, none, [22, 27, 9]),
    (29, none, [2, 15, 3]),
    (29, none, [7, 13, 20]),
    (31, none, [20, 8, 14]),
    (32, none, [18, 13, 5]),
  ])
  expect repeat_from(party, 1) is none
}

test "a silent cake repeats at once" {
  expect repeat_from(claves(3, [(8, 0, [0])]), 1) == (1, 1, 3)
  var party = claves(3, [(16, none, [1, 3, 4])])
  party.change_tier(0, tier => tier.is_muted = true)
  expect repeat_from(party, 2) == (2, 2, 3)
}

fn patterns(bars: [BarPlan]) -> List<Text> {
  bars
    .flat_map(plan => plan.layers.filter(layer => not layer.tier.is_muted))
    .map(layer => layer.serving.division.pattern())
}

// Plays on for as long as the repeat takes, and then once more round it.
fn expect_as_the_page_plays(snapshot: Snapshot) {
  party = snapshot.party
  var played: List<BarPlan> = snapshot.round, seen = Map<List<Text>, Int>()
  while not seen.has(patterns(played[played.size - party.bars..])) {
    seen[patterns(played[played.size - party.bars..])] = played.size - party.bars
    played += plan_round(party, played[played.size - 1])
  }

  (from, to) = (seen[patterns(played[played.size - party.bars..])], played.size - party.bars)
  found = find_repeat(snapshot)
  expect (found is none) == (to - from > 64)
  repeat = found else return
  expect repeat.bars() == played[from..to]
  expect (repeat.first, repeat.last())
    == (snapshot.round_number + from / party.bars, snapshot.round_number + to / party.bars - 1)

  while played.size < to + 2 * (to - from) { played += plan_round(party, played[played.size - 1]) }
  expect patterns(played[to..]) == patterns(repeat.bars() + repeat.bars())
}

// Generated tiers nearly all repeat at once. These have few guests and few pins, so they wander.
fn wandering_party(edit rng: random.Rng) -> Party {
  bars = rng.between(1, 8)
  var parts = List<(Steps, Step?, List<Int>)>()
  for _ in 0..rng.between(1, 2) {
    steps = rng.between(2, 32)
    pin: Step? = if rng.below(4) == 0 { rng.below(steps) } else { none }
    var headcounts = List<Int>()
    for _ in 0..bars {
      headcounts.push(if rng.below(30) == 0 { 0 } else { rng.between(1, min(steps, 7)) })
    }

    parts.push((steps, pin, headcounts))
  }

  var party = claves(bars, parts)
  party.change_tier(0, tier => tier.is_muted = rng.below(8) == 0)
  party
}

test "the repeat is the first that the page would come to, and it goes on repeating" (seed: u32) {
  set_time_limit(120s)
  var rng = random.new(Int(seed))
  party = wandering_party(edit rng)
  expect_as_the_page_plays(snapshot_in(party, rng.between(1, 3)))
}
