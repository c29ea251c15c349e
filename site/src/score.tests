import ./party { Party }
import ./round { plan_round }
import ./tier { Tier }

fn tresillo(is_muted: Bool = false) -> List<Hit> {
  var tier = Tier(:lemon, :marimba, 8, 0)
  tier.invite_enough_for([3], [])
  tier.is_muted = is_muted
  hits(plan_round(Party { tiers: [tier], bars: 1, tempo: 120 }, BarPlan {})[0])
}

test "each cut is a hit, with its guest's note, and the pinned one is loudest" {
  expect tresillo().map(hit => (hit.at, hit.sound.note, hit.gain))
    == [(0, 2, 1.0), (375_000, 3, 0.8), (750_000, 1, 0.62)]
}

test "a muted tier has no hits" { expect tresillo(is_muted: true).is_empty() }

// Each turn looks ahead and then pauses, for so many 100ths of a bar.
fn expect_steady_beat(turns: [(u8, u8)]) {
  bar = tresillo()
  var knife = Knife(), bars_done = 0, times = List<Int>()
  for (ahead, pause) in turns {
    for hit in knife.book(Int(ahead) * 10_000, bar, bar) {
      expect hit.at >= 0
      times.push(bars_done * ticks_per_bar + knife.tick + hit.at)
    }

    if knife.move(Int(pause) * 10_000) { bars_done += 1 }
    expect 0 <= knife.tick < ticks_per_bar
  }

  expect times.size >= bars_done * 3
  for index, time in times { expect time == index / 3 * ticks_per_bar + bar[index % 3].at }
}

test "every hit is booked once and in order, however unevenly time passes" (turns: List<(u8, u8)>) {
  expect_steady_beat(turns)
}

test "pauses that add up to whole bars leave the knife at the top" {
  expect_steady_beat([(76, 76), (62, 62), (62, 62), (100, 100)])
}
