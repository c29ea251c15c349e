import ./drum { Drum }
import ./tier { Tier }

// Two bars on eight steps, which last two seconds each.
fn party_of(drum: Drum, headcounts: [Int]) -> Party {
  var tier = Tier(:lemon, drum, 8, 0)
  tier.invite_enough_for(headcounts, [])
  Party { tiers: [tier], bars: 2, tempo: 120 }
}

// The times at which a sound breaks a silence, to the nearest 10 ms.
fn onsets(file: [u8]) -> List<Int> {
  var found = List<Int>(), quiet_for = 1000
  for i in 0..(file.size - 44) / 2 {
    is_quiet = file.le16(44 + i * 2) == 0
    if not is_quiet and quiet_for >= 1000 { found.push((i + 220) / 441 * 10) }
    quiet_for = if is_quiet { quiet_for + 1 } else { 0 }
  }

  found
}

test "the recording has a hit at each cut of each bar" {
  expect onsets(record(party_of(:clave, [3, 4]))) == [0, 750, 1500, 2000, 2500, 3000, 3500]
}

test "the header describes the samples" {
  file = record(party_of(:clave, [1]))
  expect file.size == 44 + 2 * 229_320
  expect file.starts_with("RIFF") and file.le32(4) == u32(file.size - 8)
  expect file.le32(24) == 44_100 and file.le32(40) == u32(file.size - 44)
}

test "a cake with no guests is silent" { expect onsets(record(party_of(:clave, [0]))).is_empty() }

test "every drum has time to ring out" { expect Drum.all.all(drum => drum.seconds <= tail_seconds) }
