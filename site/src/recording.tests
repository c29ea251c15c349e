import fnv
import ./drum { Drum }
import ./guest { Guest }
import ./helpers { first_round }
import ./party { Party }
import ./recipes { Recipe }
import ./tier { Flavor, Tier }

// Two bars on eight steps, which last two seconds each.
fn two_bars(drum: Drum, headcounts: [Int]) -> Excerpt {
  var tier = Tier(:lemon, drum, 8, 0)
  tier.invite_enough_for(headcounts, [])
  first_round(Party { tiers: [tier], bars: 2, tempo: 120 })
}

// The times at which a sound breaks a silence, to the nearest 10 ms.
fn onsets(file: [u8]) -> List<Int> {
  var found = List<Int>(), quiet_for = 1000
  for i in 0..(file.size - 44) / 2 {
    is_quiet = file.le16(44 + i * 2) == 0
    if not is_quiet and quiet_for >= 1000 { found.push((i + 220) / 441 * 10) }
    quiet_for = if is_quiet { quiet_for + 1 } else { 0 }
  }

  found
}

test "the recording has a hit at each cut of each bar" {
  expect onsets(record(two_bars(:clave, [3, 4]))) == [0, 750, 1500, 2000, 2500, 3000, 3500]
}

test "the header describes the samples" {
  file = record(two_bars(:clave, [1]))
  expect file.size == 44 + 2 * 229_320
  expect file.starts_with("RIFF") and file.le32(4) == u32(file.size - 8)
  expect file.le32(24) == 44_100 and file.le32(40) == u32(file.size - 44)
}

test "a cake with no guests is silent" { expect onsets(record(two_bars(:clave, [0]))).is_empty() }

test "every drum has time to ring out" { expect Drum.all.all(drum => drum.seconds <= tail_seconds) }

fn samples_of(file: [u8]) -> List<Int> {
  List.filled_by(
    (file.size - 44) / 2,
    i => Int(i16.wrap(file.le16(44 + i * 2) else panic("short"))),
  )
}

fn peak_of(samples: [Int]) -> Int { samples.map(sample => sample.abs()).max() else 0 }

test "Birthday's first round sounds as it always has, and its loop has no tail" {
  birthday = first_round(Recipe.birthday.party())
  file = record(birthday)

  // The hash is of the file that the page saved before it could make loops.
  expect file.size == 44 + 2 * 867_074 and fnv.hash_32(file) == 1_182_694_110
  expect record_loop(birthday).size == 44 + 2 * 814_154
}

test "what rings past the end of a loop is heard at its start" {
  var tier = Tier(:lemon, :glass, 8, 7)
  tier.invite(Guest("Grandma", 0))
  bar = first_round(Party { tiers: [tier], bars: 1, tempo: 120 })
  (sound, looped) = (samples_of(record(bar)), samples_of(record_loop(bar)))

  // These are 950 ms, 1750 ms and 2 seconds.
  (faded, struck, end) = (41_895, 77_175, 88_200)
  expect sound.find_where(sample => sample != 0) == struck + 1
  expect looped.size == end and peak_of(looped[..100]) > 5000
  expect looped[..faded] == sound[end..end + faded] and peak_of(looped[faded..struck]) == 0
  expect looped[struck..] == sound[struck..end]
}

test "a loop has a hit at each cut, and a silent one is as long as its bars" {
  expect onsets(record_loop(two_bars(:clave, [3, 4]))) == [0, 750, 1500, 2000, 2500, 3000, 3500]
  expect samples_of(record_loop(two_bars(:clave, [0]))) == List.filled(176_400, 0)
}

test "the shortest, fullest loop is the sound's tail laid over its start, and doesn't clip" {
  drum = each(Drum.kick, Drum.bass, Drum.glass)
  tiers = Flavor.all.map(flavor => {
    var tier = Tier(flavor, drum, 32, 0)
    tier.invite_enough_for([32], [])
    tier
  })

  bar = first_round(Party { tiers, bars: 1, tempo: 180 })
  (sound, looped) = (samples_of(record(bar)), samples_of(record_loop(bar)))
  var folded = List.filled(58_800, 0)
  for i, sample in sound { folded[i % 58_800] += sample }
  expect looped.size == 58_800 and peak_of(looped) == 30_000

  // Each file is rounded to whole numbers by itself.
  peak = peak_of(folded)
  for i, sample in looped { expect (sample - folded[i] * 30_000 / peak).abs() <= 3 }
}
