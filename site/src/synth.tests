fn loudest(samples: [F32]) -> F64 {
  var peak = 0.0
  for sample in samples { peak = max(peak, F64(sample).abs()) }
  peak
}

// How many times a second the sound goes up through zero, between these times.
fn crossings(sound: Sound, from: F64, to: F64) -> F64 {
  samples = render(sound)[samples_in(from)..samples_in(to)]
  rises = List.filled_by(samples.size - 1, i => samples[i] < 0.0 and samples[i + 1] >= 0.0)
  F64(rises.count(it => it)) / (to - from)
}

test "every sound strikes at once, peaks at its level, and dies away without a click" {
  for drum in Drum.all {
    for note in 0..drum.notes {
      samples = render(Sound { drum, note })
      expect samples.all(sample => F64(sample).abs() <= drum.level + 0.001)
      expect loudest(samples[..samples_in(0.04)]) > drum.level * 0.9
      expect samples[0] == 0.0 and loudest(samples[samples.size - 20..]) < 0.001
    }
  }
}

test "the marimba's fifth note is concert A, and its sixth is the C above" {
  expect (crossings(Sound { drum: :marimba, note: 4 }, 0.2, 0.7) - 440.0).abs() <= 2.0
  expect (crossings(Sound { drum: :marimba, note: 5 }, 0.2, 0.7) - 523.0).abs() <= 2.0
}

test "the kick booms, the clap is in the middle, and the hi-hat hisses" {
  expect 45.0 < crossings(Sound { drum: :kick }, 0.1, 0.4) < 55.0
  expect 1000.0 < crossings(Sound { drum: :clap }, 0.0, 0.2) < 4000.0
  expect crossings(Sound { drum: :hat }, 0.0, 0.1) > 8000.0
}

test "a name has one note, whatever its case, and the first few guests make a tune" {
  expect Drum.marimba.sound_for("ADA") == Drum.marimba.sound_for("ada")
  notes = ["Ada", "Bo", "Cleo", "Dev", "Eli"].map(name => Drum.marimba.sound_for(name).note)
  expect Set.of(notes).size >= 4
}
