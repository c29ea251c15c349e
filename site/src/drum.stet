// The sounds that a tier can play.
import json { Json }

// A drum with one note isn't tuned. `level` is its peak in the mix, and `seconds` is how long it
// rings.
pub table Drum | label: Str | notes: Int | level: F64 | seconds: F64 {
  kick         | "Kick"     | 1          | 0.85       | 0.5
  snare        | "Snare"    | 1          | 0.55       | 0.35
  clap         | "Clap"     | 1          | 0.55       | 0.35
  hat          | "Hi-hat"   | 1          | 0.26       | 0.15
  shaker       | "Shaker"   | 1          | 0.24       | 0.2
  clave        | "Clave"    | 1          | 0.32       | 0.15
  cowbell      | "Cowbell"  | 1          | 0.32       | 0.45
  conga        | "Conga"    | 1          | 0.5        | 0.45
  bass         | "Bass"     | 5          | 0.5        | 0.55
  marimba      | "Marimba"  | 8          | 0.4        | 0.8
  glass        | "Glass"    | 6          | 0.2        | 1.2
}

pub Drum is Json

// `note` counts up a pentatonic scale, in which any notes go together.
pub data Sound { drum: Drum, note: Int = 0 }

const pentatonic = [0, 2, 4, 7, 9]

// How far it is above its drum's lowest note.
pub fn Sound.semitones(self) -> Int { @note / 5 * 12 + pentatonic[@note % 5] }

// On a tuned drum, each guest has a note of their own, which comes from their name.
pub fn Drum.sound_for(self, name: Str) -> Sound {
  claim result.drum == self and 0 <= result.note < @notes

  var mixed = 0
  for byte in name.bytes.lower_ascii() { mixed = (mixed * 5 + byte) % 251 }
  Sound { drum: self, note: mixed % @notes }
}
