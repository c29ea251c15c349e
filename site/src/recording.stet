// Some bars of the music, as a WAV file.
import ./drum { Sound }
import ./excerpt { Excerpt }
import ./score { hits, ticks_per_bar }
import ./synth { render, sample_rate, samples_in }

// The last hits get this long to ring.
pub const tail_seconds = 1.2

// The loudest sample is this far up the 16-bit range, so the file never clips.
const peak_level = 30_000.0

pub fn record(excerpt: Excerpt) -> List<u8> {
  wav(normalized(mix(excerpt, excerpt.seconds() + tail_seconds)))
}

pub fn record_loop(excerpt: Excerpt) -> List<u8> {
  wav(normalized(mix(excerpt, excerpt.seconds())))
}

// Whatever rings past the end of the track is heard at its start.
fn mix(excerpt: Excerpt, seconds: F64) -> List<F64> {
  var track = List.filled(samples_in(seconds), 0.0)
  var rendered = Map<Sound, List<F32>>()
  for bar, plan in excerpt.bars {
    for hit in hits(plan) {
      if not rendered.has(hit.sound) { rendered[hit.sound] = render(hit.sound) }
      start =
        samples_in((F64(bar) + F64(hit.at) / F64(ticks_per_bar)) * excerpt.party.bar_seconds())
      for i, sample in rendered[hit.sound] {
        track[(start + i) % track.size] += F64(sample) * hit.gain
      }
    }
  }

  track
}

fn normalized(track: [F64]) -> List<i16> {
  // Starting above zero keeps a silent track from being divided by it.
  var peak = 0.001
  for sample in track { peak = max(peak, sample.abs()) }
  track.map(
    sample => i16(
      (sample / peak * peak_level).round().to_int() else panic("a sample isn't a number")
    )
  )
}

fn wav(samples: [i16]) -> List<u8> {
  var file = List<u8>()
  file.reserve(44 + samples.size * 2)
  file.extend("RIFF")
  file.put_le32(u32(36 + samples.size * 2))
  file.extend("WAVEfmt ")
  file.put_le32(16)  // The size of the format, which follows.
  file.put_le16(1)   // Plain samples.
  file.put_le16(1)   // One channel.
  file.put_le32(sample_rate)
  file.put_le32(sample_rate * 2)  // Bytes a second.
  file.put_le16(2)                // Bytes a sample.
  file.put_le16(16)               // Bits a sample.
  file.extend("data")
  file.put_le32(u32(samples.size * 2))
  for sample in samples { file.put_le16(u16.wrap(sample)) }
  file
}
