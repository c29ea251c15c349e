// The kinds of file that some bars can be saved as.
import ./excerpt { Excerpt }
import ./midi
import ./recording { record, record_loop, tail_seconds }

pub table FileForm | label: Str         | blurb: Str                                        | ending: Str | content_type: Str {
  sound            | "Sound"            | "A WAV file, with time for the last hits to ring" | ".wav"      | "audio/wav"
  looped           | "Sound that loops" | "A WAV file that's just as long as its bars"      | "-loop.wav" | "audio/wav"
  midi             | "MIDI"             | "A track for each tier, for your own instruments" | ".mid"      | "audio/midi"
}

pub fn FileForm.file_name(self, excerpt: Excerpt) -> Text {
  bars = excerpt.bars.size
  "cake-{excerpt.party.tempo}bpm-{bars}{if bars == 1 { "bar" } else { "bars" }}{@ending}"
}

pub fn FileForm.seconds(self, excerpt: Excerpt) -> F64 {
  excerpt.seconds() + if self == :sound { tail_seconds } else { 0.0 }
}

pub fn FileForm.bytes(self, excerpt: Excerpt) -> List<u8> {
  match self {
    :sound => record(excerpt)
    :looped => record_loop(excerpt)
    :midi => midi.write(excerpt)
  }
}
