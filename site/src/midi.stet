// Some bars of the music, as a standard MIDI file. Ticks here are the file's, and not the score's.
import ./division { Step, Steps }
import ./drum { Drum }
import ./excerpt { Excerpt }
import ./party { Tempo }
import ./round { Layer }
import ./score { accent_of }

const ticks_per_beat = 960
const ticks_per_bar = 4 * ticks_per_beat

// Channels and programs count from 0 in a file, and from 1 in General MIDI's lists.
const drum_channel = 9

const note_off = 0x80
const note_on = 0x90
const program_change = 0xc0

table MetaEvent  | code: u8 {
  track_name     | 0x03
  end_of_track   | 0x2f
  tempo          | 0x51
  time_signature | 0x58
}

// An untuned drum's only key, or a tuned one's lowest.
table lowest_key(drum: Drum) -> Int {
  :kick    => 36
  :snare   => 38
  :clap    => 39
  :hat     => 42
  :cowbell => 56
  :conga   => 63
  :shaker  => 70
  :clave   => 75
  :bass    => 36
  :marimba => 60
  :glass   => 84
}

// These are Electric Bass (finger), Marimba and Glockenspiel.
table program_of(drum: Drum) -> u8? {
  :bass    => 33
  :marimba => 12
  :glass   => 9
  else     => none
}

data Note { start: Int, end: Int, key: Int, velocity: u8 }

// The tick is within half a tick of the step, in a bar of four beats of 960.
spec fn is_nearest(tick: Int, step: Int, steps: Steps) -> Bool {
  2 * (tick * steps - step * 3840).abs() <= steps
}

spec fn is_note_for(note: Note, cut: Step, steps: Steps) -> Bool {
  is_nearest(note.start, cut, steps) and is_nearest(note.end, cut + 1, steps)
}

// A tier's notes in one bar, in order, and timed from the top of the bar.
fn notes_of(layer: Layer) -> List<Note> {
  spec cuts = layer.serving.division.cuts
  claim every cut in cuts {
    any note in result { is_note_for(note, cut, layer.tier.steps) }
  }

  claim every note in result {
    any cut in cuts { is_note_for(note, cut, layer.tier.steps) }
  }

  // No note is doubled, is cut short by the end of another, or spills out of its bar.
  claim every note in result { 0 <= note.start < note.end <= 3840 }
  claim every i in 1..result.size { result[i - 1].end <= result[i].start }

  var notes = List<Note>()
  for step in 0..layer.tier.steps {
    invariant every cut in cuts {
      if cut < step {
        any note in notes { is_note_for(note, cut, layer.tier.steps) }
      }
    }

    invariant every note in notes { note.end <= nearest_tick(step, layer.tier.steps) }

    slice = layer.serving.division.cuts.find(step) else continue
    sound = layer.tier.drum.sound_for(layer.name_at(step))
    notes.push(Note {
      start: nearest_tick(step, layer.tier.steps),
      end: nearest_tick(step + 1, layer.tier.steps),
      key: lowest_key(sound.drum) + sound.semitones(),
      velocity: accent_of(layer, slice).velocity,
    })
  }

  notes
}

fn nearest_tick(step: Int, steps: Steps) -> Int { (2 * step * ticks_per_bar + steps) / (2 * steps) }

pub fn write(excerpt: Excerpt) -> List<u8> {
  var tracks: List<Track> = [tempo_track(excerpt.party.tempo)]
  for level, tier in excerpt.party.tiers {
    if not tier.is_muted { tracks.push(tier_track(excerpt, level)) }
  }

  var file = List<u8>()
  file.extend("MThd")
  file.put_be32(6)  // The size of the header, which follows.
  file.put_be16(1)  // The format whose tracks play together.
  file.put_be16(u16(tracks.size))
  file.put_be16(ticks_per_beat)
  for edit track in tracks {
    track.add_meta(excerpt.bars.size * ticks_per_bar, :end_of_track, [])
    file.extend("MTrk")
    file.put_be32(u32(track.bytes.size))
    file.extend(track.bytes)
  }

  file
}

fn tempo_track(tempo: Tempo) -> Track {
  var track = Track {}

  // Four quarter notes, each with one click of the metronome, and eight 32nd notes.
  track.add_meta(0, :time_signature, [4, 2, 24, 8])

  // The nearest number of microseconds to a beat takes three bytes.
  var beat = List<u8>()
  beat.put_be32(u32((60_000_000 + tempo / 2) / tempo))
  track.add_meta(0, :tempo, beat[1..])
  track
}

fn tier_track(excerpt: Excerpt, level: Int) -> Track {
  tier = excerpt.party.tiers[level]
  var track = Track {}, channel: u8 = drum_channel
  track.add_meta(0, :track_name, "{tier.flavor.label} {tier.drum.label}")
  if program_of(tier.drum) is some(program) {
    // There are too few tiers to reach the drums' channel.
    channel = u8(level)
    track.add(0, [program_change | channel, program])
  }

  for bar, plan in excerpt.bars {
    top = bar * ticks_per_bar
    for note in notes_of(plan.layers[level]) {
      track.add(top + note.start, [note_on | channel, u8(note.key), note.velocity])
      track.add(top + note.end, [note_off | channel, u8(note.key), 0])
    }
  }

  track
}

// Each event is timed from the one before, which was at `tick`.
type Track { bytes: List<u8> = [], tick: Int = 0 }

fn Track.add(edit self, tick: Int, event: [u8]) {
  require tick >= @tick

  put_number(edit @bytes, tick - @tick)
  @bytes.extend(event)
  @tick = tick
}

fn Track.add_meta(edit self, tick: Int, kind: MetaEvent, body: [u8]) {
  @add(tick, [0xff, kind.code])
  put_number(edit @bytes, body.size)
  @bytes.extend(body)
}

// A number has seven bits to a byte, highest first. The top bit says that another byte follows.
fn put_number(edit bytes: List<u8>, number: Int) {
  require 0 <= number < (1 << 28)

  for shift in [21, 14, 7] {
    if (number >> shift) > 0 { bytes.push(u8((number >> shift) & 0x7f) | 0x80) }
  }

  bytes.push(u8(number & 0x7f))
}
