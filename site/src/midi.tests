import ./drum { Sound }
import ./guest { Bars, Guest }
import ./helpers { DrawnTier, claves, first_round }
import ./midi_reader { MidiFile, MidiNote, read_midi }
import ./party { Party }
import ./recipes { Recipe }
import ./round { BarPlan }
import ./score { hits }
import ./synth { render }
import ./tier { Tier }

fn midi_of(party: Party) -> MidiFile { read_midi(write(first_round(party))) }

test "Birthday has a track for its tempo, and then one for each tier from the bottom up" {
  file = midi_of(Recipe.birthday.party())
  expect (file.meter, file.microseconds_per_beat) == ("4/4", 576_923)
  expect file.tracks.map(track => (track.name, track.notes.size, track.end)) == [
    ("", 0, 30_720),
    ("Strawberry Marimba", 55, 30_720),
    ("Pistachio Hi-hat", 68, 30_720),
    ("Chocolate Kick", 28, 30_720),
    ("Lemon Clap", 17, 30_720),
  ]

  expect file.tracks[3].notes[..3] == [
    MidiNote { start: 0, end: 480, channel: 10, key: 36, velocity: 127 },
    MidiNote { start: 1440, end: 1920, channel: 10, key: 36, velocity: 102 },
    MidiNote { start: 2880, end: 3360, channel: 10, key: 36, velocity: 79 },
  ]

  expect file.tracks[1].notes[..5].map(note => (note.start, note.key))
    == [(0, 64), (960, 67), (1680, 62), (2400, 76), (3120, 74)]
}

test "seven steps fall on the nearest ticks" {
  notes = midi_of(claves(1, [(7, 0, [3])])).tracks[1].notes
  expect notes.map(note => (note.start, note.end, note.velocity))
    == [(0, 549, 127), (1646, 2194, 79), (2743, 3291, 79)]
}

test "a note on the last step ends with the file" {
  var tier = Tier(:lemon, :glass, 8, 7)
  tier.invite(Guest("Grandma", 0))
  track = midi_of(Party { tiers: [tier], bars: 1, tempo: 120 }).track("Lemon Glass")
  expect track.notes.map(note => (note.key, note.start, note.end)) == [(88, 3360, 3840)]
  expect track.end == 3840
}

test "a silent cake's file is as long as its bars, and a muted tier has no track" {
  var party = claves(16, [(8, 0, [0])])
  expect midi_of(party).tracks.map(track => (track.notes.size, track.end))
    == [(0, 61_440), (0, 61_440)]
  party.tiers[0].is_muted = true
  expect midi_of(party).tracks.map(track => (track.notes.size, track.end)) == [(0, 61_440)]
}

// Each drum's key or lowest key, and its program in General MIDI.
table general_midi(drum: Drum) -> (Int, Int?) {
  :kick    => (36, none)
  :snare   => (38, none)
  :clap    => (39, none)
  :hat     => (42, none)
  :cowbell => (56, none)
  :conga   => (63, none)
  :shaker  => (70, none)
  :clave   => (75, none)
  :bass    => (36, 34)
  :marimba => (60, 13)
  :glass   => (84, 10)
}

fn expect_the_pages_hits(party: Party) {
  (excerpt, file) = (first_round(party), midi_of(party))
  unmuted = party.tiers.filter(tier => not tier.is_muted)
  expect file.tracks[1..].map(track => track.name)
    == unmuted.map(tier => "{tier.flavor.label} {tier.drum.label}")
  expect file.tracks.all(track => track.end == party.bars * 3840)
  expect (F64(file.microseconds_per_beat) - party.bar_seconds() * 250_000.0).abs() <= 0.5

  var channels = Set.of([10])
  for place, tier in unmuted {
    track = file.tracks[place + 1]
    (lowest, program) = general_midi(tier.drum)
    channel = if program is none { 10 } else { track.programs[0].0 }
    expect track.programs == if program is some(it) { [(channel, it)] } else { [] }
    expect program is none or not channels.has(channel)
    channels.add(channel)

    var expected = List<MidiNote>()
    for bar, plan in excerpt.bars {
      for hit in hits(BarPlan { layers: plan.layers.filter(layer => layer.tier == tier) }) {
        start = (F64(bar) + F64(hit.at) / 1_000_000.0) * 3840.0
        expected.push(MidiNote {
          start: rounded(start),
          end: rounded(start + 3840.0 / F64(tier.steps)),
          channel,
          key: lowest + [0, 2, 4, 7, 9, 12, 14, 16][hit.sound.note],
          velocity: rounded(hit.gain * 127.0),
        })
      }
    }

    expect track.notes == expected.sorted_by(note => note.start)
  }
}

fn rounded(number: F64) -> Int { number.round().to_int() else panic("{number}") }

test "a file has each of the page's hits, and no others" (
  bottom: DrawnTier,
  above: List<DrawnTier>,
  bars: Bars,
  tempo: Tempo,
) {
  var tiers: List<Tier> = [bottom.tier()]
  for drawn in above {
    if tiers.all(tier => tier.flavor != drawn.flavor) { tiers.push(drawn.tier()) }
  }

  expect_the_pages_hits(Party { tiers, bars, tempo })
}

test "five full tiers of any one drum have all their hits, end to end" {
  drum = Drum.all[each(0..Drum.all.size)]
  var party = claves(2, [32, 31, 13, 7, 2].map(steps => (steps, some(1), [steps, steps - 1])))
  for edit tier in party.tiers { tier.drum = drum }
  expect_the_pages_hits(party)
}

test "a tuned drum's keys are the pitches that the page synthesizes" {
  drum = each(Drum.bass, Drum.marimba, Drum.glass)
  for note in 0..drum.notes {
    sound = Sound { drum, note }

    // By then the overtones have faded, so each rise through zero is one cycle.
    samples = render(sound)[17_640..22_050]
    rises = List
      .filled_by(samples.size - 1, i => i)
      .filter(i => samples[i] < 0.0 and samples[i + 1] >= 0.0)
    hertz = F64(rises.size - 1) * 44_100.0 / F64(rises[rises.size - 1] - rises[0])
    expect rounded(69.0 + 12.0 * (hertz / 440.0).log2()) == lowest_key(drum) + sound.semitones()
  }
}
