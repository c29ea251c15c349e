// Reads a standard MIDI file back, for the tests. It shares nothing with the code that writes one.

// Channels and programs count from 1, as they do in General MIDI's lists.
pub data MidiNote { start: Int, end: Int, channel: Int, key: Int, velocity: Int }

pub data MidiTrack {
  name: Text = "",
  programs: List<(Int, Int)> = [],
  notes: List<MidiNote> = [],
  end: Int = 0,
}

pub fn MidiTrack.starts(self) -> List<Int> { @notes.map(note => note.start) }

pub data MidiFile { tracks: List<MidiTrack> = [], microseconds_per_beat: Int = 0, meter: Text = "" }

pub fn MidiFile.track(self, name: Str) -> MidiTrack {
  @tracks.first_where(track => track.name == name) else panic("there's no track {name}")
}

type Reader { bytes: [u8], at: Int = 0 }

fn Reader.next(edit self, size: Int) -> List<u8> {
  @at += size
  @bytes[@at - size..@at]
}

fn Reader.fixed(edit self, size: Int) -> Int {
  var number = 0
  for byte in @next(size) { number = number * 256 + Int(byte) }
  number
}

fn Reader.variable(edit self) -> Int {
  var number = 0
  loop {
    byte = @fixed(1)
    number = number * 128 + byte % 128
    if byte < 128 { return number }
  }
}

fn Reader.data_byte(edit self) -> Int {
  byte = @fixed(1)
  expect byte < 128
  byte
}

// It expects format 1, with 960 ticks to a beat, and each note to end before the next one starts.
pub fn read_midi(bytes: [u8]) -> MidiFile {
  var reader = Reader { bytes }, file = MidiFile {}
  expect reader.next(4).utf8() == "MThd" and reader.fixed(4) == 6 and reader.fixed(2) == 1
  tracks = reader.fixed(2)
  expect reader.fixed(2) == 960
  for _ in 0..tracks {
    expect reader.next(4).utf8() == "MTrk"
    size = reader.fixed(4)
    end = reader.at + size
    read_track(edit reader, edit file)
    expect reader.at == end
  }

  expect reader.at == bytes.size
  file
}

fn read_track(edit reader: Reader, edit file: MidiFile) {
  var track = MidiTrack {}, tick = 0, sounding: MidiNote? = none
  loop {
    tick += reader.variable()
    status = reader.fixed(1)
    channel = status % 16 + 1
    match status {
      0x80..=0x8f => {
        note = sounding.take() else panic("no note is sounding at {tick}")
        expect (channel, reader.data_byte()) == (note.channel, note.key)
        _ = reader.data_byte()
        track.notes.push(MidiNote { ..note, end: tick })
      }
      0x90..=0x9f => {
        expect sounding is none
        key = reader.data_byte()
        sounding = MidiNote { start: tick, end: tick, channel, key, velocity: reader.data_byte() }
      }
      0xc0..=0xcf => {
        expect tick == 0 and sounding is none
        track.programs.push((channel, reader.data_byte() + 1))
      }
      0xff => {
        kind = reader.data_byte()
        size = reader.variable()
        if kind == 0x2f {
          expect size == 0 and sounding is none
          file.tracks.push(MidiTrack { ..track, end: tick })
          return
        }

        expect tick == 0 and file.tracks.is_empty() == (kind != 0x03)
        match (kind, size) {
          (0x03, _) => track.name = reader.next(size).utf8_lossy()
          (0x51, 3) => file.microseconds_per_beat = reader.fixed(3)
          (0x58, 4) => {
            body = reader.next(4)
            file.meter = "{body[0]}/{2.pow(Int(body[1]))}"
          }
          else => panic("meta event {kind} has {size} bytes")
        }
      }
      else => panic("{status} isn't an event")
    }
  }
}
