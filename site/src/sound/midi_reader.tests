// Reads a MIDI file back as a music program would. It's written from the standard, and shares
// nothing with midi.stet.

// Times are in sixteenth notes. Channels are numbered from 1, as General MIDI does.
pub data Note { channel: Int, pitch: Int, velocity: Int, start: F64, length: F64? = none }

pub data Song {
  signature: Text = "",
  sixteenths_per_click: F64 = 0.0,
  tempo: F64 = 0.0,
  notes: List<Note> = [],
  length: F64? = none,
}

pub fn read_song(file: [u8]) -> Song {
  expect file.starts_with("MThd") and file.be32(4) == 6
  expect file.be16(8) == 0 and file.be16(10) == 1
  expect file[14..].starts_with("MTrk") and file.be32(18) == u32(file.size - 22)
  ticks_per_quarter = F64(file.be16(12) else panic("the header is cut short"))

  var song = Song {}, at = 22, ticks = 0
  while song.length is none {
    ticks += read_number(file, edit at)
    time = 4.0 * F64(ticks) / ticks_per_quarter
    (status, first, second) = (Int(file[at]), Int(file[at + 1]), Int(file[at + 2]))
    expect first < 128 and second < 128
    at += 3
    if status == 0xff {
      song.read_meta(first, file[at..at + second], time)
      at += second
    } else {
      song.read_note(status, first, second, time)
    }
  }

  expect at == file.size
  song
}

fn read_number(file: [u8], edit at: Int) -> Int {
  var number = 0
  loop {
    byte = Int(file[at])
    at += 1
    number = number * 128 + byte % 128
    if byte < 128 { return number }
  }
}

fn Song.read_meta(edit self, kind: Int, body: [u8], time: F64) {
  expect time == 0.0 or kind == 0x2f
  match (kind, body.size) {
    (0x2f, 0) => @length = time
    (0x51, 3) => @tempo = 60e6 / F64(Int(body[0]) * 65536 + Int(body[1]) * 256 + Int(body[2]))
    (0x58, 4) => {
      @signature = "{body[0]}/{Int(2).pow(body[1])}"
      @sixteenths_per_click = F64(body[2]) / 6.0
      expect body[3] == 8
    }
    else => panic("an unknown meta event")
  }
}

fn Song.read_note(edit self, status: Int, pitch: Int, velocity: Int, time: F64) {
  channel = status % 16 + 1
  if status / 16 == 9 {
    return @notes.push(Note { channel, pitch, velocity, start: time })
  }

  expect status / 16 == 8
  held = @notes.find_where(it => it.channel == channel and it.pitch == pitch and it.length is none)
    else panic("a note ends that never began")
  @notes[held].length = time - @notes[held].start
}

// The bar in the letters of rules/notation. Every note has to be a drum's, and fill one step.
pub fn Song.lanes(self) -> List<Text> {
  // General MIDI's ride bell, closed hi-hat, acoustic snare and bass drum.
  pitches = [53, 42, 38, 36]
  var lanes = List.filled(4, List.filled(whole_step(@length else 0.0), Text("-")))
  for note in @notes {
    lane = pitches.find(note.pitch) else panic("an unknown drum")
    edit place = lanes[lane][whole_step(note.start)]
    expect note.channel == 10 and note.length == 1.0 and place == "-"
    place = match note.velocity {
      45 => "s"
      85 => "m"
      120 => "l"
      else => "?"
    }
  }

  lanes.map(lane => lane.join(""))
}

fn whole_step(time: F64) -> Int {
  expect time == time.round()
  time.to_int_clamped()
}
