// Writes a bar as a Standard MIDI File, for a real drum kit's sounds or a notation program.
import ../rules/groove { Accent, Moment, Voice, steps_per_beat }
import ../rules/meter { Signature }

const ticks_per_step = 24

// These are on channel 10, which General MIDI keeps for drums.
const note_on: u8 = 0x99
const note_off: u8 = 0x89

table drum_note(voice: Voice) -> u8 {
  :bell    => 53
  :spatula => 42
  :shell   => 38
  :toaster => 36
}

table velocity(accent: Accent) -> u8 {
  :soft   => 45
  :medium => 85
  :loud   => 120
}

pub fn file(bar: [Moment], signature: Signature, tempo: Int) -> List<u8> {
  track = time_signature(signature) + set_tempo(tempo) + notes(bar)
  var bytes = List<u8>()
  bytes.extend("MThd")
  bytes.put_be32(6)
  bytes.put_be16(0)  // Format 0 has just one track.
  bytes.put_be16(1)
  bytes.put_be16(ticks_per_step * steps_per_beat)
  bytes.extend("MTrk")
  bytes.put_be32(u32(track.size))
  bytes + track
}

// The lower number is written as a power of two, and a step lasts six of MIDI's clocks.
fn time_signature(signature: Signature) -> List<u8> {
  power: u8 = if signature.steps_per_count == steps_per_beat { 2 } else { 3 }
  [0, 0xff, 0x58, 4, u8(signature.counts), power, u8(6 * signature.steps_per_count), 8]
}

fn set_tempo(tempo: Int) -> List<u8> {
  microseconds = 60_000_000 / tempo
  [0, 0xff, 0x51, 3, u8(microseconds >> 16), u8.wrap(microseconds >> 8), u8.wrap(microseconds)]
}

// The track ends at the bar line, even after rests, so that it loops in time.
fn notes(bar: [Moment]) -> List<u8> {
  var bytes = List<u8>(), ticks_waited = 0
  for moment in bar {
    for (voice, hit) in moment.hits() {
      put_event(edit bytes, edit ticks_waited, [note_on, drum_note(voice), velocity(hit.accent)])
    }

    ticks_waited += ticks_per_step
    for (voice, _) in moment.hits() {
      put_event(edit bytes, edit ticks_waited, [note_off, drum_note(voice), 0])
    }
  }

  put_event(edit bytes, edit ticks_waited, [0xff, 0x2f, 0])
  bytes
}

// The wait comes first, seven bits to a byte. Two bytes are enough for the longest bar.
fn put_event(edit bytes: List<u8>, edit ticks_waited: Int, event: [u8]) {
  if ticks_waited >= 128 { bytes.push(u8(128 + ticks_waited / 128)) }
  bytes.push(u8(ticks_waited % 128))
  bytes.extend(event)
  ticks_waited = 0
}
