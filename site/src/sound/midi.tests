import codec
import ../rules/groove { Hit }
import ../rules/notation
import ../rules/specials { Special }
import ./midi_reader { read_song }

test "a bar of 5/8 with one loud crack on its second count" {
  var bar = List.filled(10, Moment {})
  bar[2].lanes[Int(Voice.shell)] = Hit { accent: :loud }
  expected = [
    "4d546864 00000006 0000 0001 0060",
    "4d54726b 0000001c",
    "00 ff5804 05030c08",
    "00 ff5103 07a120",
    "30 992678",
    "18 892600",
    "8128 ff2f00",  // The seven rests are 168 ticks.
  ]
  expect codec.hex(file(bar, :five_eight, 120)) == expected.join("").replace(" ", "")
}

test "hits that share a step start and end together, each with its own drum and velocity" {
  groove = notation.parse([
    "l---------------", "sm--------------", "m---------------", "Ls-------------m",
  ]) else panic("the groove is written wrongly")
  song = read_song(file(groove.moments, :four_four, 100))
  expect song.notes.map(note => (note.start, note.pitch, note.velocity)) == [
    (0.0, 53, 120), (0.0, 42, 45), (0.0, 38, 85), (0.0, 36, 120), (1.0, 42, 85), (1.0, 36, 45),
    (15.0, 36, 85),
  ]
  expect song.notes.all(note => note.length == 1.0) and song.length == 16.0
}

test "any bar reads back, in every signature" (moments: [Moment; 36]) {
  for signature in Signature.all {
    bar = moments[..signature.usual_meter().steps()]
    song = read_song(file(bar, signature, 100))
    expect song.lanes() == notation.write(bar).map(lane => lane.lower_ascii())
    expect song.signature == signature.label()
    expect song.sixteenths_per_click == F64(signature.steps_per_count)
  }
}

test "a silence of any length keeps its time, before a hit or after it" {
  silent = List.filled(36, Moment {})
  expect read_song(file(silent, :nine_four, 100)).lanes() == notation.write(silent)
  for step in 0..36 {
    var bar = copy silent
    bar[step].lanes[Int(Voice.bell)] = Hit { accent: :soft }
    expect read_song(file(bar, :nine_four, 100)).lanes() == notation.write(bar)
  }
}

test "every tempo on the slider reads back" {
  for tempo in 50..=180 {
    song = read_song(file(Special.rock.groove().moments, :four_four, tempo))
    expect song.tempo.round_to(2) == F64(tempo)
  }
}
