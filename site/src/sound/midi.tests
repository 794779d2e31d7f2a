import codec
import ../rules/groove { Hit }

test "a bar of 5/8 with one loud crack on its second count" {
  var bar = List.filled(10, Moment {})
  bar[2].lanes[Int(Voice.shell)] = Hit { accent: :loud }
  expected = [
    "4d546864 00000006 0000 0001 0060",
    "4d54726b 0000001c",
    "00 ff5804 05030c08",
    "00 ff5103 07a120",
    "30 992678",
    "18 892600",
    "8128 ff2f00",  // The seven rests are 168 ticks.
  ]
  expect codec.hex(file(bar, :five_eight, 120)) == expected.join("").replace(" ", "")
}
