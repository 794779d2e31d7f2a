import ./notation
import ./specials { Special }

test "a hit is added, given another accent, and taken out" {
  var groove = Groove {}
  groove.toggle_hit(:shell, 4, :soft)
  groove.set_pin(:shell, 4, true)
  groove.toggle_hit(:shell, 4, :loud)
  expect groove.hit(:shell, 4) == Hit { accent: :loud, is_pinned: true }
  expect not groove.is_empty()
  groove.toggle_hit(:shell, 4, :loud)
  expect groove.is_empty()
}

test "pinning everything leaves the rests empty, and pins on one step count once" {
  groove = Special.rock.groove().with_all_pins(true)
  expect notation.write_lane(groove.moments, :spatula) == "M-S-M-S-M-S-M-S-"
  expect groove.pinned_steps() == 8
}

expect not each(Special.all).groove().is_empty()
