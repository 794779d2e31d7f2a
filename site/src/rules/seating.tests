import ./notation
import ./specials { Special }

// The rock groove has pins on steps 0 and 4.
test "wishes that break the rules are overruled" {
  var wishes: Landings = [none; groove_steps]
  wishes[0] = 99
  wishes[2] = 9
  wishes[8] = 3
  groove = Special.rock.groove()
  bar = plate(groove, 10, seat(groove, 10, wishes))
  expect notation.write(bar) == ["--------m-", "--------mm", "---------L", "--------L-"]
}

test "wishes that keep the rules are granted, but a rest takes no seat" (groove: Groove) {
  var wishes: Landings = [none; groove_steps]
  for step in 0..groove_steps { wishes[step] = 2 * step + 1 }
  for step, landing in seat(groove, 32, wishes) {
    expect landing == if groove.moments[step].is_rest() { none } else { wishes[step] }
  }
}
