import ./notation
import ./specials { Special }

test "the new bar has each survivor's hits where it lands, and rests elsewhere" {
  var landings: Landings = [none; groove_steps]
  landings[0] = 8
  landings[4] = 9
  bar = fill_bar(Special.rock.groove(), 10, landings)
  expect notation.write(bar) == ["--------m-", "--------mm", "---------L", "--------L-"]
}
