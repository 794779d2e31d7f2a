import ./meter { Signature }
import ./notation
import ./platter { Way }
import ./refit
import ./samples { odd_ways }
import ./specials { Special }

const rock = Special.rock.groove()

fn cooked(groove: Groove, way: Way) -> Plating {
  plating.as_cooked(groove, refit.cook(groove, way.meter, way.recipe)).plating
}

test "a steady spatula keeps a pinned scrape between the eighth notes, and then objects to it" {
  pinned = rock.with_pin(:spatula, 10)
  once =
    apply(cooked(rock, Way { meter: Signature.five_four.meters()[1], recipe: :scrambled }), pinned)
  expect notation.write_lane(once.serve(pinned).bar, :spatula) == "m-s-m-s-m-sSs-m-s-s-"
  stray = Survivor { voice: :spatula, from: 10, on: 11 }
  expect scrapes_between_eighths(once) == [stray]
  expect apply(once, pinned) fails Reason.pinned(stray)

  unpinned = apply(once, rock)
  expect notation.write_lane(unpinned.serve(rock).bar, :spatula) == "m-s-m-s-m-s-s-m-s-s-"
  expect apply(unpinned, rock) fails Reason.steady_already
}

test "in every odd bar, a steady spatula plays just the counts, and their &s if they're quarters" {
  (groove, way) = (each(Groove {}, rock, Special.rush.groove()), odd_ways[each(0..odd_ways.size)])
  var bar = cooked(groove, way)
  bar = apply(bar, groove) catch :steady_already { bar }
  lane = notation.write_lane(bar.serve(groove).bar, :spatula)
  count = if way.meter.signature.label().ends_with("/4") { "x-x-" } else { "x-" }
  expect lane.replace("s", "x").replace("m", "x").replace("l", "x")
    == count.repeat(way.meter.signature.counts)
}
