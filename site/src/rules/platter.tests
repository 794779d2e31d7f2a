import ./meter { Signature }
import ./notation
import ./specials { Special }

const sunny = Way { meter: Signature.five_four.usual_meter(), recipe: :sunny }
const scrambled = Way { ..sunny, recipe: :scrambled }
const rock = Platter(Special.rock.groove())

fn lane(platter: Platter, way: Way, voice: Voice) -> Text {
  notation.write_lane((platter.outcome(way).dish() else panic("it was refused")).bar, voice)
}

test "each bar keeps its own seasoning, until it's the cook's again" {
  both = rock.with_act(sunny, :drop(:shell, 12)).with_act(scrambled, :move(4, 7))
  expect lane(both, sunny, :shell) == "----L---------------"
  expect lane(both, scrambled, :shell) == "-------L--------l---"
  expect both.with_act(sunny, :rescue(:shell, 12, 16)) == both.as_the_cook_made(sunny)
  expect both.as_the_cook_made(sunny).with_act(scrambled, :move(4, 6)) == rock
}

test "a stroke that's added in place of a dropped hit doesn't make the bar the cook's" {
  swapped = rock.with_act(sunny, :drop(:shell, 12)).with_act(sunny, :add(:shell, 16, :loud))
  expect lane(swapped, sunny, :shell) == lane(rock, sunny, :shell) and swapped.is_seasoned()
}

test "steadying the spatula can make the bar the cook's again" {
  limping = rock.with_act(sunny, :take_away(:spatula, 8)).with_act(sunny, :add(:spatula, 9, :loud))
  expect limping.with_act(sunny, :steady_spatula) == rock
}

test "4/4 can't be seasoned, and nor can a refit that's refused" {
  home = Way { ..sunny, meter: Signature.four_four.usual_meter() }
  expect rock.with_act(home, :add(:bell, 1, :soft)) fails NoOddBar {}
  short = Way { ..sunny, meter: Signature.five_eight.usual_meter() }
  pinned = Platter(Special.rush.groove().with_all_pins(true))
  expect pinned.with_act(short, :add(:bell, 1, :soft)) fails NoOddBar {}
}

test "a pin takes the seasoning off just the bars that lack its hit, and a new accent off all" {
  both = rock.with_act(sunny, :drop(:shell, 12)).with_act(scrambled, :move(4, 7))
  expect both.with_groove(both.groove.with_pin(:shell, 12)).seasoned.keys() == [scrambled]
  expect both.with_groove(both.groove.with_pin(:spatula, 12)).seasoned == both.seasoned
  var louder = both.groove
  louder.toggle_hit(:bell, 0, :loud)
  expect both.with_groove(louder) == Platter(louder)
}

test "unpinning moves nothing in a seasoned bar, though it would in the cook's" {
  short = Way { ..sunny, meter: Signature.five_eight.usual_meter() }
  pinned = Platter(rock.groove.with_pin(:toaster, 10)).with_act(short, :add(:bell, 1, :soft))
  expect lane(pinned.with_groove(rock.groove), short, :toaster) == "L-----mm--"
  expect lane(rock, short, :toaster) == "L-----m---"
}

test "a bar stays seasoned if a pin leads the cook to the same one, so unpinning loses nothing" {
  short = Way { ..sunny, meter: Signature.five_eight.usual_meter() }
  by_hand = rock.with_act(short, :rescue(:toaster, 10, 7)).with_act(short, :rescue(:spatula, 10, 7))
  pinned = by_hand.with_groove(rock.groove.with_pin(:toaster, 10))
  expect pinned.outcome(short) == from_the_cook(pinned.groove, short) and pinned.is_seasoned()
  expect pinned.with_groove(rock.groove) == by_hand
}
