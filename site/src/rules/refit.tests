import ./groove { Hit }
import ./link
import ./meter { Signature }
import ./notation
import ./samples { odd_meters, random_groove }
import ./specials { Special }

// Gives the spatula, shell and toaster lanes of the rock groove, refitted.
fn rock_in(signature: Signature, recipe: Recipe, grouping: Int = 0) -> List<Text> {
  notation.write(cook(Special.rock.groove(), signature.meters()[grouping], recipe).bar)[1..]
}

test "sunny side up puts the extra beat in whichever group has three" {
  expect rock_in(:five_four, :sunny)[1..] == ["----L-----------l---", "L-----------m-m-----"]
  expect rock_in(:five_four, :sunny, grouping: 1)[1..]
    == ["----L-------l-------", "L-------m-m---------"]
}

test "sunny side up keeps time through the extra beat, unless the groove has no scrapes" {
  expect rock_in(:five_four, :sunny)[0] == "m-s-m-s-s-s-m-s-m-s-"
  expect rock_in(:nine_eight, :sunny)[0] == "m-s-m-s-m-s-m-s-s-"
  var groove = Groove {}
  groove.toggle_hit(:toaster, 0, :loud)
  expect cook(groove, Signature.five_four.usual_meter(), :sunny).bar.count(it => not it.is_rest())
    == 1
}

test "a backbeat that's cut off takes the place of a lighter hit" {
  expect rock_in(:five_eight, :sunny) == ["m-s-m-m-m-", "----L---l-", "L-----m---"]
}

test "if that lighter hit is pinned, it shuffles up to make room" {
  var groove = Special.rock.groove()
  groove.set_pin(:toaster, 10, true)
  bar = cook(groove, Signature.five_eight.usual_meter(), :sunny).bar
  expect notation.write(bar)[2..] == ["----L---l-", "L-----mM--"]
}

test "lighter pins may push out the downbeat, and pinning it saves it" {
  meter = Signature.five_eight.meters()[1]
  var groove = Groove {}
  groove.put(:toaster, 0, Hit { accent: :loud })
  for step in 1..=9 {
    groove.put(:bell, step, Hit { accent: :loud, is_pinned: true })
  }

  expect notation.write_lane(cook(groove, meter, :sunny).bar, :toaster) == "----------"
  groove.set_pin(:toaster, 0, true)
  expect notation.write_lane(cook(groove, meter, :sunny).bar, :toaster) == "L---------"
}

test "scrambled spreads two beats evenly over three" {
  expect rock_in(:five_four, :scrambled)
    == ["m--s--m--s--m-s-m-s-", "------L---------l---", "L-----------m-m-----"]
}

test "hard-boiled leaves the heavy hits, on the counts" {
  expect rock_in(:five_four, :boiled)
    == ["m-------m---m---m---", "--------L-------l---", "L-----------m-------"]
}

test "every special comes out three different ways in every odd meter" {
  groove = each(Special.all).groove()
  for meter in odd_meters {
    bars = Recipe.all.map(recipe => cook(groove, meter, recipe).bar)
    expect bars[0] != bars[1] and bars[1] != bars[2] and bars[2] != bars[0]
  }
}

test "ten pins fit in ten steps, and eleven are refused" {
  (meter, recipe) = (Signature.five_eight.usual_meter(), each(Recipe.all))
  var groove = Groove {}
  for step in 6..16 {
    groove.put(:spatula, step, Hit { accent: :soft, is_pinned: true })
  }

  expect notation.write_lane(cook(groove, meter, recipe).bar, :spatula) == "SSSSSSSSSS"
  groove.put(:bell, 0, Hit { accent: :soft, is_pinned: true })
  expect cook(groove, meter, recipe) fails TooManyPins { pinned_steps: 11, steps: 10 }
}

test "an empty groove gives an empty bar" {
  expect cook(Groove {}, each(odd_meters), each(Recipe.all)).bar.all(it => it.is_rest())
}

test "survivors land inside the bar and in order, and every pin but no rest is among them" (
  groove: Groove,
  recipe: Recipe,
  pick: u8,
) {
  meter = odd_meters[pick % odd_meters.size]
  refit = cook(groove, meter, recipe) catch refusal {
    expect refusal.pinned_steps > meter.steps()
    return
  }

  var first_free = 0
  for from, moment in groove.moments {
    if refit.landings[from] is some(to) {
      expect first_free <= to < meter.steps() and not moment.is_rest()
      first_free = to + 1
    } else {
      expect not moment.has_pin()
    }
  }
}

fn expect_pins_on_survivors_to_move_nothing(groove: Groove, meter: Meter, recipe: Recipe) {
  before = cook(groove, meter, recipe) catch _ { return }
  for step, moment in groove.moments {
    if before.landings[step] is none { continue }
    for (voice, _) in moment.hits() {
      expect cook(groove.with_pin(voice, step), meter, recipe).landings == before.landings
    }
  }
}

test "where two placings tie, pinning any one survivor moves nothing" {
  order = link.parse(
    "--m----mmm----s-.ss----l------l--.---l-ms------M-s.--M----------m-s.five_eight_23.scrambled"
  ) else panic("the link is written wrongly")
  expect_pins_on_survivors_to_move_nothing(order.groove(), order.way.meter, order.way.recipe)
}

test "in any order, pinning any one survivor moves nothing" (seed: u16, recipe: Recipe, pick: u8) {
  meter = odd_meters[pick % odd_meters.size]
  expect_pins_on_survivors_to_move_nothing(random_groove(seed), meter, recipe)
}
