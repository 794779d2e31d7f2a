import ./groove { Groove, Hit }
import ./samples { odd_ways, random_platter }
import ./specials { Special }

test "an order reads back from its link" (groove: Groove, signature: Signature, recipe: Recipe) {
  for meter in signature.meters() {
    order = Order(Platter(groove), Way { meter, recipe })
    expect parse(write(order)) == order
  }
}

test "a link that's cut short, or whose grouping doesn't add up, is refused" {
  way = Way { meter: Signature.five_four.usual_meter(), recipe: :sunny }
  code = write(Order(Platter(Groove {}), way))
  for size in 0..code.size { expect parse(code[..size]) is none }
  expect parse(code.replace("_32", "_33")) is none
}

test "seasoning reads back from its link" (seed: u16, first: u8, second: u8) {
  ways = [first, second].map(pick => odd_ways[pick % odd_ways.size])
  way = Way { meter: Signature.four_four.usual_meter(), recipe: :boiled }
  order = Order(random_platter(seed, ways), way)
  expect parse(write(order)) == order
}

// Blue Plate Rock in 5/8, with the toaster from 3& rescued and a loud bell added on 1&.
const lanes = "m---------------.m-s-m-s-m-s-m-s-.----L-------l---.L-------m-m-----"
const seasoning = "five_eight_32~sunny~0b--22--46------6a--78--86------~--03----------------"
const seasoned_link = "{lanes}.{seasoning}.five_four_32.sunny"

test "a seasoned link is written as it always was, and is refused if it's cut short" {
  way = Way { meter: Signature.five_eight.usual_meter(), recipe: :sunny }
  platter = Platter(Special.rock.groove())
    .with_act(way, :rescue(:toaster, 10, 7))
    .with_act(way, :add(:bell, 1, :loud))
  expect write(Order(platter, Way { meter: Signature.five_four.usual_meter(), recipe: :sunny }))
    == seasoned_link
  expect parse(seasoned_link)?.platter == platter
  for size in 0..seasoned_link.size { expect parse(seasoned_link[..size]) is none }
}

test "a link whose seasoning breaks a rule is refused" {
  (good, bad) = each(
    ("46", "42"),          // The pinned shell is dropped.
    ("78", "68"),          // Two steps are merged.
    ("78", "98"),          // Two steps change places.
    ("86", "a6"),          // A step lands past the end.
    ("78", "79"),          // A bell survives that was never in the groove.
    ("78", "70"),          // A step lands with no hits.
    ("~--03", "~0303"),    // A bell is added on top of one that survives.
    ("~--03", "~--03--"),  // The bar is a step too long.
    ("~--03--", "~--03"),
    ("~--03", "~--0g"),
    ("~0b--", "~0b"),
    ("five_eight_32~", "five_eight_33~"),
    ("~sunny~", "~poached~"),
    (seasoning, "{seasoning}.{seasoning}"),
    (seasoning, "four_four_22~sunny~0b------46----------------------~{"--".repeat(16)}"),
    (seasoning, ""),
  )
  expect seasoned_link.contains(good) and parse(seasoned_link.replace(good, bad)) is none
}

// Many servers refuse an address of over 8 KB.
test "the fullest groove, seasoned in all 60 bars, has a link of under 7,000 bytes" {
  var groove = Groove {}
  for voice in Voice.all {
    for step in 0..groove_steps { groove.put(voice, step, Hit { accent: :loud }) }
  }

  var platter = Platter(groove)
  for way in odd_ways { platter = platter.with_act(way, :drop(:bell, 0)) }

  order = Order(platter, Way { meter: Signature.nine_eight.usual_meter(), recipe: :scrambled })
  expect platter.seasoned.size == 60 and write(order).size < 7000 and parse(write(order)) == order
}
