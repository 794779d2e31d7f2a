// An order as one word that's safe in an address: its lanes, any seasoned bars, its meter and its
// recipe, between dots. The recipe is last, so that a link that's cut short can't be read.
import ./groove { Accent, Voice, groove_steps }
import ./meter { Meter, Signature }
import ./notation
import ./order { Order }
import ./plating { Plating }
import ./platter { Platter, Way }
import ./recipe { Recipe }

pub fn write(order: Order) -> Text {
  lanes = notation.write(order.groove().moments)
  bars = order.platter.seasoned.map((way, bar) => write_bar(way, bar))
  "{(lanes + bars).join(".")}.{meter_code(order.way.meter)}.{order.way.recipe.name}"
}

pub fn parse(code: Str) -> Order? {
  parts = code.split('.').list()
  [bell, spatula, shell, toaster, .., meter, recipe] = parts else return none
  var seasoned = Map<Way, Plating>()
  for part in parts[4..parts.size - 2] {
    (way, bar) = try parse_bar(part)
    if seasoned.has(way) { return none }
    seasoned[way] = bar
  }

  groove = try notation.parse([bell, spatula, shell, toaster])
  Order(try Platter.checked(groove, seasoned), try parse_way(meter, recipe))
}

fn meter_code(meter: Meter) -> Text {
  "{meter.signature.name}_{meter.grouping_label().replace("+", "")}"
}

fn parse_way(meter: Str, recipe: Str) -> Way? {
  meters = Signature.all.flat_map(signature => signature.meters())
  Way {
    meter: try meters.first_where(it => meter_code(it) == meter),
    recipe: try Recipe.from_name(recipe),
  }
}

// A seasoned bar is its meter, its recipe, its survivors and its added strokes, between tildes. The
// last two have a pair of characters for each step, so that all 60 bars fit in an address.
fn write_bar(way: Way, bar: Plating) -> Text {
  survivors = bar.places.map(row => write_survivors(row)).join("")
  added = bar.added.map(row => write_added(row)).join("")
  "{meter_code(way.meter)}~{way.recipe.name}~{survivors}~{added}"
}

fn parse_bar(code: Str) -> (Way, Plating)? {
  [meter, recipe, survivors, added] = code.split('~').list() else return none
  if survivors.size != 2 * groove_steps or added.size % 2 != 0 { return none }
  var bar = Plating { places: [[none; 4]; groove_steps], added: [] }
  for from in 0..groove_steps {
    bar.places[from] = try parse_survivors(survivors.bytes[2 * from..2 * from + 2])
  }

  for at in 0..added.size by 2 { bar.added.push(try parse_added(added.bytes[at..at + 2])) }

  (try parse_way(meter, recipe), bar)
}

const nothing = "--"
const digits = "0123456789abcdefghijklmnopqrstuvwxyz"

// Where a step lands, in base 36, and then a hex digit with a bit for each voice that survives.
fn write_survivors(places: [Int?; 4]) -> Text {
  to = places.filter_map(place => place).first() else return nothing
  voices = Voice.all.sum(voice => if places[Int(voice)] is none { 0 } else { 1 << Int(voice) })
  "{digits[to..to + 1]}{voices.hex(1)}"
}

fn parse_survivors(pair: [u8]) -> [Int?; 4]? {
  var places: [Int?; 4] = [none; 4]
  if pair == nothing.bytes { return places }
  (to, voices) = (try digits.bytes.find(pair[0]), try pair[1].to_digit(16))
  if voices == 0 { return none }
  for lane in 0..4 {
    if (voices >> lane) % 2 == 1 { places[lane] = to }
  }

  places
}

// Two hex digits, with two bits for each voice, which go from 0 for silent to 3 for loud.
fn write_added(strokes: [Accent?; 4]) -> Text {
  var bits = 0
  for lane, stroke in strokes {
    if stroke is some(accent) { bits += (Int(accent) + 1) << (2 * lane) }
  }

  if bits == 0 { nothing } else { bits.hex(2) }
}

fn parse_added(pair: [u8]) -> [Accent?; 4]? {
  var strokes: [Accent?; 4] = [none; 4]
  if pair == nothing.bytes { return strokes }
  bits = 16 * Int(try pair[0].to_digit(16)) + (try pair[1].to_digit(16))
  for lane in 0..4 {
    level = (bits >> (2 * lane)) % 4
    if level > 0 { strokes[lane] = Accent.all[level - 1] }
  }

  strokes
}
