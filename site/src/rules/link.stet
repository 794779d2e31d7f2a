// An order as one word that's safe in an address: its lanes, its meter and its recipe, between
// dots.
import ./meter { Meter, Signature }
import ./notation
import ./order { Order }
import ./platter { Platter }
import ./recipe { Recipe }

pub fn write(order: Order) -> Text {
  "{notation.write(order.groove().moments).join(".")}.{meter_code(order.meter)}.{order.recipe.name}"
}

pub fn parse(code: Str) -> Order? {
  [bell, spatula, shell, toaster, meter, recipe] = code.split('.').list() else return none
  meters = Signature.all.flat_map(signature => signature.meters())
  Order(
    Platter(try notation.parse([bell, spatula, shell, toaster])),
    try meters.first_where(it => meter_code(it) == meter),
    try Recipe.from_name(recipe),
  )
}

fn meter_code(meter: Meter) -> Text {
  "{meter.signature.name}_{meter.grouping_label().replace("+", "")}"
}
