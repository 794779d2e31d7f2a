import ./notation
import ./platter { Platter, Way }
import ./samples { all_meters, random_groove }

fn twins(offers: Offers) -> List<Recipe?> { Recipe.all.map(recipe => offers.same_as(recipe)) }

test "a recipe is the same as the first one whose bar is written alike, but for its pins" (
  seed: u16,
  pick: u8,
) {
  way = Way { meter: all_meters[pick % all_meters.size], recipe: :sunny }
  order = Order(Platter(random_groove(seed)), way)
  bars = Recipe.all.map(
    recipe => order.after(:recipe(recipe))
      .outcome()
      .dish()
      .map(dish => notation.write(dish.bar).join(".").lower_ascii())
  )
  for index, twin in twins(Offers(order)) {
    first = if order.way.meter.is_original() or bars[index] is none {
      none
    } else {
      bars[..index].find(bars[index])
    }

    expect twin == first.map(it => Recipe.all[it])
  }
}

test "pins make no difference to how a bar sounds" (seed: u16) {
  groove = random_groove(seed)
  expect sound_alike(groove.with_all_pins(true).moments, groove.with_all_pins(false).moments)
}
