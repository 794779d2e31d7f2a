// What the customer has asked for: a groove with its seasoning, and the way to cook it. The groove
// is only ever kept in 4/4, and each bar is cooked afresh from it or served as it was seasoned, so
// no trip through other meters can wear it down.
import ./groove { Groove }
import ./meter { Meter, Signature }
import ./platter { Outcome, Platter, Way }
import ./recipe { Recipe }
import ./seasoning { Act }

// Other files can change the groove only by `swap_groove`, and app.stet says which of them may.
pub type Order { pub readonly platter: Platter, pub readonly way: Way }

pub fn Order.new(take platter: Platter, take way: Way) -> Order { Order { platter, way } }

pub fn Order.groove(self) -> read Groove { @platter.groove }

pub fn Order.is_seasoned(self) -> Bool { @platter.seasoned.has(@way) }

// A groove comes and goes with its seasoning. Returns the one that was there before.
pub fn Order.swap_groove(edit self, take platter: Platter) -> ignorable Platter {
  replace(edit @platter, platter)
}

pub fn Order.outcome(self) -> Outcome {
  claim result == @platter.outcome(@way)

  @platter.outcome(@way)
}

pub fn Order.with_act(self, act: Act) -> Order {
  claim if succeeds { result.way == @way }
  claim if succeeds { result.platter == @platter.with_act(@way, act) }

  Order { ..self, platter: @platter.with_act(@way, act) }
}

pub fn Order.as_the_cook_made(self) -> Order {
  claim result.way == @way
  claim result.platter == @platter.as_the_cook_made(@way)

  Order { ..self, platter: @platter.as_the_cook_made(@way) }
}

// All that can be asked for about how the groove is cooked.
pub type Choice = signature(Signature) | grouping(Meter) | recipe(Recipe)

pub fn Order.after(self, choice: Choice) -> Order {
  claim result.platter == @platter
  claim match choice {
    :signature(signature) =>
      result.way.meter.signature == signature and result.way.recipe == @way.recipe
    :grouping(meter) => result.way.meter == meter and result.way.recipe == @way.recipe
    :recipe(recipe) => result.way.meter == @way.meter and result.way.recipe == recipe
  }

  way = match choice {
    :signature(signature) => Way { ..@way, meter: meter_in(signature, @way.meter) }
    :grouping(meter) => Way { ..@way, meter }
    :recipe(recipe) => Way { ..@way, recipe }
  }

  Order { ..self, way }
}

// The grouping stays if it still adds up, as it does from 7/4 to 7/8.
fn meter_in(signature: Signature, last: Meter) -> Meter {
  if signature.counts != last.signature.counts { return signature.usual_meter() }

  // allow(slow-guard): a grouping has at most four numbers to add up.
  Meter { signature, grouping: last.grouping }
}

// Each of the page's choices is one call of `after`, as `counter.choose` claims.
pub proof fn coming_home_restores_the_bar(start: Order, trip: [Choice]) {
  claim after_all(start, trip).after(:signature(:four_four)).outcome() is :served(dish)
    and dish.bar == start.groove().moments
}

spec fn after_all(start: Order, trip: [Choice]) -> Order {
  claim result.platter == start.platter

  first = trip.first() else return start
  after_all(start.after(first), trip[1..])
}
