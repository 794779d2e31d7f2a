// What the customer has asked for. The groove is only ever kept in its own meter, and each refit is
// cooked afresh from it, so no trip through other meters can wear it down.
import ./groove { Groove }
import ./meter { Meter, Signature }
import ./platter { Outcome, Platter, Way }
import ./recipe { Recipe }
import ./seasoning { Act }

// Other files can change the groove only by `swap_groove`, and app.stet says which of them may.
pub type Order {
  pub readonly platter: Platter,
  pub readonly meter: Meter,
  pub readonly recipe: Recipe,
}

pub fn Order.new(take platter: Platter, take meter: Meter, recipe: Recipe) -> Order {
  Order { platter, meter, recipe }
}

pub fn Order.groove(self) -> read Groove { @platter.groove }

pub fn Order.way(self) -> Way { Way { meter: @meter, recipe: @recipe } }

pub fn Order.is_seasoned(self) -> Bool { @platter.seasoned.has(@way()) }

// A groove comes and goes with its seasoning. Returns the one that was there before.
pub fn Order.swap_groove(edit self, take platter: Platter) -> ignorable Platter {
  replace(edit @platter, platter)
}

pub fn Order.outcome(self) -> Outcome {
  claim result == @platter.outcome(Way { meter: @meter, recipe: @recipe })

  @platter.outcome(@way())
}

pub fn Order.with_act(self, act: Act) -> Order {
  claim if succeeds { result.meter == @meter and result.recipe == @recipe }
  claim if succeeds {
    result.platter == @platter.with_act(Way { meter: @meter, recipe: @recipe }, act)
  }

  Order { ..self, platter: @platter.with_act(@way(), act) }
}

pub fn Order.as_the_cook_made(self) -> Order {
  claim result.meter == @meter and result.recipe == @recipe
  claim result.platter == @platter.as_the_cook_made(Way { meter: @meter, recipe: @recipe })

  Order { ..self, platter: @platter.as_the_cook_made(@way()) }
}

// All that can be asked for about how the groove is cooked.
pub type Choice = signature(Signature) | grouping(Meter) | recipe(Recipe)

pub fn Order.after(self, choice: Choice) -> Order {
  claim result.platter == @platter
  claim match choice {
    :signature(signature) => result.meter.signature == signature and result.recipe == @recipe
    :grouping(meter) => result.meter == meter and result.recipe == @recipe
    :recipe(recipe) => result.meter == @meter and result.recipe == recipe
  }

  match choice {
    :signature(signature) => Order { ..self, meter: @meter_in(signature) }
    :grouping(meter) => Order { ..self, meter }
    :recipe(recipe) => Order { ..self, recipe }
  }
}

// The grouping stays if it still adds up, as it does from 7/4 to 7/8.
fn Order.meter_in(self, signature: Signature) -> Meter {
  if signature.counts != @meter.signature.counts { return signature.usual_meter() }

  // allow(slow-guard): a grouping has at most four numbers to add up.
  Meter { signature, grouping: @meter.grouping }
}

// Each of the page's choices is one call of `after`, as `counter.choose` claims.
pub proof fn coming_home_restores_the_bar(start: Order, trip: [Choice]) {
  claim after_all(start, trip).after(:signature(:four_four)).outcome() is :served(dish)
    and dish.bar == start.groove().moments
}

spec fn after_all(start: Order, trip: [Choice]) -> Order {
  claim result.platter == start.platter

  first = trip.first() else return start
  after_all(start.after(first), trip[1..])
}
