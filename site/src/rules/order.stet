// What the customer has asked for. The groove is only ever kept in its own meter, and each refit is
// cooked afresh from it, so no trip through other meters can wear it down.
import ./groove { Groove }
import ./meter { Meter, Signature }
import ./plating { Dish }
import ./recipe { Recipe }
import ./refit { TooManyPins }

// Other files can change the groove only by `swap_groove`, and app.stet says which of them may.
pub type Order {
  pub readonly groove: Groove,
  pub readonly meter: Meter,
  pub readonly recipe: Recipe,
}

pub fn Order.new(take groove: Groove, take meter: Meter, recipe: Recipe) -> Order {
  Order { groove, meter, recipe }
}

// Returns the groove that was there before.
pub fn Order.swap_groove(edit self, take groove: Groove) -> ignorable Groove {
  replace(edit @groove, groove)
}

pub type Outcome = served(Dish) | refused(TooManyPins)

pub fn Order.outcome(self) -> Outcome {
  // It's this very order that's cooked, so all that `cook` promises is true of what's served.
  claim match result {
    :served(dish) => refit.cook(@groove, @meter, @recipe) returns cooked
      and dish == plating.as_cooked(@groove, cooked)
    :refused(why) => refit.cook(@groove, @meter, @recipe) fails refusal and why == refusal
  }

  fresh = refit.cook(@groove, @meter, @recipe) catch reason { return :refused(reason) }
  :served(plating.as_cooked(@groove, fresh))
}

pub fn Outcome.dish(self) -> Dish? {
  if self is :served(dish) { dish } else { none }
}

// All that can be asked for about how the groove is cooked.
pub type Choice = signature(Signature) | grouping(Meter) | recipe(Recipe)

pub fn Order.after(self, choice: Choice) -> Order {
  claim result.groove == @groove
  claim match choice {
    :signature(signature) => result.meter.signature == signature and result.recipe == @recipe
    :grouping(meter) => result.meter == meter and result.recipe == @recipe
    :recipe(recipe) => result.meter == @meter and result.recipe == recipe
  }

  match choice {
    :signature(signature) => Order { ..self, meter: @meter_in(signature) }
    :grouping(meter) => Order { ..self, meter }
    :recipe(recipe) => Order { ..self, recipe }
  }
}

// The grouping stays if it still adds up, as it does from 7/4 to 7/8.
fn Order.meter_in(self, signature: Signature) -> Meter {
  if signature.counts != @meter.signature.counts { return signature.usual_meter() }

  // allow(slow-guard): a grouping has at most four numbers to add up.
  Meter { signature, grouping: @meter.grouping }
}

// Each of the page's choices is one call of `after`, as `counter.choose` claims.
pub proof fn coming_home_restores_the_bar(start: Order, trip: [Choice]) {
  claim after_all(start, trip).after(:signature(:four_four)).outcome() is :served(dish)
    and dish.bar == start.groove.moments
}

spec fn after_all(start: Order, trip: [Choice]) -> Order {
  claim result.groove == start.groove

  first = trip.first() else return start
  after_all(start.after(first), trip[1..])
}
