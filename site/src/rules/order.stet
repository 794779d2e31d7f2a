// What the customer has asked for. The groove is only ever kept in its own meter, and each refit is
// cooked afresh from it, so no trip through other meters can wear it down.
import ./groove { Groove }
import ./meter { Meter, Signature }
import ./recipe { Recipe }
import ./refit { Refit, TooManyPins }

pub data Order { groove: Groove, meter: Meter, recipe: Recipe }

pub type Outcome = served(Refit) | refused(TooManyPins)

pub fn Order.outcome(self) -> Outcome {
  :served(refit.cook(@groove, @meter, @recipe) catch reason { return :refused(reason) })
}

pub fn Outcome.refit(self) -> Refit? {
  if self is :served(dish) { dish } else { none }
}

// The grouping stays if it still adds up, as it does from 7/4 to 7/8.
pub fn Order.choose_signature(edit self, signature: Signature) {
  claim @meter.signature == signature and @groove == old @groove

  @meter = if signature.counts == @meter.signature.counts {
    // allow(slow-guard): a grouping has at most four numbers to add up.
    Meter { signature, grouping: @meter.grouping }
  } else {
    signature.usual_meter()
  }
}

pub proof fn coming_home_restores_the_bar(start: Order, trip: [(Signature, Recipe)]) {
  claim after_round_trip(start, trip).outcome() is :served(dish)
    and dish.bar == start.groove.moments
}

fn after_round_trip(take order: Order, trip: [(Signature, Recipe)]) -> Order {
  claim result.groove == old order.groove and result.meter.signature == :four_four

  for (signature, recipe) in trip {
    order.choose_signature(signature)
    order.recipe = recipe
  }

  order.choose_signature(:four_four)
  order
}
