// The order that's on the counter, and what the cook has made of it.
import ../rules/journey
import ../rules/meter { Meter, Signature }
import ../rules/order { Order }
import ../rules/recipe { Recipe }
import ../rules/specials { Special }

pub var order = Order {
  groove: Special.rock.groove(),
  meter: Signature.five_four.usual_meter(),
  recipe: :sunny,
}

pub live outcome = @order.outcome()

pub live journeys: List<journey.Journey> = match @outcome {
  :served(refit) => journey.trace_all(@order.groove, @order.meter, refit)
  :refused(_) => []
}

pub fn choose_signature(signature: Signature) { @order.choose_signature(signature) }

pub fn choose_meter(meter: Meter) { @order.meter = meter }

pub fn choose_recipe(recipe: Recipe) { @order.recipe = recipe }
