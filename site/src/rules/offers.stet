// The three ways in which an order could be cooked, and which of them come out the same.
import ./groove { Voice, sound_alike }
import ./order { Order }
import ./platter { Outcome }
import ./recipe { Recipe }

pub type Offers { pub readonly order: Order, outcomes: List<Outcome> }
  claim @outcomes.size == Recipe.all.size

pub fn Offers.new(order: Order) -> Offers {
  claim result.order == order
  claim every recipe: Recipe {
    result.outcome(recipe) == order.after(:recipe(recipe)).outcome()
  }

  Offers { order, outcomes: Recipe.all.map(recipe => order.after(:recipe(recipe)).outcome()) }
}

pub fn Offers.outcome(self, recipe: Recipe) -> read Outcome { @outcomes[Int(recipe)] }

// In an odd meter, gives the first earlier recipe whose new bar sounds just like this one's.
pub fn Offers.same_as(self, recipe: Recipe) -> Recipe? {
  claim if result is some(twin) { @is_earlier_twin(twin, recipe) }
  claim every other: Recipe {
    if @is_earlier_twin(other, recipe) { result is some(twin) and Int(twin) <= Int(other) }
  }

  if @order.way.meter.is_original() { return none }
  :served(dish) = @outcome(recipe) else return none
  Recipe.all[..Int(recipe)].first_where(
    earlier => @outcome(earlier) is :served(other) and sound_alike(other.bar, dish.bar)
  )
}

spec fn Offers.is_earlier_twin(self, twin: Recipe, recipe: Recipe) -> Bool {
  (:served(first), :served(second)) = (@outcome(twin), @outcome(recipe)) else return false
  Int(twin) < Int(recipe)
    and @order.way.meter.signature != :four_four
    and first.bar.size == second.bar.size
    and every step, moment in first.bar {
      every voice: Voice {
        moment.hit(voice)?.accent == second.bar[step].hit(voice)?.accent
      }
    }
}
