// The order that's on the counter, and what's served for it. Only this file can change the order,
// so each function here claims just what it does, and app.stet says who may call the two that
// change the groove.
import ../rules/journey
import ../rules/meter { Signature }
import ../rules/order { Choice, Order }
import ../rules/platter { Platter, Way }
import ../rules/seasoning { Act }
import ../rules/specials { Special }

const usual_way = Way { meter: Signature.five_four.usual_meter(), recipe: :sunny }
const the_usual = Order(Platter(Special.rock.groove()), usual_way)

pub var order = the_usual

pub live outcome = @order.outcome()
pub live journeys = journey.trace_all(@order.groove(), @order.way.meter, @outcome.dish())

pub fn choose(choice: Choice) {
  claim @order == (old @order).after(choice)
  claim @order.platter == old @order.platter
  claim if choice is :signature(:four_four) and @order.outcome() returns cooked {
    cooked is :served(dish) and dish.bar == old @order.groove().moments
  }

  @order = @order.after(choice)
}

pub fn season(act: Act) {
  claim if fails { @order == old @order } else { @order == (old @order).with_act(act) }
  claim @order.groove() == old @order.groove()

  @order = @order.with_act(act)
}

pub fn unseason() {
  claim @order == (old @order).as_the_cook_made()
  claim @order.groove() == old @order.groove()

  @order = @order.as_the_cook_made()
}

pub fn swap_groove(take edited: Platter) -> ignorable Platter {
  claim @order.platter == edited and result == old @order.platter
  claim @order.way == old @order.way

  @order.swap_groove(edited)
}

pub fn start_from(linked: Order) {
  claim @order == linked

  @order = linked
}

// Names a step of the new bar, as in "4&".
pub fn place_name(step: Int) -> Text {
  journey.count_name(step, @order.way.meter.signature.steps_per_count)
}
