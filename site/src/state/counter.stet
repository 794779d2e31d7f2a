// The order that's on the counter. Only this file can change it, so each function here claims just
// what it does, and app.stet says who may call the two that change the groove.
import ../rules/groove { Groove }
import ../rules/meter { Signature }
import ../rules/order { Choice, Order }
import ../rules/specials { Special }

const the_usual = Order(Special.rock.groove(), Signature.five_four.usual_meter(), :sunny)

pub var order = the_usual

pub fn choose(choice: Choice) {
  claim @order == (old @order).after(choice)
  claim @order.groove == old @order.groove
  claim if choice is :signature(:four_four) and @order.outcome() returns cooked {
    cooked is :served(dish) and dish.bar == old @order.groove.moments
  }

  @order = @order.after(choice)
}

pub fn swap_groove(take edited: Groove) -> ignorable Groove {
  claim @order.groove == edited and result == old @order.groove
  claim @order.meter == old @order.meter and @order.recipe == old @order.recipe

  @order.swap_groove(edited)
}

pub fn start_from(linked: Order) {
  claim @order == linked

  @order = linked
}
