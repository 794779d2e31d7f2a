// The order that's on the counter, and what the cook has made of it.
import extra/undo
import ../rules/groove { Accent, Groove, Step, Voice }
import ../rules/journey
import ../rules/meter { Meter, Signature }
import ../rules/order { Choice, Order }
import ../rules/specials { Special }

// What a tap on the old bar does.
pub type Tool = strike(Accent) | pin

const the_usual = Order(Special.rock.groove(), Signature.five_four.usual_meter(), :sunny)

pub var order = the_usual
pub var tool = Tool.strike(:medium)
var history = undo.History<Groove>.new()

pub live can_undo = @history.can_undo()
pub live can_redo = @history.can_redo()
pub live outcome = @order.outcome()

pub live journeys: List<journey.Journey> = match @outcome {
  :served(refit) => journey.trace_all(@order.groove, @order.meter, refit)
  :refused(_) => []
}

pub fn start_from(linked: Order) { @order = linked }

pub fn choose(choice: Choice) {
  claim @order == (old @order).after(choice)
  claim @order.groove == old @order.groove
  claim if choice is :signature(:four_four) and @order.outcome() returns cooked {
    cooked is :served(dish) and dish.bar == old @order.groove.moments
  }

  @order = @order.after(choice)
}

pub fn choose_tool(chosen: Tool) { @tool = chosen }

pub fn use_tool(voice: Voice, step: Step) {
  var edited = @order.groove
  match @tool {
    :strike(accent) => edited.toggle_hit(voice, step, accent)
    :pin => edited.set_pin(voice, step, edited.hit(voice, step)?.is_pinned == false)
  }

  set_groove(edited)
}

pub fn set_all_pins(is_pinned: Bool) { set_groove(@order.groove.with_all_pins(is_pinned)) }

pub fn clear() { set_groove(Groove {}) }

pub fn set_groove(take edited: Groove) {
  if edited != @order.groove { @history.record(@order.swap_groove(edited)) }
}

pub fn undo_edit() {
  var restored = @order.groove
  if @history.undo(edit restored) { @order.swap_groove(restored) }
}

pub fn redo_edit() {
  var restored = @order.groove
  if @history.redo(edit restored) { @order.swap_groove(restored) }
}
