// What the cook has made of the order, and the ways to edit its groove.
import extra/undo
import ../rules/groove { Accent, Groove, Step, Voice }
import ../rules/journey
import ../rules/platter { Platter }
import ./counter
import ./memory

// What a tap on the old bar does.
pub type Tool = strike(Accent) | pin

pub var tool = Tool.strike(:medium)
var history = undo.History<Platter>.new()

pub live can_undo = @history.can_undo()
pub live can_redo = @history.can_redo()
pub live outcome = counter.order.outcome()

pub live journeys = journey.trace_all(counter.order.groove(), counter.order.meter, @outcome.dish())

pub fn choose_tool(chosen: Tool) { @tool = chosen }

pub fn use_tool(voice: Voice, step: Step) {
  var edited = copy counter.order.platter.groove
  match @tool {
    :strike(accent) => edited.toggle_hit(voice, step, accent)
    :pin => edited.set_pin(voice, step, edited.hit(voice, step)?.is_pinned == false)
  }

  edit_groove(edited)
}

pub fn set_all_pins(is_pinned: Bool) {
  edit_groove(counter.order.groove().with_all_pins(is_pinned))
}

fn edit_groove(edited: Groove) { set_groove(counter.order.platter.with_groove(edited)) }

pub fn clear() { replace_groove(Platter(Groove {})) }

pub fn replace_groove(chosen: Platter) {
  claim before set_groove(next) {
    memory.note_replacement(old counter.order.platter, next) called
  }

  memory.note_replacement(counter.order.platter, chosen)
  set_groove(chosen)
}

fn set_groove(take next: Platter) {
  if next != counter.order.platter { @history.record(counter.swap_groove(next)) }
}

pub fn undo_edit() {
  var restored = counter.order.platter
  if @history.undo(edit restored) { counter.swap_groove(restored) }
}

pub fn redo_edit() {
  var restored = counter.order.platter
  if @history.redo(edit restored) { counter.swap_groove(restored) }
}
