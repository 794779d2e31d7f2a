// What the cook has made of the order, and the ways to edit its groove and season its bars.
import extra/undo
import widgets/toasts
import ../rules/groove { Accent, Groove, Step, Voice }
import ../rules/journey
import ../rules/platter { Platter, Way }
import ../rules/recent { Replacement }
import ../rules/seasoning { Act }
import ./counter
import ./recents

// What a tap on the old bar does.
pub type Tool = strike(Accent) | pin

// If an act of seasoning led to a version, it has the bar that the act changed.
data Version { platter: Platter, seasoned_bar: Way? }

pub var tool = Tool.strike(:medium)
var history = undo.History<Version>.new()
var seasoned_bar: Way? = none

pub live can_undo = @history.can_undo()
pub live can_redo = @history.can_redo()
pub live outcome = counter.order.outcome()

pub live journeys = journey.trace_all(counter.order.groove(), counter.order.meter, @outcome.dish())

pub fn choose_tool(chosen: Tool) { @tool = chosen }

pub fn use_tool(voice: Voice, step: Step) {
  var edited = copy counter.order.platter.groove
  match @tool {
    :strike(accent) => edited.toggle_hit(voice, step, accent)
    :pin => edited.set_pin(voice, step, edited.hit(voice, step)?.is_pinned == false)
  }

  edit_groove(edited)
}

pub fn set_all_pins(is_pinned: Bool) {
  edit_groove(counter.order.groove().with_all_pins(is_pinned))
}

fn edit_groove(edited: Groove) {
  // No bar's seasoning goes unless the groove that had it has been reported to Recent.
  claim before set_groove(after) {
    (every way, bar in old counter.order.platter.seasoned { after.seasoned.get(way) == bar })
      or recents.note_replacement(Replacement {
        outgoing: old counter.order.platter,
        incoming: after,
      }) called
  }

  next = counter.order.platter.with_groove(edited)
  lost = counter.order.platter.seasoned.count((way, _) => not next.seasoned.has(way))
  if lost > 0 {
    recents.note_replacement(Replacement { outgoing: counter.order.platter, incoming: next })
  }

  set_groove(next)
  if lost > 0 {
    toasts.show(
      "Seasoning was lost from {lost.with_noun("bar", "bars")}. "
        + "Your seasoned groove went to Recent. Undo brings it back.",
      kind: :warning,
      duration: 8s,
    )
  }
}

pub fn clear() { replace_groove(Platter(Groove {}), is_pick: false) }

pub fn pick(chosen: Platter) { replace_groove(chosen, is_pick: true) }

fn replace_groove(chosen: Platter, is_pick: Bool) {
  claim before set_groove(next) {
    recents.note_replacement(Replacement {
      outgoing: old counter.order.platter,
      incoming: next,
      is_pick,
    }) called
  }

  loses_seasoning = counter.order.platter.is_seasoned() and chosen != counter.order.platter
  recents.note_replacement(Replacement {
    outgoing: counter.order.platter,
    incoming: chosen,
    is_pick,
  })

  set_groove(chosen)
  if loses_seasoning {
    toasts.show("Your seasoning went to Recent with its groove. Undo brings it back.")
  }
}

fn set_groove(take next: Platter) {
  if next != counter.order.platter { record(counter.swap_groove(next), none) }
}

pub fn season(act: Act) {
  before = counter.order.platter
  counter.season(act)
  record_seasoning(before)
}

pub fn unseason() {
  before = counter.order.platter
  counter.unseason()
  record_seasoning(before)
}

fn record_seasoning(take before: Platter) {
  if before != counter.order.platter { record(before, counter.order.way()) }
}

fn record(take before: Platter, take bar: Way?) {
  @history.record(Version { platter: before, seasoned_bar: @seasoned_bar })
  @seasoned_bar = bar
}

pub fn undo_edit() {
  var version = current_version()
  if not @history.undo(edit version) { return }
  switch_to(@seasoned_bar)
  restore(version)
}

pub fn redo_edit() {
  var version = current_version()
  if not @history.redo(edit version) { return }
  switch_to(version.seasoned_bar)
  restore(version)
}

fn current_version() -> Version {
  Version { platter: counter.order.platter, seasoned_bar: @seasoned_bar }
}

fn restore(version: Version) {
  counter.swap_groove(version.platter)
  @seasoned_bar = version.seasoned_bar
}

fn switch_to(bar: Way?) {
  way = bar else return
  counter.choose(:grouping(way.meter))
  counter.choose(:recipe(way.recipe))
}
