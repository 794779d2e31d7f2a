// The ways to change the groove: its tools, the pin buttons, Clear and the groove list.
import ../rules/groove { Accent, Groove, Step, Voice }
import ../rules/platter { Platter }
import ../rules/recent { Replacement }
import ./counter
import ./history
import ./notices
import ./recents

// What a tap on the old bar does.
pub type Tool = strike(Accent) | pin

// Why a groove is being replaced. An edit counts only if some bars lose their seasoning by it.
type Cause = clear | pick | lost_seasoning(bars: Int)

pub var tool = Tool.strike(:medium)

pub fn choose_tool(chosen: Tool) { @tool = chosen }

pub fn use_tool(voice: Voice, step: Step) {
  var edited = copy counter.order.platter.groove
  match @tool {
    :strike(accent) => edited.toggle_hit(voice, step, accent)
    :pin => edited.set_pin(voice, step, edited.hit(voice, step)?.is_pinned == false)
  }

  edit_groove(edited)
}

pub fn set_all_pins(is_pinned: Bool) {
  edit_groove(counter.order.groove().with_all_pins(is_pinned))
}

pub fn clear() { replace_groove(Platter(Groove {}), :clear) }

pub fn pick(chosen: Platter) { replace_groove(chosen, :pick) }

fn edit_groove(edited: Groove) {
  // No bar's seasoning goes unless the groove that had it has been reported to Recent.
  claim before history.set_groove(after) {
    (every way, bar in old counter.order.platter.seasoned { after.seasoned.get(way) == bar })
      or recents.note_replacement(Replacement {
        outgoing: old counter.order.platter,
        incoming: after,
      }) called
  }

  next = counter.order.platter.with_groove(edited)
  lost = counter.order.platter.seasoned.count((way, _) => not next.seasoned.has(way))
  if lost == 0 { history.set_groove(next) } else { replace_groove(next, :lost_seasoning(lost)) }
}

fn replace_groove(next: Platter, cause: Cause) {
  claim before history.set_groove(after) {
    recents.note_replacement(Replacement {
      outgoing: old counter.order.platter,
      incoming: after,
      is_pick: cause is :pick,
    }) called
  }

  seasoning_goes = counter.order.platter.is_seasoned() and next != counter.order.platter
  recents.note_replacement(Replacement {
    outgoing: counter.order.platter,
    incoming: next,
    is_pick: cause is :pick,
  })

  history.set_groove(next)
  match cause {
    :lost_seasoning(bars) => notices.seasoning_was_lost(bars)
    :clear | :pick => if seasoning_goes { notices.seasoning_went_to_recent() }
  }
}
