// A grid of steps is one stop for Tab, and the arrows move within it.
import widgets/list_keys
import ../rules/groove { Voice }

// Gives the lane and the step that this key goes to, if it's one that moves the focus.
pub fn follow(event: KeyEvent, voice: Voice, step: Size, steps: Size) -> (Size, Size)? {
  if event.alt or event.ctrl or event.meta { return none }
  if list_keys.move_for(event.key, :row) is some(move) {
    return (Int(voice), moved(move, step, steps))
  }

  (moved(try list_keys.move_for(event.key, :column), Int(voice), Voice.all.size), step)
}

fn moved(move: list_keys.Move, from: Size, count: Size) -> Size {
  list_keys.item_after(move, from, count, :stop, _ => true) else from
}
