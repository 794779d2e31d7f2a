// Recent as this tab shows it. It may have grooves that couldn't be stored, so it's a list of its
// own, into which the stored one is merged.
import ../rules/platter { Platter }
import ../rules/recent { Replacement }
import ./shelf

// This tab's own list, and the stored one as it was when this tab last looked.
var own = shelf.load()
var seen = copy @own

pub live entries = @own.entries

pub fn note_replacement(change: Replacement) {
  // This tab may not have heard of another's latest addition.
  catch_up(picked: change.picked())
  @own.note_replacement(change)
  if @own == @seen { return }
  shelf.save(@own)
  @seen = shelf.load()
}

pub fn catch_up(picked: read Platter? = none) {
  stored = shelf.load()
  @own.catch_up(@seen, stored, picked)
  @seen = stored
}
