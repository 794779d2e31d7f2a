// What this browser keeps from one visit to the next. The page works without any of it, so nobody
// is told if it can't be stored or read.
import json { Json }
import storage
import ../rules/groove { Groove }
import ../rules/meter { Meter }
import ../rules/recipe { Recipe }
import ./player { Tempo }

// An order and its tempo, as they're stored.
pub data Slip { groove: Groove, meter: Meter, recipe: Recipe, tempo: Tempo }

Slip is Json

live in_browser = storage.slot<Slip?>("last-order", none, shows_notice: false)

// What this tab was showing, by which a reload is told from a link.
live in_tab = storage.slot<Slip?>("tab-order", none, area: :session, shows_notice: false)

// The latest change that was made in any tab.
pub live last = @in_browser.value

pub fn note_change(shown: Slip) {
  @in_browser.set(shown)
  @in_tab.set(shown)
}

// Following a link is a change. A reload isn't, so it leaves another tab's later change remembered.
pub fn note_opening(shown: Slip, is_from_address: Bool) {
  if is_from_address and @in_tab.value != shown { @in_browser.set(shown) }
  @in_tab.set(shown)
}
