// The last order and tempo, which this browser keeps from one visit to the next. The page works
// without them, so nobody is told if they can't be stored or read.
import format { Flat }
import json { Json }
import storage
import ../rules/meter { Meter }
import ../rules/platter { Platter }
import ../rules/recent { Replacement }
import ../rules/recipe { Recipe }
import ./player { Tempo }
import ./recents

// An order and its tempo, as they're stored.
pub data Slip { platter: Flat<Platter>, meter: Meter, recipe: Recipe, tempo: Tempo }

Slip is Json

live in_browser = storage.slot<Slip?>("last-order", none, shows_notice: false)

// What this tab was showing, by which a reload is told from a link.
live in_tab = storage.slot<Slip?>("tab-order", none, area: :session, shows_notice: false)

// The latest change that was made in any tab.
pub live last = @in_browser.value

pub fn note_change(shown: Slip) {
  @in_browser.set(copy shown)
  @in_tab.set(copy shown)
}

// Following a link is a change. A reload isn't, so it leaves another tab's later change remembered.
pub fn note_opening(shown: Slip, is_from_address: Bool) {
  before = @in_tab.value
  if is_from_address and before != shown {
    report_to_recent(@last, shown)
    @in_browser.set(copy shown)
  }

  // The groove that this tab had is the one that was seen to go, so it ends up first.
  report_to_recent(before, shown)
  @in_tab.set(copy shown)
}

// A page that has been asleep has missed what was stored meanwhile.
pub fn note_return(shown: Slip) {
  @in_browser.read_again()
  @in_tab.read_again()
  recents.catch_up()
  note_opening(shown, is_from_address: true)
}

fn report_to_recent(replaced: read Slip?, shown: Slip) {
  slip = replaced else return
  recents.note_replacement(Replacement {
    outgoing: slip.platter.value,
    incoming: shown.platter.value,
  })
}
