// What this browser keeps from one visit to the next. The page works without any of it, so nobody
// is told if it can't be stored or read.
import format { Flat }
import json { Json }
import storage
import ../rules/meter { Meter }
import ../rules/platter { Platter }
import ../rules/recent { Recent, Replacement }
import ../rules/recipe { Recipe }
import ./player { Tempo }

// An order and its tempo, as they're stored.
pub data Slip { platter: Flat<Platter>, meter: Meter, recipe: Recipe, tempo: Tempo }

Slip is Json

live in_browser = storage.slot<Slip?>("last-order", none, shows_notice: false)

// What this tab was showing, by which a reload is told from a link.
live in_tab = storage.slot<Slip?>("tab-order", none, area: :session, shows_notice: false)

const recent_key = "recent"

// Recent is only saved through this, since a slot stops hearing other tabs once a save has failed.
live shelf = storage.slot(recent_key, Recent(), shows_notice: false)
live other_tabs = storage.watch(recent_key, on.outside_change: catch_up())

// Recent as this tab shows it, and as it was in storage when this tab last looked.
var recent = stored_recent()
var seen = copy @recent

// The latest change that was made in any tab.
pub live last = @in_browser.value
pub live recents = @recent.entries

pub fn note_change(shown: Slip) {
  @in_browser.set(copy shown)
  @in_tab.set(copy shown)
}

// Following a link is a change. A reload isn't, so it leaves another tab's later change remembered.
pub fn note_opening(shown: Slip, is_from_address: Bool) {
  before = @in_tab.value
  if is_from_address and before != shown {
    if @last is some(remembered) {
      note_replacement(Replacement {
        outgoing: remembered.platter.value,
        incoming: shown.platter.value,
      })
    }

    @in_browser.set(copy shown)
  }

  // The groove that this tab had is the one that was seen to go, so it ends up first.
  if before is some(slip) {
    note_replacement(Replacement { outgoing: slip.platter.value, incoming: shown.platter.value })
  }

  @in_tab.set(copy shown)
}

// A page that has been asleep has missed what was stored meanwhile.
pub fn note_return(shown: Slip) {
  @in_browser.read_again()
  @in_tab.read_again()
  catch_up()
  note_opening(shown, is_from_address: true)
}

pub fn note_replacement(change: Replacement) {
  // This tab may not have heard of another's latest addition.
  catch_up(picked: change.picked())
  @recent.note_replacement(change)
  if @recent == @seen { return }
  @shelf.set(copy @recent)
  @seen = stored_recent()
}

fn catch_up(picked: read Platter? = none) {
  stored = stored_recent()
  @recent.catch_up(@seen, stored, picked)
  @seen = stored
}

fn stored_recent() -> Recent {
  json.try_decode<Recent>(Storage.get(:local, recent_key) else "") else Recent()
}
