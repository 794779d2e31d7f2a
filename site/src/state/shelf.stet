// The stored Recent, which all tabs share. Only this file reaches it. The page works without it, so
// nobody is told if it can't be stored or read.
import json
import storage
import ../rules/recent { Recent }
import ./recents

const key = "recent"

// A slot stops hearing other tabs once a save has failed. So it only saves, and the list is read
// and watched without it.
live slot = storage.slot(key, Recent(), shows_notice: false)
live other_tabs = storage.watch(key, on.outside_change: recents.catch_up())

pub fn load() -> Recent {
  json.try_decode<Recent>(Storage.get(:local, key) else "") else Recent()
}

pub fn save(take list: Recent) { @slot.set(list) }
