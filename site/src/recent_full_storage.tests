// Two tabs add to Recent and pick from it, while the browser's storage fills up and empties.
import json
import random
import test_tabs { BrowserTab, open_tab }
import ./driving { cell, menu }
import ./reading { parse_label, recent_labels }
import ./rules/groove { Voice }
import ./rules/recent { Recent }
import ./sound/fake_speaker { FakeSpeaker }
import ./sound/speaker { Speaker }

with test_tabs, Speaker = FakeSpeaker {}

// Each groove's letter by the rest of its label, with the newest first.
type Listing = Map<Text, Text>

fn listing(labels: [Text]) -> Listing {
  grooves = Map.of(labels.map(parse_label), label => (label.contents, label.letter))
  expect grooves.size == labels.size and Set.of(grooves.values()).size == labels.size
  expect labels.size <= 5
  grooves
}

fn listed(tab: BrowserTab) -> Listing { listing(recent_labels(tab)) }

fn stored(tab: BrowserTab) -> Listing {
  kept = json.try_decode<Recent>(tab.stored(:local, "recent") else "") else Recent()
  listing(kept.entries.map(entry => entry.label()))
}

fn loses_only_for_room(before: Listing, after: Listing) -> Bool {
  after.size == 5 or before.all((groove, _) => after.has(groove))
}

test "whatever can be stored, a groove keeps its letter, and leaves a tab only to make room" {
  set_time_limit(5m)
  var rng = random.new(each(1, 2, 3))
  tabs = [open_tab("/"), open_tab("/")]
  for tab in tabs { tab.click("Clear") }

  // Each tab's groove grows by a hit at a time, in its own voice, so no two have the same label.
  var hits = [0, 0]
  for _ in 0..14 {
    (at, is_full) = (rng.below(2), rng.below(2) == 0)
    for tab in tabs { tab.set_storage_full(is_full) }
    (before, was_stored) = (tabs.map(listed), stored(tabs[at]))
    tabs[at].click(cell(Voice.all[at], hits[at]))
    hits[at] += 1
    added = hits[at].with_noun(["bell", "spatula"][at], ["bells", "spatulas"][at])
    if before[at].entry_list().get(before[at].size - 1 - rng.below(8))
        is some(MapEntry { key: picked, value: letter }) {
      tabs[at].type(menu, "Groove {letter}: {picked}")
      expect listed(tabs[at]).has(picked)
    } else {
      tabs[at].click("Clear")
    }

    tabs[at].click("Undo")
    for index, tab in tabs {
      after = listed(tab)
      if is_full and index != at {
        expect after.entry_list() == before[index].entry_list()
        continue
      }

      expect after.keys().first() == added and loses_only_for_room(before[index], after)
      expect before[index].all((groove, letter) => (after.get(groove) else letter) == letter)

      // A tab's own addition pushes out just one, and never one of the three newest.
      if index == at {
        expect after.keys()[1..].first_items(3) == before[at].keys().first_items(3)
      }
    }

    expect loses_only_for_room(was_stored, stored(tabs[at]))
    if not is_full { expect stored(tabs[at]).keys() == listed(tabs[at]).keys() }
  }
}
