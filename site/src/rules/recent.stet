// The drummer's own grooves that were last replaced by Clear, a pick, a link or an edit that took
// seasoning off.
import format { Flat }
import json { Json }
import ./groove { Voice }
import ./platter { Platter }
import ./specials { Special }

part proofs/recent

const capacity = 5
const special_grooves = Special.all.map(special => special.groove())

// There's one more letter than there's room for, so a new groove never takes that of the one it
// pushes out.
pub type Letter = a | b | c | d | e | f

pub data Entry { key letter: Letter, platter: Flat<Platter> }

// The newest is first.
pub type Recent { pub readonly entries: List<Entry> }
  claim @entries.size <= 5

  // allow(slow-guard): there are five entries at most.
  claim no_two(@entries, share_a_groove) and no_two(@entries, share_a_letter)

Letter is Json
Entry is Json
pub Recent is Json

fn no_two(entries: [Entry], are_alike: fn(Entry, Entry) -> Bool) -> Bool {
  every later, entry in entries {
    every earlier in 0..later { not are_alike(entries[earlier], entry) }
  }
}

fn share_a_groove(one: Entry, other: Entry) -> Bool { one.platter.value == other.platter.value }

fn share_a_letter(one: Entry, other: Entry) -> Bool { one.letter == other.letter }

pub fn Recent.new() -> Recent { Recent { entries: [] } }

// One groove takes another's place. All that Recent asks is whether it was picked from the list.
pub data Replacement { outgoing: read Platter, incoming: read Platter, is_pick: Bool = false }

pub fn Replacement.picked(self) -> read Platter? {
  if @is_pick { @incoming } else { none }
}

pub fn Recent.note_replacement(edit self, change: Replacement) {
  spec replaced = change.outgoing
  spec is_homemade = (any moment in replaced.groove.moments { not moment.is_rest() })
    and not special_grooves.has(replaced.groove)
  spec would_be_lost = replaced != change.incoming and (is_homemade or replaced.seasoned.size > 0)
  spec is_there = any entry in old @entries { entry.platter.value == replaced }
  spec goes_first = would_be_lost and not (change.is_pick and is_there)
  claim if goes_first {
    @entries.first()?.platter.value == replaced
  } else {
    identical(self, old self)
  }

  // The others keep their order and their letters, and if there's no room, the oldest that isn't
  // being picked goes.
  spec others = (old @entries).filter(entry => entry.platter.value != replaced)
  spec is_oldest_picked = change.is_pick and others.get(4)?.platter.value == change.incoming
  claim if goes_first {
    @entries[1..]
      == if is_oldest_picked { others[..3] + others[4..] } else { others[..min(others.size, 4)] }
  }

  claim every entry in old @entries {
    if goes_first and entry.platter.value == replaced { @entries.first() == entry }
  }

  // Whatever the order, a groove stays, with its letter, unless a sixth needs its room. One that's
  // being picked stays even then.
  claim every entry in old @entries {
    @entries.has(entry)
      or ((old @entries).size == 5
        and others.size == 5
        and not (change.is_pick and entry.platter.value == change.incoming))
  }

  // No pick shuffles the list under someone who is going through it.
  claim if change.is_pick { keep_their_order(old @entries, @entries) }

  proof has_once(@entries, change.outgoing)
  proof has_once(@entries, change.incoming)

  groove = change.outgoing
  picked = change.picked()
  if groove == change.incoming or not is_own(groove) { return }
  if picked is not none and holds(@entries, groove) { return }
  letter = letter_of(@entries, groove) else free_letter(none, it => uses(@entries, it))
  @entries.retain(entry => entry.platter.value != groove)
  if @entries.size == capacity {
    _ = @entries.remove(next_to_leave(@entries, picked, _ => false))
  }

  proof a_new_groove_can_go_first(@entries, groove, letter)
  @entries.insert(0, Entry { letter, platter: Flat(groove) })
  proof if change.is_pick { a_newcomer_shuffles_nothing(old @entries, @entries) }
}

fn is_own(platter: Platter) -> Bool {
  platter.is_seasoned() or not (platter.groove.is_empty() or special_grooves.has(platter.groove))
}

// This alone decides who leaves a full list. It's the oldest unwanted groove, or else the oldest of
// all, but never the one that's being picked.
fn next_to_leave(
  entries: [Entry],
  picked: read Platter?,
  is_unwanted: fn(Platter) -> Bool,
) -> Size {
  proved require no_two(entries, share_a_groove)
  claim result < entries.size and entries[result].platter.value != picked
  claim if every entry in entries { not is_unwanted(entry.platter.value) } {
    result == entries.size - (if entries[entries.size - 1].platter.value == picked { 2 } else { 1 })
  }

  proof the_two_oldest_differ(entries, picked)
  oldest(entries, it => it != picked and is_unwanted(it))
    else oldest(entries, it => it != picked)
    else panic("only one groove is being picked")
}

fn oldest(entries: [Entry], may_leave: fn(Platter) -> Bool) -> Size? {
  claim if result is some(at) { at < entries.size and may_leave(entries[at].platter.value) }
  claim every at in 0..entries.size {
    if may_leave(entries[at].platter.value) { result is some(found) and at <= found }
  }

  entries.find_last_where(entry => may_leave(entry.platter.value))
}

// Takes in what other tabs have added to the stored Recent since it was `seen`. This one may have
// grooves that couldn't be stored, so it isn't simply replaced.
pub fn Recent.catch_up(edit self, seen: Recent, stored: Recent, picked: read Platter?) {
  // A groove stays, with its letter, unless there's no room. One that's being picked stays even
  // then.
  claim every entry in old @entries {
    @entries.has(entry) or (@entries.size == 5 and entry.platter.value != picked)
  }

  // Nor is another tab's addition left out while there's room, so storing this doesn't erase it.
  claim every entry in stored.entries {
    holds(seen.entries, entry.platter.value)
      or holds(@entries, entry.platter.value)
      or @entries.size == 5
  }

  var entries = @topped_by(stored.added_since(seen))

  // What another tab has pushed out goes first, since that tab may have spared the oldest.
  unstored = @added_since(seen)
  trim(edit entries, picked, it => not holds(stored.entries, it) and not holds(unstored, it))
  self = @lettered(entries)
}

// Grooves are added at the top, so these are all that's above the part that has kept its order.
fn Recent.added_since(self, earlier: Recent) -> [Entry] {
  claim no_two(result, share_a_groove)
  claim every entry in @entries {
    holds(earlier.entries, entry.platter.value) or result.has(entry)
  }

  var count = @entries.size
  for entry in reverse earlier.entries {
    invariant every below in @entries[count..] { holds(earlier.entries, below.platter.value) }

    if count > 0 and share_a_groove(@entries[count - 1], entry) { count -= 1 }
  }

  @entries[..count]
}

// Lists the newcomers, and then the other grooves that are here. Two may share a letter.
fn Recent.topped_by(self, newcomers: [Entry]) -> List<Entry> {
  proved require no_two(newcomers, share_a_groove)
  claim no_two(result, share_a_groove)
  claim every entry in newcomers { result.has(entry) }
  claim every entry in @entries { holds(result, entry.platter.value) }

  newcomers + @entries.filter(entry => not holds(newcomers, entry.platter.value))
}

fn trim(edit entries: List<Entry>, picked: read Platter?, is_unwanted: fn(Platter) -> Bool) {
  proved require no_two(entries, share_a_groove)
  claim entries.size <= 5 and no_two(entries, share_a_groove)
  claim loses_only_for_room(old entries, entries, picked)

  while entries.size > capacity {
    invariant no_two(entries, share_a_groove) and loses_only_for_room(old entries, entries, picked)

    leaving = next_to_leave(entries, picked, is_unwanted)
    proof no_copy_is_picked(entries[leaving].platter.value, picked)
    _ = entries.remove(leaving)
  }
}

// A groove that's here keeps its letter. A newcomer has its stored one, unless that's taken.
fn Recent.lettered(self, merged: [Entry]) -> Recent {
  proved require merged.size <= capacity and no_two(merged, share_a_groove)
  claim result.entries.size == merged.size
  claim every groove: Platter { holds(result.entries, groove) == holds(merged, groove) }
  claim every entry in @entries {
    if holds(merged, entry.platter.value) { result.entries.has(entry) }
  }

  staying = merged.filter_map(entry => letter_of(@entries, entry.platter.value))
  var entries = List<Entry>()
  for index, entry in merged {
    invariant entries.size == index and no_two(entries, share_a_letter)
    invariant are_lettered(entries, merged, @entries, staying)

    proof no_earlier_groove_had_its_letter(self, merged, index)
    letter = letter_of(@entries, entry.platter.value)
      else free_letter(entry.letter, it => staying.has(it) or uses(entries, it))
    entries.push(Entry { ..entry, letter })
  }

  proof grooves_keep_their_letters(entries, merged, self, staying)
  Recent { entries }
}

fn uses(entries: [Entry], letter: Letter) -> Bool { entries.any(entry => entry.letter == letter) }

fn holds(entries: [Entry], groove: Platter) -> Bool { letter_of(entries, groove) is not none }

fn letter_of(entries: [Entry], groove: Platter) -> Letter? {
  entries.first_where(entry => entry.platter.value == groove)?.letter
}

fn free_letter(preferred: Letter?, is_taken: fn(Letter) -> Bool) -> Letter {
  claim not is_taken(result)

  if preferred is some(letter) and not is_taken(letter) { return letter }
  Letter.all.first_where(letter => not is_taken(letter))
    else panic("there are more letters than entries")
}

// As in "Groove B: 8 spatulas, 1 toaster, 2 pins, seasoned".
pub fn Entry.label(self) -> Text {
  var parts = List<Text>(), pins = 0
  for voice in Voice.all {
    hits = @platter.value.groove.lane_hits(voice)
    if not hits.is_empty() { parts.push(hits.size.with_noun(voice.name, "{voice.name}s")) }
    pins += hits.count(hit => hit.is_pinned)
  }

  if pins > 0 { parts.push(pins.with_noun("pin", "pins")) }
  if @platter.value.is_seasoned() { parts.push("seasoned") }
  "Groove {@letter.name.upper_ascii()}: {parts.join(", ")}"
}
