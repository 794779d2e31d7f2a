// The drummer's own grooves that were last replaced by Clear, a pick, a link or an edit that took
// seasoning off.
import format { Flat }
import json { Json }
import ./groove { Voice }
import ./platter { Platter }
import ./specials { Special }

part proofs/recent

const capacity = 5
const special_grooves = Special.all.map(special => special.groove())

// There's one more letter than there's room for, so a new groove never takes that of the one it
// pushes out.
pub type Letter = a | b | c | d | e | f

// What put another groove in a groove's place.
pub type Cause = pick | clear | link | lost_seasoning

pub data Entry { key letter: Letter, platter: Flat<Platter> }

// The newest is first.
pub type Recent { pub readonly entries: List<Entry> }
  claim @entries.size <= 5

  // allow(slow-guard): there are five entries at most.
  claim every later, entry in @entries {
    every earlier in 0..later {
      @entries[earlier].platter != entry.platter and @entries[earlier].letter != entry.letter
    }
  }

Letter is Json
Entry is Json
pub Recent is Json

pub fn Recent.new() -> Recent { Recent { entries: [] } }

fn is_own(platter: Platter) -> Bool {
  platter.is_seasoned() or not (platter.groove.is_empty() or special_grooves.has(platter.groove))
}

pub fn Recent.note_replacement(edit self, replaced: Platter, replacement: Platter, cause: Cause) {
  spec is_homemade = (any moment in replaced.groove.moments { not moment.is_rest() })
    and not special_grooves.has(replaced.groove)
  spec would_be_lost = replaced != replacement and (is_homemade or replaced.seasoned.size > 0)
  spec is_there = any entry in old @entries { entry.platter.value == replaced }
  spec goes_first = would_be_lost and not (cause is :pick and is_there)
  claim if goes_first {
    @entries.first()?.platter.value == replaced
  } else {
    identical(self, old self)
  }

  // The others keep their order and their letters, and if there's no room, the oldest that isn't
  // being picked goes.
  spec others = (old @entries).filter(entry => entry.platter.value != replaced)
  spec is_oldest_picked = cause is :pick and others.get(4)?.platter.value == replacement
  claim if goes_first {
    @entries[1..]
      == if is_oldest_picked { others[..3] + others[4..] } else { others[..min(others.size, 4)] }
  }

  claim every entry in old @entries {
    if goes_first and entry.platter.value == replaced { @entries.first() == entry }
  }

  // Whatever the order, a groove stays, with its letter, unless a sixth needs its room. One that's
  // being picked stays even then.
  claim every entry in old @entries {
    @entries.has(entry)
      or ((old @entries).size == 5
        and others.size == 5
        and not (cause is :pick and entry.platter.value == replacement))
  }

  // No pick shuffles the list under someone who is going through it.
  claim every was_at, one in old @entries {
    every other in (old @entries)[was_at..] {
      every at, entry in @entries {
        if cause is :pick and entry.letter == one.letter {
          every earlier in @entries[..at] { earlier.letter != other.letter }
        }
      }
    }
  }

  if replaced == replacement or not is_own(replaced) { return }
  if cause is :pick and @has(replaced) { return }

  proof has_once(self, replaced)
  proof has_once(self, replacement)
  letter = @letter_of(replaced) else free_letter(none, it => uses(@entries, it))
  @entries.retain(entry => entry.platter.value != replaced)
  prove every entry in @entries { entry.letter != letter }
  prove every entry in @entries { Flat(replaced) != entry.platter }
  prove every later, entry in @entries {
    every earlier in 0..later {
      @entries[earlier].platter != entry.platter and @entries[earlier].letter != entry.letter
    }
  }

  if @entries.size == capacity {
    spares_oldest = cause is :pick and @entries[capacity - 1].platter.value == replacement
    _ = @entries.remove(if spares_oldest { capacity - 2 } else { capacity - 1 })
  }

  @entries.insert(0, Entry { letter, platter: Flat(replaced) })
}

// Takes in what other tabs have added to the stored Recent since it was `seen`. This one may have
// grooves that couldn't be stored, so it isn't simply replaced.
pub fn Recent.catch_up(edit self, seen: Recent, stored: Recent, picked: read Platter?) {
  // A groove stays, with its letter, unless there's no room. One that's being picked stays even
  // then.
  claim every entry in old @entries {
    @entries.has(entry) or (@entries.size == 5 and entry.platter.value != picked)
  }

  // Nor is another tab's addition left out while there's room, so storing this doesn't erase it.
  claim every entry in stored.entries {
    seen.has(entry.platter.value) or @has(entry.platter.value) or @entries.size == 5
  }

  var grooves = stored.added_since(seen)
  for at, entry in @entries {
    invariant are_distinct(grooves)
    invariant covers(grooves, seen, stored)
    invariant every done in @entries[..at] { grooves.has(done.platter.value) }

    if not grooves.has(entry.platter.value) { grooves.push(entry.platter.value) }
  }

  // What another tab has pushed out goes first, since that tab may have spared the oldest.
  unstored = @added_since(seen)
  while grooves.size > capacity {
    invariant are_distinct(grooves)
    invariant grooves.size >= 5 or covers(grooves, seen, stored)
    invariant every entry in @entries {
      grooves.has(entry.platter.value) or (grooves.size >= 5 and entry.platter.value != picked)
    }

    pushed_out =
      grooves.find_last_where(it => it != picked and not stored.has(it) and not unstored.has(it))
    leaving = pushed_out
      else grooves.find_last_where(it => it != picked)
      else panic("only one groove is being picked")
    prove grooves[leaving] != picked
    prove every entry in @entries {
      entry.platter.value != grooves[leaving] or entry.platter.value != picked
    } by {
      if picked is some(one) { equals_agree(entry.platter.value, grooves[leaving], one) }
    }

    _ = grooves.remove(leaving)
  }

  self = @lettered(grooves, stored)
}

// Grooves are added at the top, so these are all that's above the part that has kept its order.
fn Recent.added_since(self, earlier: Recent) -> List<Platter> {
  claim are_distinct(result)
  claim covers(result, earlier, self)

  var count = @entries.size
  for entry in reverse earlier.entries {
    invariant every below in @entries[count..] { earlier.has(below.platter.value) }

    if count > 0 and @entries[count - 1].platter == entry.platter { count -= 1 }
  }

  @entries[..count].map(entry => entry.platter.value)
}

// A groove that's here keeps its letter. A newcomer has its stored one, unless that's taken.
fn Recent.lettered(self, grooves: [Platter], stored: Recent) -> Recent {
  proved require grooves.size <= capacity and are_distinct(grooves)
  claim result.entries.size == grooves.size
  claim every entry in stored.entries {
    if grooves.has(entry.platter.value) { result.has(entry.platter.value) }
  }

  claim every entry in @entries {
    if grooves.has(entry.platter.value) { result.entries.has(entry) }
  }

  staying = grooves.filter_map(groove => @letter_of(groove))
  var entries = List<Entry>()
  for index, groove in grooves {
    invariant entries.size == index
    invariant every at, entry in entries {
      identical(entry.platter.value, grooves[at]) and match @letter_of(grooves[at]) {
        some(letter) => entry.letter == letter
        none => not staying.has(entry.letter)
      }
    }

    invariant every later, entry in entries {
      every earlier in 0..later { entries[earlier].letter != entry.letter }
    }

    prove every other in grooves[..index] {
      @letter_of(groove) is none or @letter_of(other) != @letter_of(groove)
    } by {
      letters_differ(self, other, groove)
    }

    letter = @letter_of(groove)
      else free_letter(stored.letter_of(groove), it => staying.has(it) or uses(entries, it))
    entries.push(Entry { letter, platter: Flat(groove) })
  }

  prove every entry in @entries {
    every at, groove in grooves {
      if groove == entry.platter.value { entries[at] == entry }
    }
  } by {
    has_once(self, entry.platter.value)
    prove if groove == entry.platter.value { @letter_of(groove) == entry.letter }
  }

  Recent { entries }
}

fn uses(entries: [Entry], letter: Letter) -> Bool { entries.any(entry => entry.letter == letter) }

fn Recent.has(self, platter: Platter) -> Bool { @letter_of(platter) is not none }

fn Recent.letter_of(self, platter: Platter) -> Letter? {
  @entries.first_where(entry => entry.platter.value == platter)?.letter
}

fn free_letter(preferred: Letter?, is_taken: fn(Letter) -> Bool) -> Letter {
  if preferred is some(letter) and not is_taken(letter) { return letter }
  Letter.all.first_where(letter => not is_taken(letter))
    else panic("there are more letters than entries")
}

// As in "Groove B: 8 spatulas, 1 toaster, 2 pins, seasoned".
pub fn Entry.label(self) -> Text {
  var parts = List<Text>(), pins = 0
  for voice in Voice.all {
    hits = @platter.value.groove.lane_hits(voice)
    if not hits.is_empty() { parts.push(hits.size.with_noun(voice.name, "{voice.name}s")) }
    pins += hits.count(hit => hit.is_pinned)
  }

  if pins > 0 { parts.push(pins.with_noun("pin", "pins")) }
  if @platter.value.is_seasoned() { parts.push("seasoned") }
  "Groove {@letter.name.upper_ascii()}: {parts.join(", ")}"
}
