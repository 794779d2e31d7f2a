// The drummer's own grooves that were last replaced by Clear, a pick, a link or an edit that took
// seasoning off.
import format { Flat }
import json { Json }
import ./groove { Voice }
import ./platter { Platter }
import ./specials { Special }

const capacity = 5
const special_grooves = Special.all.map(special => special.groove())

// There's one more letter than there's room for, so a new groove never takes that of the one it
// pushes out.
pub type Letter = a | b | c | d | e | f

// What put another groove in a groove's place.
pub type Cause = pick | clear | link | lost_seasoning

pub data Entry { key letter: Letter, platter: Flat<Platter> }

// The newest is first.
pub type Recent { pub readonly entries: List<Entry> }
  claim @entries.size <= 5

  // allow(slow-guard): there are five entries at most.
  claim every later, entry in @entries {
    every earlier in 0..later {
      @entries[earlier].platter != entry.platter and @entries[earlier].letter != entry.letter
    }
  }

Letter is Json
Entry is Json
pub Recent is Json

pub fn Recent.new() -> Recent { Recent { entries: [] } }

fn is_own(platter: Platter) -> Bool {
  platter.is_seasoned() or not (platter.groove.is_empty() or special_grooves.has(platter.groove))
}

pub fn Recent.note_replacement(edit self, replaced: Platter, replacement: Platter, cause: Cause) {
  spec is_homemade = (any moment in replaced.groove.moments { not moment.is_rest() })
    and not special_grooves.has(replaced.groove)
  spec would_be_lost = replaced != replacement and (is_homemade or replaced.seasoned.size > 0)
  spec is_there = any entry in old @entries { entry.platter.value == replaced }
  spec goes_first = would_be_lost and not (cause is :pick and is_there)
  claim if goes_first {
    @entries.first()?.platter.value == replaced
  } else {
    identical(self, old self)
  }

  // The others keep their order and their letters, and if there's no room, the oldest that isn't
  // being picked goes.
  spec others = (old @entries).filter(entry => entry.platter.value != replaced)
  spec is_oldest_picked = cause is :pick and others.get(4)?.platter.value == replacement
  claim if goes_first {
    @entries[1..]
      == if is_oldest_picked { others[..3] + others[4..] } else { others[..min(others.size, 4)] }
  }

  claim every entry in old @entries {
    if goes_first and entry.platter.value == replaced { @entries.first() == entry }
  }

  // Whatever the order, a groove stays, with its letter, unless a sixth needs its room. One that's
  // being picked stays even then.
  claim every entry in old @entries {
    @entries.has(entry)
      or ((old @entries).size == 5
        and others.size == 5
        and not (cause is :pick and entry.platter.value == replacement))
  }

  // No pick shuffles the list under someone who is going through it.
  claim every was_at, one in old @entries {
    every other in (old @entries)[was_at..] {
      every at, entry in @entries {
        if cause is :pick and entry.letter == one.letter {
          every earlier in @entries[..at] { earlier.letter != other.letter }
        }
      }
    }
  }

  if replaced == replacement or not is_own(replaced) { return }
  if cause is :pick and @letter_of(replaced) is not none { return }

  proof has_once(self, replaced)
  proof has_once(self, replacement)
  letter = @letter_of(replaced) else @free_letter()
  @entries.retain(entry => entry.platter.value != replaced)
  prove every entry in @entries { entry.letter != letter }
  prove every entry in @entries { Flat(replaced) != entry.platter }
  prove every later, entry in @entries {
    every earlier in 0..later {
      @entries[earlier].platter != entry.platter and @entries[earlier].letter != entry.letter
    }
  }

  if @entries.size == capacity {
    spares_oldest = cause is :pick and @entries[capacity - 1].platter.value == replacement
    _ = @entries.remove(if spares_oldest { capacity - 2 } else { capacity - 1 })
  }

  @entries.insert(0, Entry { letter, platter: Flat(replaced) })
}

// Equal platters may list their bars in different orders, so the prover is shown that at most one
// entry matches.
proof fn has_once(recent: Recent, platter: Platter) {
  claim every one in recent.entries {
    every other in recent.entries {
      if one.platter.value == platter and other.platter.value == platter {
        one.letter == other.letter
      }
    }
  }

  prove every one in recent.entries {
    every other in recent.entries {
      if one.platter.value == platter and other.platter.value == platter {
        one.platter == other.platter
      }
    }
  }
}

fn Recent.letter_of(self, platter: Platter) -> Letter? {
  @entries.first_where(entry => entry.platter.value == platter)?.letter
}

fn Recent.free_letter(self) -> Letter {
  Letter.all.first_where(letter => @entries.all(entry => entry.letter != letter))
    else panic("there are more letters than entries")
}

// As in "Groove B: 8 spatulas, 1 toaster, 2 pins, seasoned".
pub fn Entry.label(self) -> Text {
  var parts = List<Text>(), pins = 0
  for voice in Voice.all {
    hits = @platter.value.groove.lane_hits(voice)
    if not hits.is_empty() { parts.push(hits.size.with_noun(voice.name, "{voice.name}s")) }
    pins += hits.count(hit => hit.is_pinned)
  }

  if pins > 0 { parts.push(pins.with_noun("pin", "pins")) }
  if @platter.value.is_seasoned() { parts.push("seasoned") }
  "Groove {@letter.name.upper_ascii()}: {parts.join(", ")}"
}
