// The drummer's own grooves that were last replaced by Clear, a pick or a link.
import json { Json }
import ./groove { Groove, Voice }
import ./specials { Special }

const capacity = 5
const special_grooves = Special.all.map(special => special.groove())

// There's one more letter than there's room for, so a new groove never takes that of the one it
// pushes out.
pub type Letter = a | b | c | d | e | f

pub data Entry { key letter: Letter, groove: Groove }

// The newest is first.
pub type Recent { pub readonly entries: List<Entry> }
  claim @entries.size <= 5

  // allow(slow-guard): there are five entries at most.
  claim every later, entry in @entries {
    every earlier in 0..later {
      @entries[earlier].groove != entry.groove and @entries[earlier].letter != entry.letter
    }
  }

Letter is Json
Entry is Json
pub Recent is Json

pub fn Recent.new() -> Recent { Recent { entries: [] } }

fn is_own(groove: Groove) -> Bool { not groove.is_empty() and not special_grooves.has(groove) }

pub fn Recent.note_replacement(edit self, replaced: Groove, replacement: Groove) {
  spec would_be_lost = replaced != replacement
    and (any moment in replaced.moments { not moment.is_rest() })
    and not special_grooves.has(replaced)
  claim if would_be_lost { @entries.first()?.groove == replaced } else { identical(self, old self) }

  // The others keep their order and their letters, and only the oldest goes, if there's no room.
  spec others = (old @entries).filter(entry => entry.groove != replaced)
  claim if would_be_lost { @entries[1..] == others[..min(others.size, 4)] }
  claim every entry in old @entries {
    if would_be_lost and entry.groove == replaced { @entries.first() == entry }
  }

  if replaced == replacement or not is_own(replaced) { return }
  letter = @entries.first_where(entry => entry.groove == replaced)?.letter else @free_letter()
  @entries.retain(entry => entry.groove != replaced)
  @entries.insert(0, Entry { letter, groove: replaced })
  @entries.truncate(capacity)
}

fn Recent.free_letter(self) -> Letter {
  Letter.all.first_where(letter => @entries.all(entry => entry.letter != letter))
    else panic("there are more letters than entries")
}

// As in "Groove B: 8 spatulas, 1 toaster, 2 pins".
pub fn Entry.label(self) -> Text {
  var parts = List<Text>(), pins = 0
  for voice in Voice.all {
    hits = @groove.lane_hits(voice)
    if not hits.is_empty() { parts.push(hits.size.with_noun(voice.name, "{voice.name}s")) }
    pins += hits.count(hit => hit.is_pinned)
  }

  if pins > 0 { parts.push(pins.with_noun("pin", "pins")) }
  "Groove {@letter.name.upper_ascii()}: {parts.join(", ")}"
}
