// The lemmas behind Recent's claims. Equal platters may list their bars in different orders, so
// most are here to show the prover that one can stand for another.
part of recent

proof fn has_once(entries: [Entry], platter: Platter) {
  require no_two(entries, share_a_groove)
  claim every one in entries {
    every other in entries {
      if one.platter.value == platter and other.platter.value == platter {
        one.letter == other.letter
      }
    }
  }
}

proof fn a_new_groove_can_go_first(entries: [Entry], groove: Platter, letter: Letter) {
  require entries.size < capacity
  require no_two(entries, share_a_groove) and no_two(entries, share_a_letter)
  require every entry in entries { entry.platter.value != groove and entry.letter != letter }

  spec longer = [Entry { letter, platter: Flat(groove) }] + entries
  claim no_two(longer, share_a_groove) and no_two(longer, share_a_letter)
}

// A groove is missing afterward only if there's no room, and never if it's being picked.
spec fn loses_only_for_room(before: [Entry], after: [Entry], picked: read Platter?) -> Bool {
  every groove: Platter {
    if holds(before, groove) {
      holds(after, groove) or (after.size >= 5 and groove != picked)
    }
  }
}

// The entries have the first of the merged grooves. Each has the letter that it had, or else one
// that isn't staying.
spec fn are_lettered(entries: [Entry], merged: [Entry], had: [Entry], staying: [Letter]) -> Bool {
  entries.size <= merged.size and every at, entry in entries {
    identical(entry.platter.value, merged[at].platter.value)
      and match letter_of(had, merged[at].platter.value) {
        some(letter) => entry.letter == letter
        none => not staying.has(entry.letter)
      }
  }
}

proof fn no_earlier_groove_had_its_letter(recent: Recent, merged: [Entry], index: Int) {
  require no_two(merged, share_a_groove) and 0 <= index < merged.size

  spec letter = letter_of(recent.entries, merged[index].platter.value)
  claim every earlier in merged[..index] {
    letter is none or letter_of(recent.entries, earlier.platter.value) != letter
  }

  prove every earlier in merged[..index] {
    letter is none or letter_of(recent.entries, earlier.platter.value) != letter
  } by {
    letters_differ(recent.entries, earlier.platter.value, merged[index].platter.value)
  }
}

proof fn letters_differ(entries: [Entry], one: Platter, other: Platter) {
  require no_two(entries, share_a_letter)
  claim if letter_of(entries, other) is not none {
    (letter_of(entries, one) == letter_of(entries, other)) == (one == other)
  }

  prove every entry in entries {
    if entry.platter.value == other { (entry.platter.value == one) == (one == other) }
  }
}

proof fn grooves_keep_their_letters(
  entries: [Entry],
  merged: [Entry],
  recent: Recent,
  staying: [Letter],
) {
  require entries.size == merged.size and are_lettered(entries, merged, recent.entries, staying)
  claim every entry in recent.entries {
    if holds(merged, entry.platter.value) { entries.has(entry) }
  }

  prove every entry in recent.entries {
    every at, other in merged {
      if share_a_groove(other, entry) { entries[at] == entry }
    }
  } by {
    has_once(recent.entries, entry.platter.value)
    prove if share_a_groove(other, entry) {
      letter_of(recent.entries, other.platter.value) == entry.letter
    }
  }
}

proof fn no_copy_is_picked(leaving: Platter, picked: read Platter?) {
  require leaving != picked
  claim every groove: Platter { leaving != groove or groove != picked }
}

proof fn the_two_oldest_differ(entries: [Entry], picked: read Platter?) {
  require no_two(entries, share_a_groove)
  claim if entries.size >= 2 {
    entries[entries.size - 1].platter.value != picked
      or entries[entries.size - 2].platter.value != picked
  }
}

// No letter that was below another is above it afterward.
spec fn keep_their_order(before: [Entry], after: [Entry]) -> Bool {
  every was_at, one in before {
    every other in before[was_at..] {
      every at, entry in after {
        if entry.letter == one.letter {
          every earlier in after[..at] { earlier.letter != other.letter }
        }
      }
    }
  }
}

proof fn a_newcomer_shuffles_nothing(before: [Entry], after: [Entry]) {
  require no_two(before, share_a_letter) and after.size > 0 and not uses(before, after[0].letter)
  require after[1..] == before[..min(before.size, 4)]
    or (before.size == 5 and after[1..] == before[..3] + before[4..])
  claim keep_their_order(before, after)
}
