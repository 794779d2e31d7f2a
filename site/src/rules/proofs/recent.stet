// Equal platters may list their bars in different orders, so the prover has to be shown that one
// can stand for another.
part of recent

spec fn are_distinct(grooves: [Platter]) -> Bool {
  every later in 0..grooves.size {
    every earlier in 0..later { grooves[earlier] != grooves[later] }
  }
}

// The grooves include all that the later Recent has and the earlier one hasn't.
spec fn covers(grooves: [Platter], earlier: Recent, later: Recent) -> Bool {
  every entry in later.entries {
    earlier.has(entry.platter.value) or grooves.has(entry.platter.value)
  }
}

proof fn has_once(recent: Recent, platter: Platter) {
  claim every one in recent.entries {
    every other in recent.entries {
      if one.platter.value == platter and other.platter.value == platter {
        one.letter == other.letter
      }
    }
  }

  prove every one in recent.entries {
    every other in recent.entries {
      if one.platter.value == platter and other.platter.value == platter {
        one.platter == other.platter
      }
    }
  }
}

proof fn equals_agree(one: Platter, other: Platter, third: Platter) {
  claim if one == other {
    (one == third) == (other == third) and (third == one) == (third == other)
  }
}

proof fn letters_differ(recent: Recent, one: Platter, other: Platter) {
  claim if recent.letter_of(other) is not none {
    (recent.letter_of(one) == recent.letter_of(other)) == (one == other)
  }

  prove every entry in recent.entries {
    if entry.platter.value == other { (entry.platter.value == one) == (one == other) }
  }
}
