import ./groove { Groove, Hit, Step }
import ./samples { odd_ways, random_platter }

fn bell_on(step: Step) -> Groove {
  var groove = Groove {}
  groove.put(:bell, step, Hit { accent: :medium })
  groove
}

// With so few grooves, the same one often comes up twice.
type Beat = Int where 0 <= it < 8
type Sample = empty | special(Special) | unpinned(Special) | bell(Beat) | seasoned(Special?)

fn Sample.platter(self) -> Platter {
  match self {
    :empty => Platter(Groove {})
    :special(special) => Platter(special.groove())
    :unpinned(special) => Platter(special.groove().with_all_pins(false))
    :bell(step) => Platter(bell_on(step))
    :seasoned(special) => {
      Platter(special?.groove() else Groove {}).with_act(odd_ways[0], :add(:bell, 1, :soft))
    }
  }
}

fn Recent.note_clear(edit self, cleared: Platter) {
  @note_replacement(Replacement { outgoing: cleared, incoming: Platter(Groove {}) })
}

fn label_of(letter: Letter, take platter: Platter) -> Text {
  Entry { letter, platter: Flat(platter) }.label()
}

test "Recent has the last five of one's own grooves that were replaced, each with its own label" (
  trail: List<(Sample, Bool)>,
) {
  var recent = Recent(), model = List<Sample>(), current = Sample.empty
  for (next, is_pick) in trail {
    recent.note_replacement(Replacement {
      outgoing: current.platter(),
      incoming: next.platter(),
      is_pick,
    })

    stays_put = is_pick and model.has(current)
    if current != next and not stays_put and current is :unpinned(_) | :bell(_) | :seasoned(_) {
      model = [current] + model.filter(it => it != current)
      if model.size > 5 {
        oldest = model.last_where(it => not is_pick or it != next) else panic("there are six")
        model = model.filter(it => it != oldest)
      }
    }

    current = next
    expect recent.entries.map(it => it.platter.value) == model.map(it => it.platter())
    expect Set.of(recent.entries.map(it => it.label())).size == recent.entries.size
  }
}

fn grooves(recent: Recent) -> List<Platter> { recent.entries.map(it => it.platter.value) }

type Clearer = this_tab(is_stored: Bool) | other_tab

test "a tab that can't always store has the five newest grooves that it or another has cleared" (
  trail: List<(Beat, Clearer)>,
) {
  var recent = Recent(), stored = Recent(), model = List<Platter>()
  for (step, clearer) in trail {
    (cleared, seen) = (Platter(bell_on(step)), copy stored)
    if clearer is :this_tab(is_stored) {
      recent.note_clear(cleared)
      if is_stored { stored = copy recent }
    } else {
      stored.note_clear(cleared)
      if stored == seen { continue }  // It was first already, so there's nothing to hear of.
      recent.catch_up(seen, stored, none)
    }

    model = [cleared] + model.filter(it => it != cleared)
    expect grooves(recent) == model.first_items(5)
  }
}

test "a tab with nothing unstored catches up to just what's stored, however much it has missed" (
  before: List<Beat>,
  missed: List<(Beat, Beat, Bool)>,
) {
  var stored = Recent()
  for step in before { stored.note_clear(Platter(bell_on(step))) }

  seen = copy stored
  for (from, to, is_pick) in missed {
    stored.note_replacement(Replacement {
      outgoing: Platter(bell_on(from)),
      incoming: Platter(bell_on(to)),
      is_pick,
    })
  }

  var recent = copy seen
  recent.catch_up(seen, stored, none)
  expect grooves(recent) == grooves(stored)

  // The letters differ only if a groove left and came back with another.
  if seen.entries.all(
    entry => stored.entries.has(entry) or not holds(stored.entries, entry.platter.value)
  ) {
    expect recent == stored
  }
}

test "a groove is stored with every accent and pin, and its seasoning" (seed: u16) {
  var recent = Recent()
  recent.note_clear(random_platter(seed, [odd_ways[seed % 60]]))
  expect json.try_decode<Recent>(json.encode(recent)) == recent
}

expect label_of(:a, Platter(bell_on(3))) == "Groove A: 1 bell"

expect label_of(:f, Platter(Special.rock.groove()))
  == "Groove F: 1 bell, 8 spatulas, 2 shells, 3 toasters, 2 pins"

expect label_of(:b, Sample.seasoned(none).platter()) == "Groove B: seasoned"

test "a stored Recent that has a groove or a letter twice isn't read" {
  entry = json.encode(Entry { letter: :a, platter: Flat(Platter(bell_on(0))) })
  for (letter, step, is_read) in [(Letter.b, 1, true), (Letter.a, 1, false), (Letter.b, 0, false)] {
    other = json.encode(Entry { letter, platter: Flat(Platter(bell_on(step))) })
    stored = json.try_decode<Recent>(`{"entries":[` + "{entry},{other}]}")
    expect (stored is not none) == is_read
  }
}
