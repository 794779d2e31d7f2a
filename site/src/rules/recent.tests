import ./groove { Hit, Step }
import ./samples { random_groove }

fn bell_on(step: Step) -> Groove {
  var groove = Groove {}
  groove.put(:bell, step, Hit { accent: :medium })
  groove
}

// With so few grooves, the same one often comes up twice.
type Beat = Int where 0 <= it < 8
type Sample = empty | special(Special) | unpinned(Special) | bell(Beat)

fn Sample.groove(self) -> Groove {
  match self {
    :empty => Groove {}
    :special(special) => special.groove()
    :unpinned(special) => special.groove().with_all_pins(false)
    :bell(step) => bell_on(step)
  }
}

test "Recent has the last five of one's own grooves that were replaced, each with its own label" (
  trail: List<Sample>,
) {
  var recent = Recent(), model = List<Sample>(), current = Sample.empty
  for next in trail {
    recent.note_replacement(current.groove(), next.groove())
    if current != next and current is :unpinned(_) | :bell(_) {
      model = [current] + model.filter(it => it != current)
    }

    current = next
    expect recent.entries.map(it => it.groove) == model[..min(model.size, 5)].map(it => it.groove())
    expect Set.of(recent.entries.map(it => it.label())).size == recent.entries.size
  }
}

test "a groove is stored with every accent and pin" (seed: u16) {
  var recent = Recent()
  recent.note_replacement(random_groove(seed), Groove {})
  expect json.try_decode<Recent>(json.encode(recent)) == recent
}

expect Entry { letter: :a, groove: bell_on(3) }.label() == "Groove A: 1 bell"

expect Entry { letter: :f, groove: Special.rock.groove() }.label()
  == "Groove F: 1 bell, 8 spatulas, 2 shells, 3 toasters, 2 pins"
