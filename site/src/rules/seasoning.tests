import random
import ./groove { Hit, Moment }
import ./meter { Signature }
import ./notation
import ./recipe { Recipe }
import ./refit
import ./samples { odd_meters, random_act, random_groove }
import ./specials { Special }

const rock = Special.rock.groove()

fn rock_in(signature: Signature, grouping: Int, recipe: Recipe) -> Plating {
  plating.as_cooked(rock, refit.cook(rock, signature.meters()[grouping], recipe)).plating
}

test "a step moves out to the bar's end, but not past it or onto a neighbor" {
  bar = rock_in(:five_four, 0, :sunny)
  expect notation.write_lane(apply(bar, rock, :move(14, 19)).serve(rock).bar, :spatula)
    == "m-s-m-s-s-s-m-s-m--s"
  expect apply(bar, rock, :move(14, 20)) fails Objection.outside_the_bar
  expect apply(bar, rock, :move(0, -1)) fails Objection.outside_the_bar
  expect apply(bar, rock, :move(14, 16)) fails Objection.in_the_way(Survivor {
    voice: :shell,
    from: 12,
    on: 16,
  })
}

test "a step with no hits left is in nobody's way" {
  bar = rock_in(:five_four, 0, :sunny)
  expect apply(bar, rock, :move(0, 3)) fails Objection.in_the_way(Survivor {
    voice: :spatula,
    from: 2,
    on: 2,
  })

  moved = apply(apply(bar, rock, :drop(:spatula, 2)), rock, :move(0, 3))
  expect notation.write_lane(moved.serve(rock).bar, :toaster) == "---L--------m-m-----"
}

// The model is a plain list of what's in the bar. An added stroke is from nowhere.
data Item { voice: Voice, on: Int, hit: Hit, from: Int? }

// It does what's asked, and gives none if the bar that results breaks a rule.
fn model_after(items: [Item], groove: Groove, steps: Int, act: Act) -> List<Item>? {
  var leaving = List<Item>(), arriving = List<Item>()
  match act {
    :move(from, to) => {
      leaving = items.filter(it => it.from == from)
      arriving = leaving.map(it => Item { ..it, on: to })
    }
    :drop(voice, from) => {
      leaving = items.filter(it => it.voice == voice and it.from == from and not it.hit.is_pinned)
    }
    :rescue(voice, from, to) => {
      if items.any(it => it.voice == voice and it.from == from) { return none }
      arriving.push(Item { voice, on: to, hit: try groove.hit(voice, from), from })
    }
    :add(voice, on, accent) => arriving.push(Item { voice, on, hit: Hit { accent }, from: none })
    :take_away(voice, on) => {
      leaving = items.filter(it => it.voice == voice and it.on == on and it.from is none)
    }
    :steady_spatula => {
      scrapes = items.filter(it => it.voice == :spatula)
      eighths = List.filled_by(steps / 2, eighth => 2 * Int(eighth))
      leaving = scrapes.filter(it => not eighths.has(it.on) and not it.hit.is_pinned)
      arriving = eighths
        .filter(on => scrapes.all(it => it.on != on))
        .map(on => Item { voice: :spatula, on, hit: Hit { accent: :soft }, from: none })
    }
  }

  if leaving.is_empty() and arriving.is_empty() { return none }
  var next = items.filter(it => not leaving.has(it))
  for item in arriving {
    next.retain(it => it.from is not none or it.voice != item.voice or it.on != item.on)
    if not 0 <= item.on < steps or next.any(it => clash(it, item)) { return none }
    next.push(item)
  }

  next
}

fn clash(one: Item, other: Item) -> Bool {
  (some(first), some(second)) =
    (one.from, other.from) else return one.voice == other.voice and one.on == other.on
  (first < second) != (one.on < other.on) or (first == second) != (one.on == other.on)
}

test "any series of acts is allowed or refused as a plain model has it, and gives the same bar" (
  seed: u16,
  recipe: Recipe,
  pick: u8,
) {
  (groove, meter) = (random_groove(seed), odd_meters[pick % odd_meters.size])
  cooked = refit.cook(groove, meter, recipe) catch _ { return }
  var rng = random.new(u64(seed)), bar = plating.as_cooked(groove, cooked).plating
  var items = List<Item>()
  for on, moment in cooked.bar {
    for (voice, hit) in moment.hits() {
      items.push(Item { voice, on, hit, from: cooked.landings.find(on) })
    }
  }

  for _ in 0..80 {
    act = random_act(edit rng, meter.steps())
    expected = model_after(items, groove, meter.steps(), act)
    bar = apply(bar, groove, act) catch _ {
      expect expected is none
      continue
    }

    items = expected else panic("the model refused it")
    var moments = List.filled(meter.steps(), Moment {})
    for item in items {
      moments[item.on].lanes[Int(item.voice)] = item.hit
      expect bar.origin(item.voice, item.on).map(from => Int(from)) == item.from
    }

    expect bar.serve(groove).bar == moments
  }
}
