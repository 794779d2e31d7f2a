// Meters, grooves and acts for tests to try.
import random
import ./groove { Accent, Groove, Hit, Voice, groove_steps }
import ./meter { Signature }
import ./platter { Platter, Way }
import ./recipe { Recipe }
import ./seasoning { Act }

pub const all_meters = Signature.all.flat_map(it => it.meters())
pub const odd_meters = all_meters.filter(it => not it.is_original())
pub const odd_ways = odd_meters.flat_map(meter => Recipe.all.map(recipe => Way { meter, recipe }))

// From one seed to the next, grooves range from sparse to crowded, and from no pins to many.
pub fn random_groove(seed: u16) -> Groove {
  var rng = random.new(u64(seed)), groove = Groove {}
  (hits_in_ten, pins_in_ten) = ([1, 2, 4, 7][seed % 4], [0, 0, 1, 2, 5][seed % 5])
  for voice in Voice.all {
    for step in 0..groove_steps {
      hit = Hit { accent: Accent.all[rng.below(3)], is_pinned: rng.below(10) < pins_in_ten }
      if rng.below(10) < hits_in_ten { groove.put(voice, step, hit) }
    }
  }

  groove
}

// A hit is sent near its even place, where it's likeliest to have room, or just outside the bar.
pub fn random_act(edit rng: random.Rng, steps: Int) -> Act {
  // This is rare, or it would sweep away most of what the others do to the spatula.
  if rng.below(20) == 0 { return :steady_spatula }
  (voice, from) = (Voice.all[rng.below(4)], rng.below(groove_steps))
  to = from * steps / groove_steps + rng.below(5) - 2
  match rng.below(5) {
    0 => :move(from, to)
    1 => :drop(voice, from)
    2 => :rescue(voice, from, to)
    3 => :add(voice, to, Accent.all[rng.below(3)])
    else => :take_away(voice, to)
  }
}

// Tries twenty acts on each of these bars.
pub fn random_platter(seed: u16, ways: [Way]) -> Platter {
  var rng = random.new(u64(seed)), platter = Platter(random_groove(seed))
  for way in ways {
    for _ in 0..20 {
      platter = platter.with_act(way, random_act(edit rng, way.meter.steps())) catch _ { continue }
    }
  }

  platter
}
