// Meters and grooves for tests to try.
import random
import ./groove { Accent, Groove, Hit, Voice, groove_steps }
import ./meter { Signature }

pub const all_meters = Signature.all.flat_map(it => it.meters())
pub const odd_meters = all_meters.filter(it => not it.is_original())

// From one seed to the next, grooves range from sparse to crowded, and from no pins to many.
pub fn random_groove(seed: u16) -> Groove {
  var rng = random.new(u64(seed)), groove = Groove {}
  (hits_in_ten, pins_in_ten) = ([1, 2, 4, 7][seed % 4], [0, 0, 1, 2, 5][seed % 5])
  for voice in Voice.all {
    for step in 0..groove_steps {
      hit = Hit { accent: Accent.all[rng.below(3)], is_pinned: rng.below(10) < pins_in_ten }
      if rng.below(10) < hits_in_ten { groove.put(voice, step, hit) }
    }
  }

  groove
}
