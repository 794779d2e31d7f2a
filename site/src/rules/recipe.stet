// The cook's three tastes. Each says how well a step of the new bar would suit some hits of the
// old.
import json { Json }
import ./groove { Step }
import ./meter { Group, Meter, max_steps }

pub table Recipe | label: Str      | verb: Str | blurb: Str {
  sunny          | "Sunny side up" | "Keep"    | "Strokes keep their spacing. Groups gain or lose time at the end."
  scrambled      | "Scrambled"     | "Stretch" | "Strokes spread out or bunch up to fill each group."
  boiled         | "Hard-boiled"   | "Drop"    | "Light strokes boil off. Heavy ones head for the counts."
}

pub Recipe is Json

// The hits on one step of the old bar. `weight.is_heavy` says which are heavy.
pub data Load { step: Step, weight: Int, is_heavy: Bool, is_pinned: Bool }

// The steps on which a recipe would rather have some hits than drop them.
pub spec fn Recipe.welcomes(self, from: Step, is_heavy: Bool, meter: Meter, to: Int) -> Bool {
  (group, count) = (meter.group_serving(from), meter.signature.steps_per_count)
  match self {
    :sunny => keeps_spacing(group, from, to)
    :scrambled => is_near_stretched(group, from, to, 2)
    :boiled => is_heavy and to % count == 0 and is_near_stretched(group, from, to, count / 2)
  }
}

// The only steps on which it would ever have them, unless they're pinned.
pub spec fn Recipe.allows(self, from: Step, is_heavy: Bool, meter: Meter, to: Int) -> Bool {
  (group, count) = (meter.group_serving(from), meter.signature.steps_per_count)
  match self {
    :sunny => keeps_spacing(group, from, to)
    :scrambled => is_near_stretched(group, from, to, 3)
    :boiled => is_heavy and to % count == 0 and is_near_stretched(group, from, to, count + 1)
  }
}

// `to` is as far into the group as `from` was. If that's been cut off, it's the last eighth note.
spec fn keeps_spacing(group: Group, from: Int, to: Int) -> Bool {
  offset = from - group.source.start
  to - group.target.start
    == if offset < group.target.length { offset } else { group.target.length - 2 }
}

// `to` is within so many steps of where `from` would be, if the group were stretched evenly.
spec fn is_near_stretched(group: Group, from: Int, to: Int, steps: Int) -> Bool {
  (8 * to - stretched_eighths(group, from)).abs() <= 8 * steps
}

// This is in eighths of a step.
spec fn stretched_eighths(group: Group, from: Int) -> Int {
  8 * group.target.start
    + 8 * (from - group.source.start) * group.target.length / max(group.source.length, 1)
}

// Fits are whole numbers, so that placings which tie do so exactly. With this one for a perfect
// place, no division below leaves a remainder.
const perfect_fit = 160

// In Sunny side up, one step away from its place is already worse than being dropped.
const cost_per_step = perfect_fit * 3 / 2

// No fit is further below 0 than this. Sunny side up's falls fastest, and can miss by a whole bar.
pub const max_misfit = cost_per_step * max_steps

// The fit is below 0 where the recipe would rather drop the hits. It goes on falling from there, so
// that pinned hits still get the least bad place.
pub fn Recipe.fit(self, load: Load, meter: Meter, to: Int) -> Int {
  proved require 0 <= to < meter.steps()
  claim -max_misfit <= result <= perfect_fit
  claim if @welcomes(load.step, load.is_heavy, meter, to) { result > 0 }
  claim if not @allows(load.step, load.is_heavy, meter, to) { result < 0 }

  group = meter.group_serving(load.step)
  match self {
    :sunny => sunny_fit(load, group, to)
    :scrambled => scrambled_fit(load, group, to)
    :boiled => boiled_fit(load, group, to, meter.signature.steps_per_count)
  }
}

const steps_per_eighth = 2

// Hits that are cut off by the end of a group may still outweigh those on its last eighth note.
fn sunny_fit(load: Load, group: Group, to: Int) -> Int {
  proved require is_in_range(load, group, to)

  same_place = group.target.start + load.step - group.source.start
  if group.target.has(same_place) { return perfect_fit - miss_cost(to - same_place) }
  last_eighth = group.target.end() - steps_per_eighth
  perfect_fit * 9 / 10 - miss_cost(to - last_eighth)
}

fn miss_cost(steps_off: Int) -> Int {
  proved require -max_steps <= steps_off <= max_steps

  cost_per_step * steps_off.abs()
}

// The fit runs out 20 eighths of a step away. Of two steps that are equally near, an eighth note is
// the easier one to play.
fn scrambled_fit(load: Load, group: Group, to: Int) -> Int {
  proved require is_in_range(load, group, to)

  awkwardness = if to % steps_per_eighth == 0 { 0 } else { 1 }
  perfect_fit - perfect_fit / 20 * (overshoot(load, group, to).abs() + awkwardness)
}

// The fit runs out a count away. Halfway between two counts, hits lean toward the later one, where
// they lead into the next group.
fn boiled_fit(load: Load, group: Group, to: Int, steps_per_count: Int) -> Int {
  proved require is_in_range(load, group, to) and steps_per_count is 2 | 4

  lean = perfect_fit / 10
  distance = (perfect_fit / 8 * overshoot(load, group, to) - lean).abs() / steps_per_count
  lightness = if load.is_heavy { 0 } else { 2 * perfect_fit }
  awkwardness = if to % steps_per_count == 0 { 0 } else { 2 * perfect_fit }
  perfect_fit - distance - lightness - awkwardness
}

// How far `to` is past where the hits would fall if their beats were stretched evenly over the
// group, in eighths of a step. A group serves one beat or two, so that's a whole number.
fn overshoot(load: Load, group: Group, to: Int) -> Int {
  proved require is_in_range(load, group, to)
  claim result == 8 * to - stretched_eighths(group, load.step)
  claim -8 * max_steps <= result <= 8 * max_steps

  eighths = 8 * (load.step - group.source.start) * group.target.length / group.source.length
  8 * (to - group.target.start) - eighths
}

spec fn is_in_range(load: Load, group: Group, to: Int) -> Bool {
  group.is_inside(max_steps) and group.source.has(load.step) and 0 <= to < max_steps
}
