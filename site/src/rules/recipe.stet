// The cook's three tastes. Each says how well a step of the new bar would suit some hits of the
// old.
import ./meter { Group, Meter }

pub table Recipe | label: Str      | verb: Str | blurb: Str {
  sunny          | "Sunny side up" | "Keep"    | "Strokes keep their spacing. Groups gain or lose time at the end."
  scrambled      | "Scrambled"     | "Stretch" | "Strokes spread out or bunch up to fill each group."
  boiled         | "Hard-boiled"   | "Drop"    | "Light strokes boil off. Heavy ones head for the counts."
}

// The hits on one step of the old bar. They're heavy if they weigh at least the bar's average.
pub data Load { step: Int, weight: Int, is_heavy: Bool, is_pinned: Bool }

// The fit is 1 for a perfect place, and below 0 where the recipe would rather drop the hits. It
// goes on falling from there, so that pinned hits still get the least bad place.
pub fn Recipe.fit(self, load: Load, meter: Meter, to: Int) -> F64 {
  group = meter.group_serving(load.step)
  match self {
    :sunny => sunny_fit(load, group, to)
    :scrambled => scrambled_fit(load, group, to)
    :boiled => boiled_fit(load, group, to, meter.signature.steps_per_count)
  }
}

const steps_per_eighth = 2

// Hits that are cut off by the end of a group may still outweigh those on its last eighth note.
fn sunny_fit(load: Load, group: Group, to: Int) -> F64 {
  same_place = group.target.start + load.step - group.source.start
  if group.target.has(same_place) { return 1.0 - 1.5 * F64((to - same_place).abs()) }
  last_eighth = group.target.end() - steps_per_eighth
  0.9 - 1.5 * F64((to - last_eighth).abs())
}

// Of two steps that are equally near, an eighth note is the easier one to play.
fn scrambled_fit(load: Load, group: Group, to: Int) -> F64 {
  awkwardness = if to % steps_per_eighth == 0 { 0.0 } else { 0.05 }
  1.0 - 0.4 * (F64(to) - stretched_place(load, group)).abs() - awkwardness
}

// Halfway between two counts, hits lean toward the later one, where they lead into the next group.
fn boiled_fit(load: Load, group: Group, to: Int, steps_per_count: Int) -> F64 {
  counts_away = (F64(to) - stretched_place(load, group) - 0.1).abs() / F64(steps_per_count)
  lightness = if load.is_heavy { 0.0 } else { 2.0 }
  awkwardness = if to % steps_per_count == 0 { 0.0 } else { 2.0 }
  1.0 - counts_away - lightness - awkwardness
}

// Where the hits would fall if their beats were stretched evenly over the group.
fn stretched_place(load: Load, group: Group) -> F64 {
  share = F64(load.step - group.source.start) / F64(group.source.length)
  F64(group.target.start) + share * F64(group.target.length)
}
