// Sunny side up leaves a silence at the end of each group that has grown. A drummer would keep time
// through it, so the cook adds soft scrapes there.
import ./groove { Groove, Hit, Moment, Voice }
import ./meter { Group, Meter }
import ./recipe { Recipe }

pub const scrape = Moment { lanes: [none, Hit { accent: :soft }, none, none] }

// A scrape belongs only in Sunny side up, for a groove that has scrapes, and on every other step of
// the time that a group has gained.
pub spec fn belongs(groove: Groove, meter: Meter, recipe: Recipe, step: Int) -> Bool {
  recipe == :sunny
    and (any moment in groove.moments { moment.hit(:spatula) is not none })
    and any group in meter.groups() { is_added_eighth(group, step) }
}

spec fn is_added_eighth(group: Group, step: Int) -> Bool {
  offset = step - group.target.start
  group.source.length <= offset < group.target.length and (offset - group.source.length) % 2 == 0
}

pub fn steps(groove: Groove, meter: Meter, recipe: Recipe) -> List<Int> {
  claim every step: Int { result.has(step) == belongs(groove, meter, recipe, step) }

  var found = List<Int>()
  if recipe != :sunny or groove.lane_hits(:spatula).is_empty() { return found }
  groups = meter.groups()
  for index, group in groups {
    invariant every other: Int {
      found.has(other) == any done in groups[..index] { is_added_eighth(done, other) }
    }

    spec before = found
    for step in (group.target.start + group.source.length)..group.target.end() by 2 {
      invariant every other: Int {
        found.has(other) == (before.has(other) or (other < step and is_added_eighth(group, other)))
      }

      found.push(step)
    }
  }

  found
}

pub fn sprinkle(bar: [Moment], places: [Int]) -> List<Moment> {
  claim result.size == bar.size
  claim every step, moment in bar {
    result[step] == moment or (moment.is_rest() and result[step] == scrape)
  }

  List.filled_by(bar.size, step => if bar[step].is_rest() and places.has(step) {
    scrape
  } else {
    bar[step]
  })
}

expect scrape.hits() == [(Voice.spatula, Hit { accent: :soft })]
