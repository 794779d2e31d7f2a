// Sunny side up leaves a silence at the end of each group that has grown. A drummer would keep time
// through it, so the cook adds soft scrapes there.
import ./groove { Groove, Hit, Moment }
import ./meter { Meter }
import ./recipe { Recipe }

pub const scrape = Moment { lanes: [none, Hit { accent: :soft }, none, none] }

// The eighth notes in the time that has been added. A groove with no scrapes doesn't get any.
pub fn steps(groove: Groove, meter: Meter, recipe: Recipe) -> List<Int> {
  var found = List<Int>()
  if recipe != :sunny or groove.lane_hits(:spatula).is_empty() { return found }
  for group in meter.groups() {
    for step in (group.target.start + group.source.length)..group.target.end() by 2 {
      found.push(step)
    }
  }

  found
}

pub fn sprinkle(bar: [Moment], places: [Int]) -> List<Moment> {
  claim result.size == bar.size
  claim every step, moment in bar {
    result[step] == moment or (moment.is_rest() and result[step] == scrape)
  }

  List.filled_by(bar.size, step => if bar[step].is_rest() and places.has(step) {
    scrape
  } else {
    bar[step]
  })
}
