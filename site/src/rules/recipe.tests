// What README.md says of each recipe, tried on generated grooves in every odd meter. Nothing here
// uses the recipes' own fits.
import ./groove { Groove, Hit, Moment, groove_steps }
import ./journey
import ./notation
import ./plating
import ./refit
import ./samples { odd_meters, random_groove }
import ./weight

// What became of the hits on one step. `free` is the steps between the survivors on either side.
data Move {
  from: Int,
  to: Int?,
  group: Group,
  weight: Int,
  is_heavy: Bool,
  is_pinned: Bool,
  free: List<Int>,
}

// The steps of the beats that have a mid or loud toaster or shell.
fn firm_beats(groove: Groove) -> List<Int> {
  drums = notation.write(groove.moments)[2..]
  [0, 4, 8, 12].filter(step => drums.any(lane => "mlML".has(lane[step])))
}

// A refit that's refused has no moves.
fn moves(groove: Groove, meter: Meter, recipe: Recipe) -> List<Move> {
  cooked = refit.cook(groove, meter, recipe) catch _ { return [] }
  average = F64(weight.of_groove(groove)) / F64(groove.moments.count(it => not it.is_rest()))
  beats = firm_beats(groove)
  var found = List<Move>()
  for from, moment in groove.moments {
    if moment.is_rest() { continue }
    previous = cooked.landings[..from].filter_map(to => to).last() else -1
    next = cooked.landings[from + 1..].filter_map(to => to).first() else meter.steps()
    found.push(Move {
      from,
      to: cooked.landings[from],
      group: meter.groups().last_where(group => group.source.start <= from) else panic("no group"),
      weight: weight.of_moment(from, moment),
      is_heavy: F64(weight.of_moment(from, moment)) >= average or beats.has(from),
      is_pinned: moment.has_pin(),
      free: List.filled_by(next - previous - 1, index => previous + 1 + index),
    })
  }

  found
}

fn Move.same_place(self) -> Int { @group.target.start + (@from - @group.source.start) }

fn Move.is_cut_off(self) -> Bool { @same_place() >= @group.target.end() }

fn Move.last_eighth(self) -> Int { @group.target.end() - 2 }

// How far a step is from where the hits would be if they were spread evenly over their group.
fn Move.error(self, step: Int) -> F64 {
  spread = F64((@from - @group.source.start) * @group.target.length) / F64(@group.source.length)
  (F64(step - @group.target.start) - spread).abs()
}

test "sunny side up keeps a hit's spacing, unless it's cut off or a pin is in the way" (seed: u16) {
  for meter in odd_meters {
    for move in moves(random_groove(seed), meter, :sunny) {
      place = if move.is_cut_off() { move.last_eighth() } else { move.same_place() }
      nearest = move.free.min_by(step => (step - place).abs())
      expect move.to == if move.is_pinned or nearest == place { nearest } else { none }
    }
  }
}

test "sunny side up cuts only a group's end, where clearly heavier hits take the last eighth" (
  seed: u16,
) {
  for meter in odd_meters {
    all = moves(random_groove(seed).with_all_pins(false), meter, :sunny)
    for move in all {
      rivals = all.filter(it => it.group == move.group and it.same_place() >= it.last_eighth())
      challenger = rivals.filter(it => it.is_cut_off()).map(it => it.weight).max() else 0
      holders = rivals.filter(it => not it.is_cut_off()).sum(it => it.weight)
      if move.same_place() < move.last_eighth() or 9 * challenger < 10 * holders {
        expect (move.to is none) == move.is_cut_off()
      } else if 9 * challenger > 10 * holders {
        winners = rivals.filter(it => it.to is not none)
        expect winners.map(it => (it.is_cut_off(), it.weight)) == [(true, challenger)]
      }
    }
  }
}

test "scrambled spreads hits evenly, and drops one only if no step near it is free" (seed: u16) {
  for meter in odd_meters {
    for move in moves(random_groove(seed), meter, :scrambled) {
      if move.to is some(to) {
        expect move.free.all(step => move.error(step) >= move.error(to))
        expect move.is_pinned or move.error(to) <= 2.5
      } else {
        expect move.free.all(step => move.error(step) >= 2.5)
      }
    }
  }
}

test "hard-boiled drops the light hits, and gives each heavy one the nearest free count" (
  seed: u16,
) {
  for meter in odd_meters {
    (all, count) = (moves(random_groove(seed), meter, :boiled), meter.signature.steps_per_count)
    for move in all.filter(it => not it.is_pinned) {
      counts = move.free.filter(step => step % count == 0)
      if move.to is some(to) {
        expect move.is_heavy and counts.has(to) and move.error(to) <= F64(count)
        expect counts.all(step => move.error(step) >= move.error(to))
      } else {
        expect not move.is_heavy or counts.all(step => move.error(step) >= F64(count))
      }
    }
  }
}

test "hard-boiled loses nothing of a plain beat, whatever is played along with it" (seed: u16) {
  var groove = random_groove(seed).with_all_pins(false)
  beats = firm_beats(groove)
  for step in 0..groove_steps {
    if not beats.has(step) { groove.moments[step] = Moment {} }
  }

  for meter in odd_meters {
    expect refit.cook(groove, meter, :boiled).bar.filter(it => not it.is_rest())
      == beats.map(step => groove.moments[step])
  }
}

// A dropped step could have had this place, if the unpinned survivor next to it had been dropped.
data Contest { loser: Move, winner: Move, place: Int }

fn contests(groove: Groove, meter: Meter, recipe: Recipe) -> List<Contest> {
  all = moves(groove, meter, recipe)
  survivors = all.filter(move => move.to is not none)
  var found = List<Contest>()
  for loser in all.filter(move => move.to is none) {
    before = survivors.last_where(move => move.from < loser.from)
    after = survivors.first_where(move => move.from > loser.from)
    for neighbor in [before, after] {
      if neighbor is some(winner) and not winner.is_pinned and winner.to is some(place) {
        found.push(Contest { loser, winner, place })
      }
    }
  }

  found
}

fn Contest.was_loser_as_near(self) -> Bool { @loser.error(@place) <= @winner.error(@place) }

test "scrambled gives a place to the heavier hits, unless lighter ones are nearer" (seed: u16) {
  for meter in odd_meters {
    for contest in contests(random_groove(seed), meter, :scrambled) {
      (loser, winner) = (contest.loser, contest.winner)
      if contest.was_loser_as_near() { expect loser.weight <= winner.weight }

      // From within a step, twice the weight always wins.
      if loser.error(contest.place) <= 1.0 { expect loser.weight < 2 * winner.weight }
    }
  }
}

// Its lean toward the later count can make up for a little weight, but not for a quarter more.
// A light step is out of the contest, even if it outweighs one that's heavy for being on a beat.
test "hard-boiled gives a count to clearly heavier hits, unless lighter ones are nearer" (
  seed: u16,
) {
  for meter in odd_meters {
    half_count = F64(meter.signature.steps_per_count) / 2.0
    for contest in contests(random_groove(seed), meter, :boiled).filter(it => it.loser.is_heavy) {
      if contest.was_loser_as_near() and contest.loser.error(contest.place) <= half_count {
        expect 4 * contest.loser.weight < 5 * contest.winner.weight
      }
    }
  }
}

test "a lone hit always survives, and a pin doesn't change where it goes" {
  is_pinned = each(false, true)
  for from in 0..groove_steps {
    var groove = Groove {}
    groove.put(:spatula, from, Hit { accent: :soft, is_pinned })
    for meter in odd_meters {
      [sunny, scrambled, boiled] = Recipe.all.map(recipe => moves(groove, meter, recipe)[0])
        else panic("there are three recipes")
      expect sunny.to == if sunny.is_cut_off() { sunny.last_eighth() } else { sunny.same_place() }

      // Between two steps it takes the eighth note, and between two counts, the later one.
      expect scrambled.to == scrambled.free.min_by(step => (scrambled.error(step), step % 2))
      counts = boiled.free.filter(step => step % meter.signature.steps_per_count == 0)
      expect boiled.to == counts.min_by(step => (boiled.error(step), -step))
    }
  }
}

test "a hit is called kept, stretched or squeezed by how far into its group it lands" (
  seed: u16,
  recipe: Recipe,
  pick: u8,
) {
  (groove, meter) = (random_groove(seed), odd_meters[pick % odd_meters.size])
  for move in moves(groove, meter, recipe) {
    to = move.to else continue
    dish = plating.as_cooked(groove, refit.cook(groove, meter, recipe))
    for trip in journey.trace_all(groove, meter, dish) {
      if trip.from != move.from { continue }
      expect (trip.fate == :stretched) == (to > move.same_place())
      expect (trip.fate == :squeezed) == (to < move.same_place())
    }
  }
}

test "in 5/4, 7/4 and 9/4, only hard-boiled ever loses a hit or puts one out of place" (seed: u16) {
  for meter in odd_meters.filter(it => it.steps() >= 20) {
    for move in moves(random_groove(seed), meter, :sunny) { expect move.to == move.same_place() }
    for move in moves(random_groove(seed), meter, :scrambled) {
      expect move.to is some(to) and move.error(to) <= 0.5
    }
  }
}
