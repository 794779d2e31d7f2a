// How a new bar is put together, whether by the cook or by hand: where each hit of the groove
// lands, and which strokes are added.
import json { Json }
import ./groove { Accent, Groove, Hit, Moment, Step, Voice, groove_steps }
import ./refit { Refit }

// `places` has a row for each step of the groove, and `added` has one for each step of the new bar.
// A row has an item for each voice.
pub data Plating { places: [[Int?; 4]; groove_steps], added: List<[Accent?; 4]> }

pub Plating is Json

pub fn Plating.steps(self) -> Size { @added.size }

// Gives none for a hit that was dropped, and for a rest.
pub fn Plating.place(self, voice: Voice, from: Step) -> Int? { @places[from][Int(voice)] }

pub fn Plating.stroke(self, voice: Voice, step: Int) -> Accent? {
  row = try @added.get(step)
  row[Int(voice)]
}

// The step of the groove whose hit in this voice landed here.
pub fn Plating.origin(self, voice: Voice, step: Int) -> Step? {
  claim if result is some(from) {
    @place(voice, from) == step
  } else {
    every from in 0..groove_steps { @place(voice, from) != step }
  }

  for from in 0..groove_steps {
    if @place(voice, from) == step { return from }
  }

  none
}

// A hit that's `from` a step of the groove, and is `on` a step of the new bar.
pub data Survivor { voice: Voice, from: Step, on: Int }

pub spec fn Plating.has(self, hit: Survivor) -> Bool { @place(hit.voice, hit.from) == hit.on }

pub fn Plating.has_every_pin(self, groove: Groove) -> Bool {
  claim result == every from in 0..groove_steps {
    every voice: Voice {
      if groove.hit(voice, from)?.is_pinned == true { @place(voice, from) is not none }
    }
  }

  for from in 0..groove_steps {
    for voice in Voice.all {
      if groove.hit(voice, from)?.is_pinned == true and @place(voice, from) is none { return false }
    }
  }

  true
}

pub fn Plating.is_sound(self, groove: Groove, steps: Int) -> Bool {
  claim result == @keeps_the_rules(groove, steps)

  if @steps() != steps or not @has_every_pin(groove) { return false }
  for from in 0..groove_steps {
    invariant every done in 0..from {
      every lane: Voice {
        if @place(lane, done) is some(to) { @follows_the_earlier_hits(done, to) }
      }
    }

    for index, voice in Voice.all {
      invariant every lane: Voice {
        if Int(lane) < index and @place(lane, from) is some(to) {
          @follows_the_earlier_hits(from, to)
        }
      }

      to = @place(voice, from) else continue
      if groove.hit(voice, from) is none or @stroke(voice, to) is not none { return false }
      if not 0 <= to < steps or not @follows_the_earlier_hits(from, to) { return false }
    }
  }

  true
}

fn Plating.follows_the_earlier_hits(self, from: Step, to: Int) -> Bool {
  claim result == every earlier in 0..=from {
    every voice: Voice {
      if @place(voice, earlier) is some(on) {
        if earlier == from { on == to } else { on < to }
      }
    }
  }

  for earlier in 0..=from {
    for voice in Voice.all {
      on = @place(voice, earlier) else continue
      if (earlier == from and on != to) or (earlier < from and on >= to) { return false }
    }
  }

  true
}

// What has to hold of any new bar, however it was made.
pub spec fn Plating.keeps_the_rules(self, groove: Groove, steps: Int) -> Bool {
  @added.size == steps and @is_in_order() and every from in 0..groove_steps {
    every voice: Voice {
      if @place(voice, from) is some(to) {
        groove.hit(voice, from) is not none and 0 <= to < steps and @stroke(voice, to) is none
      } else {
        groove.hit(voice, from)?.is_pinned != true
      }
    }
  }
}

// Survivors keep their order. Two steps are never merged, and one is never split.
pub spec fn Plating.is_in_order(self) -> Bool {
  every later in 0..groove_steps {
    every earlier in 0..=later {
      every one: Voice {
        every other: Voice {
          if @place(one, earlier) is some(first) and @place(other, later) is some(second) {
            if earlier == later { first == second } else { first < second }
          }
        }
      }
    }
  }
}

// The bar that's served, with the story of how it was put together.
pub data Dish { bar: List<Moment>, plating: Plating }

// Each survivor is in the bar, unchanged, where the plating says. All else is the added strokes.
pub spec fn Dish.is_true_to(self, groove: Groove) -> Bool {
  @bar.size == @plating.added.size
    and (every from in 0..groove_steps {
      every voice: Voice {
        if @plating.place(voice, from) is some(to) {
          @bar.get(to)?.hit(voice) == groove.hit(voice, from)
        }
      }
    })
    and every step, moment in @bar {
      every voice: Voice {
        if every from in 0..groove_steps { @plating.place(voice, from) != step } {
          moment.hit(voice) == @plating.stroke(voice, step).map(accent => Hit { accent })
        }
      }
    }
}

pub fn Plating.serve(self, groove: Groove) -> Dish {
  proved require @keeps_the_rules(groove, @added.size)
  claim result.plating == self and result.is_true_to(groove)

  bar = List.filled_by(@steps(), step => Moment {
    lanes: by_voice(voice => @hit(groove, voice, step)),
  })

  Dish { bar, plating: self }
}

fn Plating.hit(self, groove: Groove, voice: Voice, step: Int) -> Hit? {
  if @origin(voice, step) is some(from) { return groove.hit(voice, from) }
  @stroke(voice, step).map(accent => Hit { accent })
}

// The cook moves or drops whole steps, and adds strokes only on the steps that are left free.
pub fn as_cooked(groove: Groove, refit: Refit) -> Dish {
  claim result.bar == refit.bar and result.plating.added.size == refit.bar.size
  claim every from in 0..groove_steps {
    every voice: Voice {
      result.plating.place(voice, from)
        == if groove.hit(voice, from) is none { none } else { refit.landings[from] }
    }
  }

  claim every step, moment in refit.bar {
    every voice: Voice {
      result.plating.stroke(voice, step)
        == if refit.landings.has(step) { none } else { moment.hit(voice)?.accent }
    }
  }

  var places: [[Int?; 4]; groove_steps] = [[none; 4]; groove_steps]
  for from, moment in groove.moments {
    places[from] =
      by_voice(voice => if moment.hit(voice) is none { none } else { refit.landings[from] })
  }

  added = List.filled_by(refit.bar.size, step => by_voice(voice => if refit.landings.has(step) {
    none
  } else {
    refit.bar[step].hit(voice)?.accent
  }))

  Dish { bar: refit.bar, plating: Plating { places, added } }
}

fn by_voice<T>(item: fn(Voice) -> T) -> [T; 4] {
  [item(:bell), item(:spatula), item(:shell), item(:toaster)]
}
