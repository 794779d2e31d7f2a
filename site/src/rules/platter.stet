// A groove with all of its seasoning, and the bar that's served for each way of cooking it.
//
// The cook finds `Landings` for the groove's steps, and builds a `Refit` from them. A `Plating`
// tells the same story hit by hit, so that seasoning can change it, and a `Dish` is a plating with
// the bar that it makes. A `Platter` keeps a plating for each seasoned bar. It serves a dish from
// that if it has one, and otherwise from a fresh refit.
import json { Json }
import ./groove { Groove, Voice, groove_steps, sound_alike }
import ./meter { Meter }
import ./plating { Dish, Plating }
import ./recipe { Recipe }
import ./refit { TooManyPins }
import ./seasoning { Act }

// Each way of cooking a groove gives a bar, which has its own seasoning.
pub data Way { meter: Meter, recipe: Recipe }

// A seasoned bar is kept whole, and not as changes to the cook's, since a pin can change his.
pub type Platter { pub readonly groove: Groove, pub readonly seasoned: Map<Way, Plating> = Map() }
  // This calls no spec function, so that it's also tested as a stored platter is read.
  claim every way, bar in @seasoned {
    way.meter.signature != :four_four and bar.is_sound(@groove, way.meter.steps())
  }

pub Way is Json
pub Platter is Json

pub fn Platter.new(take groove: Groove) -> Platter { Platter { groove } }

// Seasoning that comes from outside is taken only if it breaks no rule.
pub fn Platter.checked(take groove: Groove, take seasoned: Map<Way, Plating>) -> Platter? {
  claim (result is not none) == every way, bar in seasoned {
    way.meter.signature != :four_four and bar.keeps_the_rules(groove, way.meter.steps())
  }

  claim if result is some(platter) { platter.groove == groove and platter.seasoned == seasoned }

  for way, bar in seasoned {
    if way.meter.is_original() or not bar.is_sound(groove, way.meter.steps()) { return none }
  }

  Platter { groove, seasoned }
}

pub fn Platter.is_seasoned(self) -> Bool { @seasoned.size > 0 }

pub type Outcome = served(Dish) | refused(TooManyPins)

pub fn Outcome.dish(self) -> Dish? {
  if self is :served(dish) { dish } else { none }
}

pub fn Platter.outcome(self, way: Way) -> Outcome {
  // Whoever made it, a bar has the right steps and every pinned hit, and its survivors are in
  // order.
  claim if result is :served(dish) {
    dish.plating.keeps_the_rules(@groove, way.meter.steps()) and dish.is_true_to(@groove)
  }

  claim if @seasoned.get(way) is some(bar) {
    result is :served(dish) and dish.plating == bar
  } else {
    result == from_the_cook(@groove, way)
  }

  if @seasoned.get(way) is some(bar) { return :served(bar.serve(@groove)) }
  from_the_cook(@groove, way)
}

pub fn from_the_cook(groove: Groove, way: Way) -> Outcome {
  // It's this very order that's cooked, so all that `cook` promises is true of what's served.
  claim match result {
    :served(dish) => refit.cook(groove, way.meter, way.recipe) returns cooked
      and dish == plating.as_cooked(groove, cooked)
    :refused(why) => refit.cook(groove, way.meter, way.recipe) fails refusal and why == refusal
  }

  fresh = refit.cook(groove, way.meter, way.recipe) catch reason { return :refused(reason) }
  :served(plating.as_cooked(groove, fresh))
}

// There's no bar to season, since the meter is 4/4 or the refit is refused.
pub data NoOddBar {}

// Gives what the act would make of one bar, which is kept only if it isn't the cook's. It fails
// with NoOddBar, or with the act's own Objection.
pub fn Platter.with_act(self, way: Way, act: Act) -> Platter {
  claim succeeds
    == (way.meter.signature != :four_four
      and @outcome(way) is :served(dish)
      and seasoning.is_allowed(dish.plating, @groove, act))
  claim if succeeds { result.differs_only_in(way, self) }
  claim if succeeds {
    @outcome(way) is :served(before)
      and result.outcome(way) is :served(after)
      and seasoning.does_just_what_it_names(act, @groove, before.plating, after.plating)
      and result.seasoned.has(way) == (from_the_cook(@groove, way).dish()?.plating != after.plating)
  }

  if way.meter.is_original() { fail NoOddBar {} }
  :served(dish) = @outcome(way) else fail NoOddBar {}
  bar = seasoning.apply(dish.plating, @groove, act)
  if from_the_cook(@groove, way) is :served(cooks) and cooks.plating == bar {
    return @as_the_cook_made(way)
  }

  var next = self
  next.seasoned[way] = bar
  next
}

pub fn Platter.as_the_cook_made(self, way: Way) -> Platter {
  claim result.differs_only_in(way, self) and not result.seasoned.has(way)

  var next = self
  _ = next.seasoned.swap_remove(way)
  next
}

pub spec fn Platter.differs_only_in(self, way: Way, before: Platter) -> Bool {
  @groove == before.groove and every other: Way {
    other == way or @seasoned.get(other) == before.seasoned.get(other)
  }
}

// A seasoned bar outlasts an edit, unmoved, just when only pins changed and it has all that are
// pinned now.
pub fn Platter.with_groove(self, edited: Groove) -> Platter {
  spec only_pins_changed = every step in 0..groove_steps {
    every voice: Voice {
      edited.hit(voice, step)?.accent == @groove.hit(voice, step)?.accent
    }
  }

  claim result.groove == edited
  claim every way, bar in result.seasoned { @seasoned.get(way) == bar }
  claim every way, bar in @seasoned {
    result.seasoned.has(way)
      == (only_pins_changed and every step in 0..groove_steps {
        every voice: Voice {
          if edited.hit(voice, step)?.is_pinned == true { bar.place(voice, step) is not none }
        }
      })
  }

  if not sound_alike(edited.moments, @groove.moments) { return Platter(edited) }
  var seasoned = @seasoned
  seasoned.retain((_, bar) => bar.has_every_pin(edited))
  Platter { groove: edited, seasoned }
}
