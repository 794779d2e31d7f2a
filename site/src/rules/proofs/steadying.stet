// What Steady spatula does to the bar as it's heard, without going by how the act is done.
import ../groove { Groove, Hit, Voice, groove_steps }
import ../plating { Dish }
import ../platter { Platter, Way }
import ../seasoning

pub proof fn only_the_spatula_changes(start: Platter, way: Way) {
  claim if start.with_act(way, :steady_spatula) returns pressed {
    start.outcome(way) is :served(before)
      and pressed.outcome(way) is :served(after)
      and after.bar.size == before.bar.size
      and every step in 0..before.bar.size {
        every voice: Voice {
          after.bar[step].hit(voice) == steadied(before.bar[step].hit(voice), voice, step)
        }
      }
  }

  if start.with_act(way, :steady_spatula) returns pressed
      and start.outcome(way) is :served(before)
      and pressed.outcome(way) is :served(after) {
    prove every step in 0..before.bar.size {
      every voice: Voice {
        after.bar[step].hit(voice) == steadied(before.bar[step].hit(voice), voice, step)
      }
    } by {
      one_place_is_steadied(start.groove, before, after, voice, step)
    }
  }
}

// A refused act changes nothing, so two presses give the same bar as one.
pub proof fn a_second_press_is_refused(start: Platter, way: Way) {
  claim if start.with_act(way, :steady_spatula) returns pressed {
    pressed.with_act(way, :steady_spatula) fails _
  }
}

spec fn steadied(was: Hit?, voice: Voice, step: Int) -> Hit? {
  if voice != :spatula or was?.is_pinned == true { return was }
  if step % 2 == 0 { some(was else Hit { accent: :soft }) } else { none }
}

proof fn one_place_is_steadied(groove: Groove, before: Dish, after: Dish, voice: Voice, step: Int) {
  require before.is_true_to(groove) and before.plating.keeps_the_rules(groove, before.bar.size)
  require after.is_true_to(groove) and after.bar.size == before.bar.size
  require seasoning.does_just_what_it_names(:steady_spatula, groove, before.plating, after.plating)
  require 0 <= step < before.bar.size
  claim after.bar[step].hit(voice) == steadied(before.bar[step].hit(voice), voice, step)

  // No other hit takes the place of one that was dropped.
  if before.plating.origin(voice, step) is some(from) {
    if after.plating.place(voice, from) is none {
      prove every other in 0..groove_steps { after.plating.place(voice, other) != step }
    }
  }
}
