// What the cook plays on each step, and which step comes next.
import ../rules/groove { Accent, Moment, Voice }
import ../rules/meter { Meter, Signature }
import ../rules/order { Order }
import ../rules/platter { Outcome }
import ./synth { Sound }

pub table Routine | label: Str {
  alternate       | "Alternate"
  old_only        | "Old bar"
  new_only        | "New bar"
}

pub type Side = old_bar | new_bar
pub data Position { side: Side, step: Size }

// One step of the performance.
pub data Cue { position: Position, moment: Moment, meter: Meter }

// Gives the step that follows `last`, or the first one. The order may have changed since `last`, so
// that its bar is now shorter or has been refused. Then there's only the old bar to play.
pub fn next_cue(last: Position?, routine: Routine, order: Order, outcome: Outcome) -> Cue {
  // The cook only ever plays what's in one of the two bars.
  claim match result.position.side {
    :old_bar => order.groove().moments.get(result.position.step) == result.moment
    :new_bar => outcome is :served(dish) and dish.bar.get(result.position.step) == result.moment
  }

  // A bar is played step by step to its end, and only then does one begin, from its first step.
  spec is_mid_bar = last is some(at) and at.step + 1 < steps_in(at.side, outcome)
  claim if is_mid_bar {
    last is some(at) and result.position.side == at.side and result.position.step == at.step + 1
  } else {
    result.position.step == 0
  }

  // The new bar begins just when it has been served and it's its turn.
  claim if not is_mid_bar {
    is_its_turn = routine == :new_only or (routine == :alternate and last?.side == :old_bar)
    (result.position.side == :new_bar) == (is_its_turn and steps_in(:new_bar, outcome) > 0)
  }

  // Each bar is counted in its own meter.
  claim match result.position.side {
    :old_bar => result.meter.signature == :four_four
    :new_bar => result.meter == order.way.meter
  }

  new_steps = if outcome is :served(dish) { dish.bar.size } else { 0 }
  position = next_position(last, routine, order.groove().moments.size, new_steps)
  if position.side == :new_bar and outcome is :served(dish) {
    return Cue { position, moment: dish.bar[position.step], meter: order.way.meter }
  }

  Cue {
    position,
    moment: order.groove().moments[position.step],
    meter: Signature.four_four.usual_meter(),
  }
}

spec fn steps_in(side: Side, outcome: Outcome) -> Int {
  match side {
    :old_bar => 16
    :new_bar => if outcome is :served(dish) { dish.bar.size } else { 0 }
  }
}

fn next_position(last: Position?, routine: Routine, old_steps: Size, new_steps: Size) -> Position {
  if last is some(at) {
    steps = if at.side == :old_bar { old_steps } else { new_steps }
    if at.step + 1 < steps { return Position { ..at, step: at.step + 1 } }
  }

  Position { side: if new_steps == 0 { :old_bar } else { next_side(routine, last?.side) }, step: 0 }
}

fn next_side(routine: Routine, finished: Side?) -> Side {
  match routine {
    :alternate => if finished == :old_bar { :new_bar } else { :old_bar }
    :old_only => :old_bar
    :new_only => :new_bar
  }
}

pub fn Cue.is_on_count(self) -> Bool { @position.step % @meter.signature.steps_per_count == 0 }

pub fn Cue.sounds(self, taps_the_count: Bool) -> List<Sound> {
  // The strokes are just the step's hits, each with its own accent.
  claim every voice: Voice {
    every accent: Accent {
      result.has(:stroke(voice, accent)) == (@moment.hit(voice)?.accent == accent)
    }
  }

  var sounds = @moment.hits().map(((voice, hit)) => Sound.stroke(voice, hit.accent))
  if taps_the_count and @is_on_count() {
    starts_group = @meter.groups().any(group => group.target.start == @position.step)
    sounds.push(if starts_group { :high_tap } else { :low_tap })
  }

  sounds
}
