// The lines between the two bars, which show where each hit went.
import ../rules/journey { Journey }
import ../rules/meter { Group }
import ../state/counter
import ../state/player
import ../state/pointing
import ./scale { Scale }

// A dropped hit's line gets this far down.
const drop_depth = 36

pub view Lines(scale: Scale) {
  <div class="lines">
    <svg viewBox="0 0 100 100" preserveAspectRatio="none" aria-hidden="true">
      for index, group in counter.order.way.meter.groups() key index {
        <path class="ribbon" d={ribbon(group, scale)}/>
      }
      for trip in counter.journeys key trip.id() {
        fate = trip.fate else continue
        <path
          class="line voice-{trip.voice.name} {fate.name}"
          class.lit={is_lit(trip)}
          d={line(trip, scale)}
          stroke-width={1.25 + F64(trip.weight()) / 4.0}
        />
      }
    </svg>
    // The drawing is stretched to fit, which would bend these out of shape if they were in it.
    for trip in counter.journeys if trip.to is none key trip.id() {
      <span
        class="cross voice-{trip.voice.name}"
        aria-hidden="true"
        style.left="{across(trip, trip.from, scale.old_step)}%"
        style.top="{drop_depth}%"
      >
        "×"
      </span>
    }
  </div>
}

fn is_lit(trip: Journey) -> Bool {
  trip.id() == pointing.place
    or player.is_at(:old_bar, trip.from)
    or player.is_at(:new_bar, trip.to)
}

// Each voice has its own track within a step, so that hits that travel together can all be seen.
fn across(trip: Journey, step: Int, step_width: F64) -> F64 {
  ((F64(step) + 0.26 + 0.16 * F64(Int(trip.voice))) * step_width).round_to(2)
}

fn line(trip: Journey, scale: Scale) -> Text {
  top = across(trip, trip.from, scale.old_step)
  to = trip.to else return "M {top} 0 V {drop_depth}"
  bottom = across(trip, to, scale.new_step)
  "M {top} 0 C {top} 50 {bottom} 50 {bottom} 100"
}

// The band from a group's beats in the old bar to its plate in the new one.
fn ribbon(group: Group, scale: Scale) -> Text {
  gap = 0.3
  (top_left, top_right) =
    (scale.old_span(group.source.start) + gap, scale.old_span(group.source.end()) - gap)
  (left, right) =
    (scale.new_span(group.target.start) + gap, scale.new_span(group.target.end()) - gap)
  "M {top_left} 0 C {top_left} 50 {left} 50 {left} 100"
    + " H {right} C {right} 50 {top_right} 50 {top_right} 0 Z"
}
