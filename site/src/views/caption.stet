// A line under the board, which tells the story of the hit that's pointed at.
import ../rules/journey { Journey }
import ../rules/meter { Meter }
import ../rules/weight
import ../state/counter
import ../state/pointing

pub view Caption() {
  <p class="caption">
    if counter.journeys.first_where(it => it.id() == pointing.place) is some(trip) {
      <b>{story(trip, counter.order.way.meter, counter.order.is_seasoned())}</b>
    } else if counter.order.is_seasoned() {
      "You've seasoned this bar. An × is a dropped hit, and a dashed ring is an added stroke."
    } else if counter.order.groove().is_empty() {
      "The griddle is bare. Tap some steps above, or pick one of today's specials."
    } else if counter.outcome is :refused(_) {
      "Choose Pin and tap a pinned hit to unpin it. A step is free once none of its hits is pinned."
    } else if counter.order.way.meter.is_original() {
      "Back in four, with every hit just where you left it."
    } else {
      "Heavier hits have thicker lines. An × is a dropped hit, and a dashed ring is a scrape added to keep time."
    }
  </p>
}

fn story(trip: Journey, meter: Meter, is_seasoned: Bool) -> Text {
  role = weight.role(trip.voice, trip.from)
  weighing = "{trip.voice.stroke} on {journey.count_name(trip.from)}: "
    + "a {trip.hit.accent.name} {role.name}, weight {trip.weight()}."
  fate = trip.fate else return weighing

  // A pin on a dropped hit would cost a seasoned bar its seasoning.
  remedy = if is_seasoned { "Rescue it to bring it back." } else { "Pin it to keep it." }
  to = trip.to else return "{weighing} It was dropped. {remedy}"
  landing = journey.count_name(to, meter.signature.steps_per_count)
  "{weighing} It was {fate.name}, and lands on {landing}."
}
