// The line of words under the new bar, which says why something was refused, or what to do next.
import ../rules/journey
import ../rules/plating { Survivor }
import ../rules/seasoning { Objection }
import ../state/counter
import ../state/shaker { Complaint, Held }

pub fn text() -> Text {
  if shaker.complaint is some(complaint) { explain(complaint) } else { next_step() }
}

fn next_step() -> Text {
  if not shaker.can_season {
    return "4/4 is always your own bar, so it can't be seasoned."
  }

  if (shaker.held, shaker.openings.first(), shaker.openings.last())
      is (some(hit), some(first), some(last)) {
    (start, end) = (counter.place_name(first), counter.place_name(last))
    room = if first == last { "only on {start}" } else { "on any step from {start} to {end}" }
    return "The {held_name(hit)} can go {room}. Tap a yellow step."
  }

  match shaker.tool {
    none => "Nearly right? Choose a tool, and change the new bar by hand."
    some(:move) => "Tap a hit in the new bar, and then its new step. Hits on one step go together."
    some(:rescue) if counter.journeys.all(trip => trip.fate != :dropped) =>
      "No hit has been dropped."
    some(:rescue) => "Choose a dropped hit to bring back."
    some(:drop) => "Tap a hit to drop it, or an added stroke to take it away."
    some(:add(_)) =>
      "Tap a silent place to add a stroke. Tap an added one to change it or take it away."
  }
}

fn explain(complaint: Complaint) -> Text {
  match complaint {
    :objection(objection) => explain_objection(objection)
    :no_odd_bar => "Only a bar that's served in an odd meter can be seasoned."
    :no_dropped_hit_chosen => "First choose a dropped hit to rescue."
    :added_stroke_stays => "An added stroke stays on its step. Take it away, and add another."
    :no_survivor_on(step) => "No hit of your groove is on {counter.place_name(step)}."
    :nowhere_to_go(hit, before, after) => {
      (start, end) =
        (before.map(name) else "start of the bar", after.map(name) else "end of the bar")
      "The {held_name(hit)} has nowhere to go, between the {start} and the {end}."
    }
  }
}

fn explain_objection(objection: Objection) -> Text {
  match objection {
    :pinned(hit) | :nothing_to_steady(:pinned(hit)) =>
      "The {name(hit)} is pinned, so it can't be dropped. Unpin it in your groove first."
    :in_the_way(hit) =>
      "The {name(hit)} is in the way. Hits keep their order, and nothing gets pushed along."
    :has_to_rejoin(hit) => "It has to rejoin the {name(hit)}, which came from the same step."
    :keeps_its_accent(hit) =>
      "The {name(hit)} is from your groove, so its accent can't be changed here."
    :nothing_to_steady(:steady_already) => "The spatula is steady already."
    :nothing_there => "There's no stroke there."
    :outside_the_bar => "That's outside the bar."
  }
}

// As in "shell crack on 4&".
fn name(hit: Survivor) -> Text {
  "{hit.voice.stroke.lower_ascii()} on {counter.place_name(hit.on)}"
}

fn held_name(held: Held) -> Text {
  match held {
    :survivor(hit) => name(hit)
    :dropped(voice, from) => "{voice.stroke.lower_ascii()} from {journey.count_name(from)}"
  }
}
