// The tools for seasoning the new bar, and what a tap on it does.
import ../rules/groove { Accent, Voice }
import ../rules/journey
import ../rules/plating { Plating }
import ../rules/seasoning { Act, Objection, Survivor }
import ./counter
import ./diner
import ./player

pub type Tool = drop | add(Accent)

// Until one is chosen, the new bar is only a picture.
pub var tool: Tool? = none

// Why the last thing that was tried was refused.
pub var complaint: Text? = none

pub live can_season = diner.outcome is :served(_) and not counter.order.meter.is_original()

// A complaint is about one bar, just as it was.
task follow_the_bar {
  restart on counter.order

  @complaint = none
}

pub fn choose_tool(chosen: Tool?) {
  @tool = chosen
  @complaint = none
}

pub fn tap(voice: Voice, on: Int) {
  (some(chosen), :served(dish)) = (@tool, diner.outcome) else return
  match chosen {
    :drop => drop(dish.plating, voice, on)
    :add(accent) => add(dish.plating, voice, on, accent)
  }
}

fn drop(bar: Plating, voice: Voice, on: Int) {
  attempt(
    if bar.origin(voice, on) is some(from) { :drop(voice, from) } else { :take_away(voice, on) }
  )
}

// As in the groove, a stroke that already has this accent is taken away.
fn add(bar: Plating, voice: Voice, on: Int, accent: Accent) {
  if bar.stroke(voice, on) == accent { return attempt(:take_away(voice, on)) }
  attempt(:add(voice, on, accent))
  if @complaint is none { player.audition(:stroke(voice, accent)) }
}

fn attempt(act: Act) {
  @complaint = none
  diner.season(act) catch objection { @complaint = explain(objection) }
}

fn explain(objection: Objection) -> Text {
  match objection {
    :pinned(hit) =>
      "The {name(hit)} is pinned, so it can't be dropped. Unpin it in your groove first."
    :in_the_way(hit) =>
      "The {name(hit)} is in the way. Hits keep their order, and nothing gets pushed along."
    :has_to_rejoin(hit) => "It has to rejoin the {name(hit)}, which came from the same step."
    :keeps_its_accent(hit) =>
      "The {name(hit)} is from your groove, so its accent can't be changed here."
    :nothing_there => "There's no stroke there."
    :outside_the_bar => "That's outside the bar."
    :no_odd_bar => "Only a bar that's served in an odd meter can be seasoned."
  }
}

// As in "shell crack on 4&".
pub fn name(hit: Survivor) -> Text { "{hit.voice.stroke.lower_ascii()} on {place_name(hit.on)}" }

pub fn place_name(step: Int) -> Text {
  journey.count_name(step, counter.order.meter.signature.steps_per_count)
}
