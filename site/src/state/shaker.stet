// The tools for seasoning the new bar, and what a tap on it does.
import widgets/toasts
import ../rules/groove { Accent, Step, Voice }
import ../rules/journey
import ../rules/plating { Plating, Survivor }
import ../rules/platter { NoOddBar }
import ../rules/seasoning { Act, Objection }
import ../rules/steady
import ./counter
import ./history
import ./player

pub type Tool = move | drop | rescue | add(Accent)

// Until one is chosen, the new bar is only a picture.
pub var tool: Tool? = none

// A survivor that's being moved, or a dropped hit that's being rescued, and is waiting for a place.
pub type Held = survivor(Survivor) | dropped(Voice, Step)

pub var held: Held? = none

// Why the last thing that was tried was refused.
pub var complaint: Text? = none

pub live can_season = counter.outcome is :served(_) and not counter.order.meter.is_original()

pub live openings: List<Int> = if (@held, counter.outcome) is (some(hit), :served(dish)) {
  seasoning.openings(dish.plating, hit.from())
} else {
  []
}

pub fn Held.from(self) -> Step {
  match self {
    :survivor(hit) => hit.from
    :dropped(_, from) => from
  }
}

pub fn Held.name(self) -> Text {
  match self {
    :survivor(hit) => name(hit)
    :dropped(voice, from) => "{voice.stroke.lower_ascii()} from {journey.count_name(from)}"
  }
}

// What's held or refused belongs to one bar, just as it was.
task follow_the_bar {
  restart on counter.order

  let_go()
}

pub fn choose_tool(chosen: Tool?) {
  @tool = chosen
  let_go()
}

pub fn let_go() {
  @held = none
  @complaint = none
}

pub fn tap(voice: Voice, on: Int) {
  (some(chosen), :served(dish)) = (@tool, counter.outcome) else return
  if @held is some(hit) { return put_down(hit, on) }
  match chosen {
    :move => pick_up(dish.plating, voice, on)
    :rescue => @complaint = "First choose a dropped hit to rescue."
    :drop => drop(dish.plating, voice, on)
    :add(accent) => add(dish.plating, voice, on, accent)
  }
}

// A tap on a silent place takes the survivors on its step.
fn pick_up(bar: Plating, tapped: Voice, on: Int) {
  if bar.stroke(tapped, on) is not none {
    @complaint = "An added stroke stays on its step. Take it away, and add another."
    return
  }

  for voice in [tapped] + Voice.all.reversed() {
    from = bar.origin(voice, on) else continue
    return hold(bar, :survivor(Survivor { voice, from, on }), on)
  }

  @complaint = "No hit of your groove is on {place_name(on)}."
}

// Gives the step that the hit has rejoined, or else the first that it may be put on.
pub fn rescue(voice: Voice, from: Step) -> Int? {
  :served(dish) = counter.outcome else return none
  if seasoning.survivor_from(dish.plating, from) is some(mate) {
    attempt(:rescue(voice, from, mate.on))
    return mate.on
  }

  hold(dish.plating, :dropped(voice, from), none)
  @openings.first()
}

fn hold(bar: Plating, hit: Held, place: Int?) {
  let_go()
  if seasoning.openings(bar, hit.from()).any(to => to != place) {
    @held = hit
    return
  }

  before = seasoning.survivor_before(bar, hit.from()).map(name) else "start of the bar"
  after = seasoning.survivor_after(bar, hit.from()).map(name) else "end of the bar"
  @complaint = "The {hit.name()} has nowhere to go, between the {before} and the {after}."
}

fn put_down(hit: Held, to: Int) {
  match hit {
    :survivor(moving) => if to == moving.on { let_go() } else { attempt(:move(moving.from, to)) }
    :dropped(voice, from) => attempt(:rescue(voice, from, to))
  }
}

fn drop(bar: Plating, voice: Voice, on: Int) {
  attempt(
    if bar.origin(voice, on) is some(from) { :drop(voice, from) } else { :take_away(voice, on) }
  )
}

// As in the groove, a stroke that already has this accent is taken away.
fn add(bar: Plating, voice: Voice, on: Int, accent: Accent) {
  if bar.stroke(voice, on) == accent { return attempt(:take_away(voice, on)) }
  attempt(:add(voice, on, accent))
  if @complaint is none { player.audition(:stroke(voice, accent)) }
}

pub fn steady_spatula() {
  let_go()
  attempt(:steady_spatula)
  (none, :served(dish)) = (@complaint, counter.outcome) else return
  places = steady.scrapes_between_eighths(dish.plating).map(hit => place_name(hit.on))
  if places.is_empty() { return }
  toasts.show(
    "A pinned scrape is never dropped, so the spatula still plays on {places.join(", ")}.",
    kind: :warning,
    duration: 8s,
  )
}

// After a refusal, whatever was held still is, so another place can be tried.
fn attempt(act: Act) {
  history.season(act) catch refusal {
    @complaint = match refusal {
      Objection(objection) => explain(objection)
      NoOddBar(_) => "Only a bar that's served in an odd meter can be seasoned."
    }

    return
  }

  let_go()
}

fn explain(objection: Objection) -> Text {
  match objection {
    :pinned(hit) | :nothing_to_steady(:pinned(hit)) =>
      "The {name(hit)} is pinned, so it can't be dropped. Unpin it in your groove first."
    :in_the_way(hit) =>
      "The {name(hit)} is in the way. Hits keep their order, and nothing gets pushed along."
    :has_to_rejoin(hit) => "It has to rejoin the {name(hit)}, which came from the same step."
    :keeps_its_accent(hit) =>
      "The {name(hit)} is from your groove, so its accent can't be changed here."
    :nothing_to_steady(:steady_already) => "The spatula is steady already."
    :nothing_there => "There's no stroke there."
    :outside_the_bar => "That's outside the bar."
  }
}

// As in "shell crack on 4&".
fn name(hit: Survivor) -> Text { "{hit.voice.stroke.lower_ascii()} on {place_name(hit.on)}" }

pub fn place_name(step: Int) -> Text {
  journey.count_name(step, counter.order.meter.signature.steps_per_count)
}
