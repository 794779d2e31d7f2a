// The tools for seasoning the new bar, and what a tap on it does. views/advice.stet has the words.
import ../rules/groove { Accent, Step, Voice }
import ../rules/plating { Plating, Survivor }
import ../rules/platter { NoOddBar }
import ../rules/seasoning { Act, Objection }
import ../rules/steady
import ./counter
import ./history
import ./notices
import ./player

pub type Tool = move | drop | rescue | add(Accent)

// Until one is chosen, the new bar is only a picture.
pub var tool: Tool? = none

// A survivor that's being moved, or a dropped hit that's being rescued, and is waiting for a place.
pub type Held = survivor(Survivor) | dropped(Voice, Step)

pub var held: Held? = none

// The first two are the rules' refusals. A tool makes the others itself, before it asks for an act.
pub type Complaint =
  | objection(Objection)
  | no_odd_bar
  | no_dropped_hit_chosen
  | added_stroke_stays
  | no_survivor_on(Int)
  | nowhere_to_go(Held, before: Survivor?, after: Survivor?)

// Why the last thing that was tried was refused.
pub var complaint: Complaint? = none

pub live can_season = counter.outcome is :served(_) and not counter.order.way.meter.is_original()

pub live openings: List<Int> = if (@held, counter.outcome) is (some(hit), :served(dish)) {
  seasoning.openings(dish.plating, hit.from())
} else {
  []
}

pub fn Held.from(self) -> Step {
  match self {
    :survivor(hit) => hit.from
    :dropped(_, from) => from
  }
}

// What's held or refused belongs to one bar, just as it was.
task follow_the_bar {
  restart on counter.order

  let_go()
}

pub fn choose_tool(chosen: Tool?) {
  @tool = chosen
  let_go()
}

pub fn let_go() {
  @held = none
  @complaint = none
}

pub fn tap(voice: Voice, on: Int) {
  (some(chosen), :served(dish)) = (@tool, counter.outcome) else return
  if @held is some(hit) { return put_down(hit, on) }
  match chosen {
    :move => pick_up(dish.plating, voice, on)
    :rescue => @complaint = :no_dropped_hit_chosen
    :drop => drop(dish.plating, voice, on)
    :add(accent) => add(dish.plating, voice, on, accent)
  }
}

// A tap on a silent place takes the survivors on its step.
fn pick_up(bar: Plating, tapped: Voice, on: Int) {
  if bar.stroke(tapped, on) is not none {
    @complaint = :added_stroke_stays
    return
  }

  for voice in [tapped] + Voice.all.reversed() {
    from = bar.origin(voice, on) else continue
    return hold(bar, :survivor(Survivor { voice, from, on }), on)
  }

  @complaint = :no_survivor_on(on)
}

// Gives the step that the hit has rejoined, or else the first that it may be put on.
pub fn rescue(voice: Voice, from: Step) -> Int? {
  :served(dish) = counter.outcome else return none
  if seasoning.survivor_from(dish.plating, from) is some(mate) {
    attempt(:rescue(voice, from, mate.on))
    return mate.on
  }

  hold(dish.plating, :dropped(voice, from), none)
  @openings.first()
}

fn hold(bar: Plating, hit: Held, place: Int?) {
  let_go()
  if seasoning.openings(bar, hit.from()).any(to => to != place) {
    @held = hit
    return
  }

  (before, after) =
    (seasoning.survivor_before(bar, hit.from()), seasoning.survivor_after(bar, hit.from()))
  @complaint = :nowhere_to_go(hit, before, after)
}

fn put_down(hit: Held, to: Int) {
  match hit {
    :survivor(moving) => if to == moving.on { let_go() } else { attempt(:move(moving.from, to)) }
    :dropped(voice, from) => attempt(:rescue(voice, from, to))
  }
}

fn drop(bar: Plating, voice: Voice, on: Int) {
  attempt(
    if bar.origin(voice, on) is some(from) { :drop(voice, from) } else { :take_away(voice, on) }
  )
}

// As in the groove, a stroke that already has this accent is taken away.
fn add(bar: Plating, voice: Voice, on: Int, accent: Accent) {
  if bar.stroke(voice, on) == accent { return attempt(:take_away(voice, on)) }
  attempt(:add(voice, on, accent))
  if @complaint is none { player.audition(:stroke(voice, accent)) }
}

pub fn steady_spatula() {
  let_go()
  attempt(:steady_spatula)
  (none, :served(dish)) = (@complaint, counter.outcome) else return
  strays = steady.scrapes_between_eighths(dish.plating)
  if not strays.is_empty() { notices.pinned_scrapes_stay(strays) }
}

// After a refusal, whatever was held still is, so another place can be tried.
fn attempt(act: Act) {
  history.season(act) catch refusal {
    @complaint = match refusal {
      Objection(objection) => :objection(objection)
      NoOddBar(_) => :no_odd_bar
    }

    return
  }

  let_go()
}
