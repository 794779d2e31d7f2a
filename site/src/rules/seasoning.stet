// The acts by which a drummer changes a new bar by hand, and why one may be refused.
import ./groove { Accent, Groove, Step, Voice, groove_steps }
import ./plating { Plating, Survivor }
import ./steady

// A hit is `from` a step of the groove, and goes `to` or is `on` a step of the new bar.
pub type Act =
  | move(from: Step, to: Int)
  | drop(voice: Voice, from: Step)
  | rescue(voice: Voice, from: Step, to: Int)
  | add(voice: Voice, on: Int, accent: Accent)
  | take_away(voice: Voice, on: Int)
  | steady_spatula

pub type Objection =
  | pinned(Survivor)
  | in_the_way(Survivor)
  | has_to_rejoin(Survivor)
  | keeps_its_accent(Survivor)
  | nothing_to_steady(steady.Reason)
  | nothing_there
  | outside_the_bar

pub fn apply(plating: Plating, groove: Groove, act: Act) -> Plating {
  proved require plating.keeps_the_rules(groove, plating.added.size)
  claim succeeds == is_allowed(plating, groove, act)
  claim if succeeds { result.keeps_the_rules(groove, plating.added.size) }
  claim if succeeds { does_just_what_it_names(act, groove, plating, result) }
  claim if fails objection { is_fair(objection, plating, groove, act) }
  claim if succeeds and act == :steady_spatula { steady.is_steady_but_for_pins(result, groove) }

  var next = plating
  match act {
    :move(from, to) => move(edit next, from, to)
    :drop(voice, from) => drop(edit next, groove, voice, from)
    :rescue(voice, from, to) => rescue(edit next, groove, voice, from, to)
    :add(voice, on, accent) => add(edit next, voice, on, accent)
    :take_away(voice, on) => take_away(edit next, voice, on)
    :steady_spatula => {
      next = steady.apply(plating, groove) catch reason { fail Objection.nothing_to_steady(reason) }
    }
  }

  next
}

fn move(edit plating: Plating, from: Step, to: Int) {
  proved require plating.is_in_order()

  if survivor_from(plating, from) is none { fail Objection.nothing_there }
  check_room(plating, from, to)
  for index, voice in Voice.all {
    invariant has_moved_lanes(old plating, plating, from, to, index)

    if plating.place(voice, from) is not none { land(edit plating, voice, from, to) }
  }
}

fn drop(edit plating: Plating, groove: Groove, voice: Voice, from: Step) {
  on = plating.place(voice, from) else fail Objection.nothing_there
  if groove.hit(voice, from)?.is_pinned == true {
    fail Objection.pinned(Survivor { voice, from, on })
  }

  plating.places[from][Int(voice)] = none
}

fn rescue(edit plating: Plating, groove: Groove, voice: Voice, from: Step, to: Int) {
  proved require plating.is_in_order()

  if groove.hit(voice, from) is none or plating.place(voice, from) is not none {
    fail Objection.nothing_there
  }

  if survivor_from(plating, from) is some(mate) and mate.on != to {
    fail Objection.has_to_rejoin(mate)
  }

  check_room(plating, from, to)
  land(edit plating, voice, from, to)
}

fn add(edit plating: Plating, voice: Voice, on: Int, accent: Accent) {
  if not 0 <= on < plating.steps() { fail Objection.outside_the_bar }
  if plating.origin(voice, on) is some(from) {
    fail Objection.keeps_its_accent(Survivor { voice, from, on })
  }

  plating.added[on][Int(voice)] = accent
}

fn take_away(edit plating: Plating, voice: Voice, on: Int) {
  if plating.stroke(voice, on) is none { fail Objection.nothing_there }
  plating.added[on][Int(voice)] = none
}

// A hit that lands on an added stroke replaces it.
fn land(edit plating: Plating, voice: Voice, from: Step, to: Int) {
  plating.places[from][Int(voice)] = to
  plating.added[to][Int(voice)] = none
}

fn check_room(plating: Plating, from: Step, to: Int) {
  proved require plating.is_in_order()
  claim succeeds == has_room(plating, from, to)
  claim if fails objection {
    objection == :outside_the_bar
      or (objection is :in_the_way(hit)
        and plating.has(hit)
        and is_in_the_way(hit.from, hit.on, from, to))
  }

  if not 0 <= to < plating.steps() { fail Objection.outside_the_bar }
  if survivor_before(plating, from) is some(before) and to <= before.on {
    fail Objection.in_the_way(before)
  }

  if survivor_after(plating, from) is some(after) and to >= after.on {
    fail Objection.in_the_way(after)
  }
}

// The steps of the new bar that this step of the groove may be put on.
pub fn openings(plating: Plating, from: Step) -> List<Int> {
  claim if plating.is_in_order() {
    every to: Int { result.has(to) == has_room(plating, from, to) }
  }

  (before, after) = (survivor_before(plating, from), survivor_after(plating, from))
  List
    .filled_by(plating.steps(), to => Int(to))
    .filter(to => (before?.on else -1) < to < (after?.on else plating.steps()))
}

// One hit stands for all that survive from a step. It's the one in the lowest lane, since a drummer
// finds a place by its drums sooner than by its cymbals.
pub fn survivor_from(plating: Plating, from: Step) -> Survivor? {
  claim if result is some(hit) {
    hit.from == from and plating.has(hit)
  } else {
    every voice: Voice { plating.place(voice, from) is none }
  }

  voice = try Voice.all.last_where(voice => plating.place(voice, from) is not none)
  Survivor { voice, from, on: try plating.place(voice, from) }
}

pub fn survivor_before(plating: Plating, from: Step) -> Survivor? {
  claim if result is some(hit) { hit.from < from and plating.has(hit) }
  claim every step in ((result?.from else -1) + 1)..from {
    every voice: Voice { plating.place(voice, step) is none }
  }

  for earlier in reverse 0..from {
    if survivor_from(plating, earlier) is some(found) { return found }
  }

  none
}

pub fn survivor_after(plating: Plating, from: Step) -> Survivor? {
  claim if result is some(hit) { hit.from > from and plating.has(hit) }
  claim every step in (from + 1)..(result?.from else groove_steps) {
    every voice: Voice { plating.place(voice, step) is none }
  }

  for later in (from + 1)..groove_steps {
    if survivor_from(plating, later) is some(found) { return found }
  }

  none
}

pub spec fn is_allowed(plating: Plating, groove: Groove, act: Act) -> Bool {
  match act {
    :move(from, to) => has_room(plating, from, to)
      and any voice: Voice { plating.place(voice, from) is not none }
    :drop(voice, from) =>
      plating.place(voice, from) is not none and groove.hit(voice, from)?.is_pinned == false
    :rescue(voice, from, to) => groove.hit(voice, from) is not none
      and plating.place(voice, from) is none
      and has_room(plating, from, to)
      and every mate: Voice {
        plating.place(mate, from) is none or plating.place(mate, from) == to
      }
    :add(voice, on, _) => 0 <= on < plating.added.size
      and every from in 0..groove_steps { plating.place(voice, from) != on }
    :take_away(voice, on) => plating.stroke(voice, on) is not none
    :steady_spatula => not steady.is_steady_but_for_pins(plating, groove)
  }
}

// Only survivors are ever in the way.
spec fn has_room(plating: Plating, from: Step, to: Int) -> Bool {
  0 <= to < plating.added.size and every other in 0..groove_steps {
    every voice: Voice {
      if plating.place(voice, other) is some(on) { not is_in_the_way(other, on, from, to) }
    }
  }
}

spec fn is_in_the_way(other: Int, on: Int, from: Int, to: Int) -> Bool {
  (other < from and on >= to) or (other > from and on <= to)
}

// Every other hit and added stroke stays as it was, but for a stroke that a hit lands on.
pub spec fn does_just_what_it_names(
  act: Act,
  groove: Groove,
  before: Plating,
  after: Plating,
) -> Bool {
  (every step in 0..groove_steps {
    every lane: Voice {
      was = before.place(lane, step)
      after.place(lane, step) == match act {
        :move(from, to) if step == from and was is not none => some(to)
        :drop(voice, from) if lane == voice and step == from => none
        :rescue(voice, from, to) if lane == voice and step == from => some(to)
        :steady_spatula => steady.place_after(before, groove, lane, step)
        else => was
      }
    }
  })
    and every step in 0..before.added.size {
      every lane: Voice {
        after.stroke(lane, step) == match act {
          :move(from, to) if step == to and before.place(lane, from) is not none => none
          :rescue(voice, _, to) if lane == voice and step == to => none
          :add(voice, on, accent) if lane == voice and step == on => some(accent)
          :take_away(voice, on) if lane == voice and step == on => none
          :steady_spatula => steady.stroke_after(before, lane, step)
          else => before.stroke(lane, step)
        }
      }
    }
}

// The hit that a refusal names is where it's said to be, and really is the cause.
spec fn is_fair(objection: Objection, plating: Plating, groove: Groove, act: Act) -> Bool {
  match objection {
    :pinned(hit) => plating.has(hit)
      and act == :drop(hit.voice, hit.from)
      and groove.hit(hit.voice, hit.from)?.is_pinned == true
    :in_the_way(hit) => plating.has(hit)
      and act is :move(from, to) | :rescue(_, from, to)
      and is_in_the_way(hit.from, hit.on, from, to)
    :has_to_rejoin(hit) =>
      plating.has(hit) and act is :rescue(_, from, to) and hit.from == from and hit.on != to
    :keeps_its_accent(hit) =>
      plating.has(hit) and act is :add(voice, on, _) and hit.voice == voice and hit.on == on
    :nothing_to_steady(reason) => act == :steady_spatula and steady.is_fair(reason, plating, groove)
    :nothing_there | :outside_the_bar => true
  }
}

// A move is partly done. The hits in so many lanes have landed, and all else is as it was.
spec fn has_moved_lanes(before: Plating, after: Plating, from: Step, to: Int, lanes: Int) -> Bool {
  after.added.size == before.added.size and every voice: Voice {
    has_moved = Int(voice) < lanes and before.place(voice, from) is not none
    (every step in 0..groove_steps {
      after.place(voice, step)
        == if has_moved and step == from { some(to) } else { before.place(voice, step) }
    })
      and every step in 0..before.added.size {
        after.stroke(voice, step)
          == if has_moved and step == to { none } else { before.stroke(voice, step) }
      }
  }
}
