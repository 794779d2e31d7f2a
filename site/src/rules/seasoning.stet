// The acts by which a drummer changes a new bar by hand, and why one may be refused.
import ./groove { Accent, Groove, Step, Voice, groove_steps }
import ./plating { Plating }

// A hit is `from` a step of the groove, and goes `to` or is `on` a step of the new bar.
pub type Act =
  | move(from: Step, to: Int)
  | drop(voice: Voice, from: Step)
  | rescue(voice: Voice, from: Step, to: Int)
  | add(voice: Voice, on: Int, accent: Accent)
  | take_away(voice: Voice, on: Int)
  | steady_spatula

pub data Survivor { voice: Voice, from: Step, on: Int }

pub type Objection =
  | pinned(Survivor)
  | in_the_way(Survivor)
  | has_to_rejoin(Survivor)
  | keeps_its_accent(Survivor)
  | steady_already
  | nothing_there
  | outside_the_bar
  | no_odd_bar

pub fn apply(plating: Plating, groove: Groove, act: Act) -> Plating {
  proved require plating.keeps_the_rules(groove, plating.added.size)
  claim succeeds == is_allowed(plating, groove, act)
  claim if succeeds { result.keeps_the_rules(groove, plating.added.size) }
  claim if succeeds { does_just_what_it_names(act, groove, plating, result) }
  claim if fails objection { is_fair(objection, plating, groove, act) }
  claim if succeeds and act == :steady_spatula { is_steady_but_for_pins(result, groove) }

  var next = plating
  match act {
    :move(from, to) => {
      if survivor_from(plating, from) is none { fail Objection.nothing_there }
      check_room(plating, from, to)
      for index, voice in Voice.all {
        invariant every step in 0..groove_steps {
          every lane: Voice {
            was = plating.place(lane, step)
            next.place(lane, step)
              == if step == from and Int(lane) < index and was is not none { some(to) } else { was }
          }
        }

        invariant every step in 0..plating.added.size {
          every lane: Voice {
            next.stroke(lane, step)
              == if step == to and Int(lane) < index and plating.place(lane, from) is not none {
                none
              } else {
                plating.stroke(lane, step)
              }
          }
        }

        if plating.place(voice, from) is not none { land(edit next, voice, from, to) }
      }
    }
    :drop(voice, from) => {
      on = plating.place(voice, from) else fail Objection.nothing_there
      if groove.hit(voice, from)?.is_pinned == true {
        fail Objection.pinned(Survivor { voice, from, on })
      }

      next.places[from][Int(voice)] = none
    }
    :rescue(voice, from, to) => {
      if groove.hit(voice, from) is none or plating.place(voice, from) is not none {
        fail Objection.nothing_there
      }

      if survivor_from(plating, from) is some(mate) and mate.on != to {
        fail Objection.has_to_rejoin(mate)
      }

      check_room(plating, from, to)
      land(edit next, voice, from, to)
    }
    :add(voice, on, accent) => {
      if not 0 <= on < plating.steps() { fail Objection.outside_the_bar }
      if plating.origin(voice, on) is some(from) {
        fail Objection.keeps_its_accent(Survivor { voice, from, on })
      }

      next.added[on][Int(voice)] = accent
    }
    :take_away(voice, on) => {
      if plating.stroke(voice, on) is none { fail Objection.nothing_there }
      next.added[on][Int(voice)] = none
    }
    :steady_spatula => {
      next = with_steady_spatula(plating, groove)
      if next == plating {
        stray = scrapes_between_eighths(plating).first() else fail Objection.steady_already
        fail Objection.pinned(stray)
      }
    }
  }

  next
}

// A step is a sixteenth note in every meter.
fn is_eighth(step: Int) -> Bool { step % 2 == 0 }

// A pinned hit always survives, so a pinned scrape stays even between the eighth notes.
fn with_steady_spatula(plating: Plating, groove: Groove) -> Plating {
  var next = plating
  for from in 0..groove_steps {
    on = plating.place(:spatula, from) else continue
    if not is_eighth(on) and groove.hit(:spatula, from)?.is_pinned != true {
      next.places[from][Int(Voice.spatula)] = none
    }
  }

  for on in 0..plating.steps() {
    if not is_eighth(on) {
      next.added[on][Int(Voice.spatula)] = none
    } else if plating.origin(:spatula, on) is none and plating.stroke(:spatula, on) is none {
      next.added[on][Int(Voice.spatula)] = Accent.soft
    }
  }

  next
}

// The survivors' scrapes that aren't on an eighth note.
pub fn scrapes_between_eighths(plating: Plating) -> List<Survivor> {
  claim every hit: Survivor {
    result.has(hit) == (hit.voice == :spatula and is_there(hit, plating) and hit.on % 2 != 0)
  }

  claim result.is_empty() == every from in 0..groove_steps {
    if plating.place(:spatula, from) is some(on) { on % 2 == 0 }
  }

  var found = List<Survivor>()
  for from in 0..groove_steps {
    on = plating.place(:spatula, from) else continue
    if not is_eighth(on) { found.push(Survivor { voice: :spatula, from, on }) }
  }

  found
}

// A hit that lands on an added stroke replaces it.
fn land(edit plating: Plating, voice: Voice, from: Step, to: Int) {
  plating.places[from][Int(voice)] = to
  plating.added[to][Int(voice)] = none
}

fn check_room(plating: Plating, from: Step, to: Int) {
  proved require plating.is_in_order()
  claim succeeds == has_room(plating, from, to)
  claim if fails objection {
    objection == :outside_the_bar
      or (objection is :in_the_way(hit)
        and is_there(hit, plating)
        and is_in_the_way(hit.from, hit.on, from, to))
  }

  if not 0 <= to < plating.steps() { fail Objection.outside_the_bar }
  if survivor_before(plating, from) is some(before) and to <= before.on {
    fail Objection.in_the_way(before)
  }

  if survivor_after(plating, from) is some(after) and to >= after.on {
    fail Objection.in_the_way(after)
  }
}

// The steps of the new bar that this step of the groove may be put on.
pub fn openings(plating: Plating, from: Step) -> List<Int> {
  claim if plating.is_in_order() {
    every to: Int { result.has(to) == has_room(plating, from, to) }
  }

  (before, after) = (survivor_before(plating, from), survivor_after(plating, from))
  List
    .filled_by(plating.steps(), to => Int(to))
    .filter(to => (before?.on else -1) < to < (after?.on else plating.steps()))
}

// One hit stands for all that survive from a step. It's the one in the lowest lane, since a drummer
// finds a place by its drums sooner than by its cymbals.
pub fn survivor_from(plating: Plating, from: Step) -> Survivor? {
  claim if result is some(hit) {
    hit.from == from and is_there(hit, plating)
  } else {
    every voice: Voice { plating.place(voice, from) is none }
  }

  voice = try Voice.all.last_where(voice => plating.place(voice, from) is not none)
  Survivor { voice, from, on: try plating.place(voice, from) }
}

pub fn survivor_before(plating: Plating, from: Step) -> Survivor? {
  claim if result is some(hit) { hit.from < from and is_there(hit, plating) }
  claim every step in ((result?.from else -1) + 1)..from {
    every voice: Voice { plating.place(voice, step) is none }
  }

  for earlier in reverse 0..from {
    if survivor_from(plating, earlier) is some(found) { return found }
  }

  none
}

pub fn survivor_after(plating: Plating, from: Step) -> Survivor? {
  claim if result is some(hit) { hit.from > from and is_there(hit, plating) }
  claim every step in (from + 1)..(result?.from else groove_steps) {
    every voice: Voice { plating.place(voice, step) is none }
  }

  for later in (from + 1)..groove_steps {
    if survivor_from(plating, later) is some(found) { return found }
  }

  none
}

pub spec fn is_allowed(plating: Plating, groove: Groove, act: Act) -> Bool {
  match act {
    :move(from, to) => has_room(plating, from, to)
      and any voice: Voice { plating.place(voice, from) is not none }
    :drop(voice, from) =>
      plating.place(voice, from) is not none and groove.hit(voice, from)?.is_pinned == false
    :rescue(voice, from, to) => groove.hit(voice, from) is not none
      and plating.place(voice, from) is none
      and has_room(plating, from, to)
      and every mate: Voice {
        plating.place(mate, from) is none or plating.place(mate, from) == to
      }
    :add(voice, on, _) => 0 <= on < plating.added.size
      and every from in 0..groove_steps { plating.place(voice, from) != on }
    :take_away(voice, on) => plating.stroke(voice, on) is not none
    :steady_spatula => not is_steady_but_for_pins(plating, groove)
  }
}

spec fn is_steady_but_for_pins(plating: Plating, groove: Groove) -> Bool {
  (every from in 0..groove_steps { not is_loose_scrape(plating, groove, from) })
    and every step in 0..plating.added.size {
      if step % 2 == 0 { has_scrape(plating, step) } else { plating.stroke(:spatula, step) is none }
    }
}

// It survives between the eighth notes, and no pin holds it there.
spec fn is_loose_scrape(plating: Plating, groove: Groove, from: Step) -> Bool {
  plating.place(:spatula, from) is some(on)
    and on % 2 == 1
    and groove.hit(:spatula, from)?.is_pinned == false
}

spec fn has_scrape(plating: Plating, step: Int) -> Bool {
  plating.stroke(:spatula, step) is not none
    or any from in 0..groove_steps { plating.place(:spatula, from) == step }
}

// Only survivors are ever in the way.
spec fn has_room(plating: Plating, from: Step, to: Int) -> Bool {
  0 <= to < plating.added.size and every other in 0..groove_steps {
    every voice: Voice {
      if plating.place(voice, other) is some(on) { not is_in_the_way(other, on, from, to) }
    }
  }
}

spec fn is_in_the_way(other: Int, on: Int, from: Int, to: Int) -> Bool {
  (other < from and on >= to) or (other > from and on <= to)
}

// Every other hit and added stroke stays as it was, but for a stroke that a hit lands on.
pub spec fn does_just_what_it_names(
  act: Act,
  groove: Groove,
  before: Plating,
  after: Plating,
) -> Bool {
  (every step in 0..groove_steps {
    every lane: Voice {
      was = before.place(lane, step)
      after.place(lane, step) == match act {
        :move(from, to) if step == from and was is not none => some(to)
        :drop(voice, from) if lane == voice and step == from => none
        :rescue(voice, from, to) if lane == voice and step == from => some(to)
        :steady_spatula if lane == :spatula and is_loose_scrape(before, groove, step) => none
        else => was
      }
    }
  })
    and every step in 0..before.added.size {
      every lane: Voice {
        after.stroke(lane, step) == match act {
          :move(from, to) if step == to and before.place(lane, from) is not none => none
          :rescue(voice, _, to) if lane == voice and step == to => none
          :add(voice, on, accent) if lane == voice and step == on => some(accent)
          :take_away(voice, on) if lane == voice and step == on => none
          :steady_spatula if lane == :spatula and step % 2 == 1 => none
          :steady_spatula if lane == :spatula and not has_scrape(before, step) => some(Accent.soft)
          else => before.stroke(lane, step)
        }
      }
    }
}

// The hit that a refusal names is where it's said to be, and really is the cause.
spec fn is_fair(objection: Objection, plating: Plating, groove: Groove, act: Act) -> Bool {
  match objection {
    :pinned(hit) => is_there(hit, plating)
      and (act == :drop(hit.voice, hit.from)
        or (act == :steady_spatula and hit.voice == :spatula and hit.on % 2 == 1))
      and groove.hit(hit.voice, hit.from)?.is_pinned == true
    :in_the_way(hit) => is_there(hit, plating)
      and act is :move(from, to) | :rescue(_, from, to)
      and is_in_the_way(hit.from, hit.on, from, to)
    :has_to_rejoin(hit) =>
      is_there(hit, plating) and act is :rescue(_, from, to) and hit.from == from and hit.on != to
    :keeps_its_accent(hit) =>
      is_there(hit, plating) and act is :add(voice, on, _) and hit.voice == voice and hit.on == on
    :steady_already => act == :steady_spatula
      and every step in 0..plating.added.size { has_scrape(plating, step) == (step % 2 == 0) }
    :nothing_there | :outside_the_bar => true
    :no_odd_bar => false
  }
}

spec fn is_there(hit: Survivor, plating: Plating) -> Bool {
  plating.place(hit.voice, hit.from) == hit.on
}
