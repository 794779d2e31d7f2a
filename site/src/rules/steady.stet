// Steady spatula, the act of seasoning that makes the spatula play every eighth note and nothing in
// between. What it does to the bar as it's heard is proved in proofs/steadying.stet.
import ./groove { Accent, Groove, Step, Voice, groove_steps }
import ./plating { Plating, Survivor }

// Why a press would change nothing.
pub type Reason = steady_already | pinned(Survivor)

pub fn apply(plating: Plating, groove: Groove) -> Plating {
  proved require plating.keeps_the_rules(groove, plating.added.size)
  claim fails == is_steady_but_for_pins(plating, groove)
  claim if fails reason { is_fair(reason, plating, groove) }
  claim if succeeds { is_steady_but_for_pins(result, groove) }
  claim if succeeds {
    result.added.size == plating.added.size and every voice: Voice {
      (every from in 0..groove_steps {
        result.place(voice, from) == place_after(plating, groove, voice, from)
      })
        and every on in 0..plating.added.size {
          result.stroke(voice, on) == stroke_after(plating, voice, on)
        }
    }
  }

  next = with_steady_spatula(plating, groove)
  if next != plating { return next }
  stray = scrapes_between_eighths(plating).first() else fail Reason.steady_already
  fail Reason.pinned(stray)
}

// A step is a sixteenth note in every meter.
fn is_eighth(step: Int) -> Bool { step % 2 == 0 }

// A pinned hit always survives, so a pinned scrape stays even between the eighth notes.
fn with_steady_spatula(plating: Plating, groove: Groove) -> Plating {
  var next = plating
  for from in 0..groove_steps {
    on = plating.place(:spatula, from) else continue
    if not is_eighth(on) and groove.hit(:spatula, from)?.is_pinned != true {
      next.places[from][Int(Voice.spatula)] = none
    }
  }

  for on in 0..plating.steps() {
    if not is_eighth(on) {
      next.added[on][Int(Voice.spatula)] = none
    } else if plating.origin(:spatula, on) is none and plating.stroke(:spatula, on) is none {
      next.added[on][Int(Voice.spatula)] = Accent.soft
    }
  }

  next
}

// The survivors' scrapes that aren't on an eighth note.
pub fn scrapes_between_eighths(plating: Plating) -> List<Survivor> {
  claim every hit: Survivor {
    result.has(hit) == (hit.voice == :spatula and plating.has(hit) and hit.on % 2 != 0)
  }

  claim result.is_empty() == every from in 0..groove_steps {
    if plating.place(:spatula, from) is some(on) { on % 2 == 0 }
  }

  var found = List<Survivor>()
  for from in 0..groove_steps {
    on = plating.place(:spatula, from) else continue
    if not is_eighth(on) { found.push(Survivor { voice: :spatula, from, on }) }
  }

  found
}

// The claims here and in seasoning.stet judge the act by the spec functions that follow.
pub spec fn is_steady_but_for_pins(plating: Plating, groove: Groove) -> Bool {
  (every from in 0..groove_steps { not is_loose_scrape(plating, groove, from) })
    and every step in 0..plating.added.size {
      if step % 2 == 0 { has_scrape(plating, step) } else { plating.stroke(:spatula, step) is none }
    }
}

// It survives between the eighth notes, and no pin holds it there.
spec fn is_loose_scrape(plating: Plating, groove: Groove, from: Step) -> Bool {
  plating.place(:spatula, from) is some(on)
    and on % 2 == 1
    and groove.hit(:spatula, from)?.is_pinned == false
}

spec fn has_scrape(plating: Plating, step: Int) -> Bool {
  plating.stroke(:spatula, step) is not none
    or any from in 0..groove_steps { plating.place(:spatula, from) == step }
}

// Where a hit of the groove is after a press.
pub spec fn place_after(before: Plating, groove: Groove, voice: Voice, from: Step) -> Int? {
  if voice == :spatula and is_loose_scrape(before, groove, from) { return none }
  before.place(voice, from)
}

// The added stroke that a place has after a press.
pub spec fn stroke_after(before: Plating, voice: Voice, step: Int) -> Accent? {
  if voice == :spatula and step % 2 == 1 { return none }
  if voice == :spatula and not has_scrape(before, step) { return Accent.soft }
  before.stroke(voice, step)
}

pub spec fn is_fair(reason: Reason, plating: Plating, groove: Groove) -> Bool {
  match reason {
    :steady_already => every step in 0..plating.added.size {
      has_scrape(plating, step) == (step % 2 == 0)
    }
    :pinned(hit) => plating.has(hit)
      and hit.voice == :spatula
      and hit.on % 2 == 1
      and groove.hit(hit.voice, hit.from)?.is_pinned == true
  }
}
