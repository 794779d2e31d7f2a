// The bar that a drummer starts with: four beats of four steps, played on four kitchen things.
import json { Json }

pub const steps_per_beat = 4
pub const groove_beats = 4
pub const groove_steps = 16

pub type Step = Int where 0 <= it < groove_steps

// The voices are listed from the top lane down, as on a drum staff.
pub table Voice | label: Str | stroke: Str      | drum: Str {
  bell          | "Bell"     | "Bell ding"      | "cymbal"
  spatula       | "Spatula"  | "Spatula scrape" | "hi-hat"
  shell         | "Shell"    | "Shell crack"    | "snare"
  toaster       | "Toaster"  | "Toaster pop"    | "kick"
}

pub table Accent | weight: Int {
  soft           | 1
  medium         | 2
  loud           | 3
}

pub data Hit { accent: Accent, is_pinned: Bool = false }

// All that's struck on one step, with a place for each voice.
pub data Moment { lanes: [Hit?; 4] = [none; 4] }

pub fn Moment.hit(self, voice: Voice) -> Hit? { @lanes[Int(voice)] }

pub fn Moment.hits(self) -> List<(Voice, Hit)> {
  claim every (voice, hit) in result { @hit(voice) == hit }
  claim every voice: Voice {
    if @hit(voice) is some(hit) { result.has((voice, hit)) }
  }

  claim every later in 0..result.size {
    every earlier in 0..later { result[earlier].0 != result[later].0 }
  }

  Voice.all.filter_map(voice => @hit(voice).map(hit => (voice, hit)))
}

pub fn Moment.is_rest(self) -> Bool {
  claim result == every voice: Voice { @hit(voice) is none }

  @lanes.all(lane => lane is none)
}

pub fn Moment.has_pin(self) -> Bool {
  claim result == any voice: Voice { @hit(voice) is some(hit) and hit.is_pinned }

  @lanes.any(lane => lane is some(hit) and hit.is_pinned)
}

pub data Groove { moments: [Moment; groove_steps] = [Moment {}; groove_steps] }

pub Accent is Json
pub Hit is Json
pub Moment is Json
pub Groove is Json

pub fn Groove.hit(self, voice: Voice, step: Step) -> Hit? { @moments[step].hit(voice) }

pub fn Groove.is_empty(self) -> Bool { @moments.all(moment => moment.is_rest()) }

// Hits on one step travel together, so several pins on a step count once.
pub fn Groove.pinned_steps(self) -> Int { @moments.count(moment => moment.has_pin()) }

pub fn Groove.put(edit self, voice: Voice, step: Step, hit: Hit?) {
  @moments[step].lanes[Int(voice)] = hit
}

// Adds a hit or changes its accent. If it already has that accent, it's taken out.
pub fn Groove.toggle_hit(edit self, voice: Voice, step: Step, accent: Accent) {
  match @hit(voice, step) {
    none => @put(voice, step, Hit { accent })
    some(hit) if hit.accent == accent => @put(voice, step, none)
    some(hit) => @put(voice, step, Hit { ..hit, accent })
  }
}

// An empty place stays empty.
pub fn Groove.set_pin(edit self, voice: Voice, step: Step, is_pinned: Bool) {
  hit = @hit(voice, step) else return
  @put(voice, step, Hit { ..hit, is_pinned })
}

pub fn Groove.with_pin(self, voice: Voice, step: Step) -> Groove {
  var pinned = self
  pinned.set_pin(voice, step, true)
  pinned
}

pub fn Groove.with_all_pins(self, is_pinned: Bool) -> Groove {
  var pinned = self
  for voice in Voice.all {
    for step in 0..groove_steps { pinned.set_pin(voice, step, is_pinned) }
  }

  pinned
}

pub fn Groove.lane_hits(self, voice: Voice) -> List<Hit> {
  @moments.filter_map(moment => moment.hit(voice))
}

// A pin can't be heard, and nor can whether a stroke was added.
pub fn sound_alike(first: [Moment], second: [Moment]) -> Bool {
  if first.size != second.size { return false }
  for step, moment in first {
    if Voice.all.any(voice => moment.hit(voice)?.accent != second[step].hit(voice)?.accent) {
      return false
    }
  }

  true
}
