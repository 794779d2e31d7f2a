// How much each hit matters to the groove. When hits compete for a place, the heavier ones win.
import ./groove { Hit, Moment, Step, Voice }

pub table Role | weight: Int {
  anchor       | 6
  backbeat     | 5
  pulse        | 4
  signal       | 3
  syncopation  | 2
  timekeeper   | 1
}

pub table role(voice: Voice, step: Step) -> Role {
  :toaster           | 0                 => :anchor
  :shell             | 4 or 12           => :backbeat
  :toaster or :shell | 0 or 4 or 8 or 12 => :pulse
  :toaster or :shell | _                 => :syncopation
  :bell              | _                 => :signal
  :spatula           | _                 => :timekeeper
}

pub fn of_hit(voice: Voice, step: Step, hit: Hit) -> Int {
  role(voice, step).weight * hit.accent.weight
}

pub fn of_moment(step: Step, moment: Moment) -> Int {
  moment.hits().sum(((voice, hit)) => of_hit(voice, step, hit))
}
