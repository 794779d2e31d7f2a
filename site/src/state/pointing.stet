// The place in the old bar that's being pointed at.
import ../rules/groove { Voice }

pub type Means = pointer | focus

// Each means has at most one place, and the latest is last.
var places: List<(Means, (Voice, Int))> = []

pub live place: (Voice, Int)? = @places.last().map(latest => latest.1)

pub fn arrive(means: Means, voice: Voice, step: Int) {
  leave(means)
  @places.push((means, (voice, step)))
}

pub fn leave(means: Means) { @places.retain(it => it.0 != means) }
