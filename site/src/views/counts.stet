import ../rules/journey
import ../sound/setlist { Side }
import ../state/player

// The row of syllables by which a bar is counted.
pub view Counts(side: Side, steps: Int, steps_per_count: Int) {
  <div class="counts" class.crowded={steps > 20} aria-hidden="true">
    for step in 0..steps {
      <span class.count={step % steps_per_count == 0} class.now={player.is_at(side, step)}>
        {journey.syllable(step, steps_per_count)}
      </span>
    }
  </div>
}
