import ../rules/chant
import ../state/counter
import ../state/player

// The cook calls out the bar that he's playing, or else the one that's been ordered.
pub view Speech() {
  live meter = player.cue?.meter else counter.order.way.meter
  live count = player.cue.map(cue => cue.position.step / cue.meter.signature.steps_per_count)

  <div class="speech">
    <small>"Say it with me, a syllable to each count:"</small>
    <p class.long={@meter.signature.counts > 7}>
      for index, word in chant.words(@meter) key index {
        if index > 0 { " " }
        <span class="word">
          for syllable in word {
            <span class.spoken={syllable.count == @count}>{syllable.text}</span>
          }
        </span>
      }
    </p>
  </div>
}
