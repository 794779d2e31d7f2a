// The refitted bar, with a plate for each group.
import ../rules/groove { Hit, Voice }
import ../rules/journey
import ../rules/meter { Meter }
import ../rules/refit { Refit }
import ../state/diner
import ../state/player
import ./counts { Counts }
import ./glyph { Glyph }
import ./scale { Scale }

pub view NewBar(refit: Refit, meter: Meter, scale: Scale) {
  <div class="new-bar" role="img" aria-label="The new bar, of {refit.bar.size} steps">
    for index, group in meter.groups() key index {
      <div
        class="plate"
        style.left="{scale.new_span(group.target.start)}%"
        style.width="{scale.new_span(group.target.length)}%"
      >
        for step in 0..group.target.length {
          <i class.on-count={step % meter.signature.steps_per_count == 0}></i>
        }
      </div>
    }
    // Each hit keeps its element from one refit to the next, so it slides to its new place.
    for trip in diner.journeys key trip.id() {
      if trip.to is some(step) {
        <Serving voice={trip.voice} hit={trip.hit} step={step} scale={scale}/>
      }
    }
    for step in journey.garnished_steps(refit) {
      for (voice, hit) in refit.bar[step].hits() key voice {
        <Serving voice={voice} hit={hit} step={step} scale={scale} is_garnish={true}/>
      }
    }
  </div>
  <div style.width="{scale.new_span(refit.bar.size)}%">
    <Counts
      side={:new_bar}
      steps={refit.bar.size}
      steps_per_count={meter.signature.steps_per_count}
    />
  </div>
}

view Serving(voice: Voice, hit: Hit, step: Int, scale: Scale, is_garnish: Bool = false) {
  <span
    class="serving voice-{voice.name}"
    class.garnish={is_garnish}
    class.struck={player.is_at(:new_bar, step)}
    style.left="{scale.new_span(step)}%"
    style.top="{Int(voice) * 25}%"
    style.width="{scale.new_span(1)}%"
  >
    <Glyph voice={voice} hit={hit}/>
  </span>
}
