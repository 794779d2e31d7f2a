// The refitted bar, with a plate for each group.
import ../rules/groove { Voice }
import ../rules/journey { Portion }
import ../rules/meter { Group, Meter }
import ../rules/plating { Dish }
import ../state/player
import ./counts { Counts }
import ./glyph { Glyph }
import ./scale { Scale }

pub view NewBar(dish: Dish, meter: Meter, scale: Scale, on.tap: (Voice, Int)) {
  live groups = meter.groups()

  fn tap(event: PointerEvent) {
    lane = (4.0 * event.y / event.height).floor().to_int_clamped(0, 3)
    step = (100.0 * event.x / event.width / scale.new_step).floor().to_int_clamped()
    if 0 <= step < dish.bar.size { on.tap((Voice.all[lane], step)) }
  }

  // A tap here is only a shortcut to the grid of buttons, which the keys can reach.
  <div role="presentation" on.click={tap(event)}>
    <div class="new-bar" role="img" aria-label="The new bar, of {dish.bar.size} steps">
      for index, group in @groups key index {
        <div
          class="plate"
          style.left="{scale.new_span(group.target.start)}%"
          style.width="{scale.new_span(group.target.length)}%"
        >
          for step in 0..group.target.length {
            <i class.on-count={step % meter.signature.steps_per_count == 0}></i>
          }
        </div>
      }
      // Each hit keeps its element from one refit to the next, so it slides to its new place.
      // Added strokes come last, so that they never change the order of those elements.
      for portion in journey.portions(dish).sorted_by(it => it.is_added()) key portion.id() {
        <Serving portion={portion} groups={@groups} scale={scale}/>
      }
    </div>
  </div>
  <div style.width="{scale.new_span(dish.bar.size)}%">
    <Counts
      side={:new_bar}
      steps={dish.bar.size}
      steps_per_count={meter.signature.steps_per_count}
    />
  </div>
}

view Serving(portion: Portion, groups: [Group], scale: Scale) {
  <span
    class="serving voice-{portion.voice.name}"
    class.added={portion.is_added()}
    class.first={groups.any(group => group.target.start == portion.step)}
    class.last={groups.any(group => group.target.end() - 1 == portion.step)}
    class.struck={player.is_at(:new_bar, portion.step)}
    style.left="{scale.new_span(portion.step)}%"
    style.top="{Int(portion.voice) * 25}%"
    style.width="{scale.new_span(1)}%"
  >
    <Glyph voice={portion.voice} hit={portion.hit} is_added={portion.is_added()}/>
  </span>
}
