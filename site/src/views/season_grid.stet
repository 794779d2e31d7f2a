// The new bar as a grid of buttons, which lies over its picture, or else is a close-up that
// scrolls sideways.
import ../rules/groove { Voice }
import ../rules/journey
import ../rules/plating { Dish }
import ../state/counter
import ../state/shaker
import ./counts { Counts }
import ./glyph { Glyph }
import ./grid_keys
import ./scale { Scale }

var last_focused: (Voice, Size) = (:bell, 0)

pub view SeasonGrid(dish: Dish, scale: Scale, is_close_up: Bool) {
  live meter = counter.order.way.meter
  live group_starts = @meter.groups().map(group => group.target.start)
  live steps = dish.bar.size

  // The bar may be shorter than it was.
  live tab_stop = if @last_focused.1 < @steps { @last_focused } else { (@last_focused.0, 0) }

  fn move_focus(event: KeyEvent) {
    (lane, step) = grid_keys.follow(event, @tab_stop.0, @tab_stop.1, @steps) else return
    focus(Voice.all[lane], step)
    event.prevent_default()
  }

  <div
    class={if is_close_up { "close-up" } else { "overlay" }}
    role="group"
    aria-label="The new bar's steps"
    style.width="{if is_close_up { 100.0 } else { scale.new_span(@steps) }}%"
    on.keydown={move_focus(event)}
  >
    <div class="sheet">
      if is_close_up {
        <div class="ruler">
          <Counts
            side={:new_bar}
            steps={@steps}
            steps_per_count={@meter.signature.steps_per_count}
          />
        </div>
      }
      for voice in Voice.all {
        <div class="spots voice-{voice.name}">
          if is_close_up { <b aria-hidden="true">{voice.label}</b> }
          for step in 0..@steps {
            <Spot
              dish={dish}
              voice={voice}
              step={step}
              is_close_up={is_close_up}
              class.on-count={step % @meter.signature.steps_per_count == 0}
              class.group-start={@group_starts.has(step)}
              tabindex={if @tab_stop == (voice, step) { 0 } else { -1 }}
            />
          }
        </div>
      }
    </div>
  </div>
}

pub fn focus(voice: Voice, step: Int) { Window.focus("spot-{Int(voice)}-{step}") }

view Spot(dish: Dish, voice: Voice, step: Size, is_close_up: Bool, ...button) {
  live is_open = shaker.openings.has(step)
  live is_held = shaker.held is some(hit) and dish.plating.origin(voice, step) == hit.from()
  live note = if @is_held { ", held" } else if @is_open { ", open" } else { "" }

  <button
    id="spot-{Int(voice)}-{step}"
    class="spot plain"
    class.open={@is_open}
    class.held={@is_held}
    aria-label="New bar, {voice.name} on {counter.place_name(step)}: {describe(dish, voice, step)}{@note}"
    on.focus={@last_focused = (voice, step)}
    on.click={shaker.tap(voice, step)}
    ...
  >
    if is_close_up and dish.bar.get(step)?.hit(voice) is some(hit) {
      <Glyph voice={voice} hit={hit} is_added={dish.plating.origin(voice, step) is none}/>
    }
  </button>
}

fn describe(dish: Dish, voice: Voice, step: Int) -> Text {
  hit = dish.bar.get(step)?.hit(voice) else return "rest"
  from = dish.plating.origin(voice, step) else return "{hit.accent.name}, added"
  pin = if hit.is_pinned { ", pinned" } else { "" }
  "{hit.accent.name}{pin}, from {journey.count_name(from)}"
}
