// The new bar as a grid of buttons, which lies over its picture.
import ../rules/groove { Voice }
import ../rules/journey
import ../rules/plating { Dish }
import ../state/shaker
import ./grid_keys
import ./scale { Scale }

var last_focused: (Voice, Size) = (:bell, 0)

pub view SeasonGrid(dish: Dish, scale: Scale) {
  live steps = dish.bar.size

  // The bar may be shorter than it was.
  live tab_stop = if @last_focused.1 < @steps { @last_focused } else { (@last_focused.0, 0) }

  fn move_focus(event: KeyEvent) {
    (lane, step) = grid_keys.follow(event, @tab_stop.0, @tab_stop.1, @steps) else return
    focus(Voice.all[lane], step)
    event.prevent_default()
  }

  <div
    class="season-grid"
    role="group"
    aria-label="The new bar's steps"
    style.width="{scale.new_span(@steps)}%"
    on.keydown={move_focus(event)}
  >
    for voice in Voice.all {
      <div class="spots">
        for step in 0..@steps {
          <Spot dish={dish} voice={voice} step={step} is_tab_stop={@tab_stop == (voice, step)}/>
        }
      </div>
    }
  </div>
}

pub fn focus(voice: Voice, step: Int) { Window.focus("spot-{Int(voice)}-{step}") }

view Spot(dish: Dish, voice: Voice, step: Size, is_tab_stop: Bool) {
  live is_open = shaker.openings.has(step)
  live is_held = shaker.held is some(hit) and dish.plating.origin(voice, step) == hit.from()
  live note = if @is_held { ", held" } else if @is_open { ", open" } else { "" }

  <button
    id="spot-{Int(voice)}-{step}"
    class="spot plain"
    class.open={@is_open}
    class.held={@is_held}
    aria-label="New bar, {voice.name} on {shaker.place_name(step)}: {describe(dish, voice, step)}{@note}"
    tabindex={if is_tab_stop { 0 } else { -1 }}
    on.focus={@last_focused = (voice, step)}
    on.click={shaker.tap(voice, step)}
  ></button>
}

fn describe(dish: Dish, voice: Voice, step: Int) -> Text {
  hit = dish.bar.get(step)?.hit(voice) else return "rest"
  from = dish.plating.origin(voice, step) else return "{hit.accent.name}, added"
  pin = if hit.is_pinned { ", pinned" } else { "" }
  "{hit.accent.name}{pin}, from {journey.count_name(from)}"
}
