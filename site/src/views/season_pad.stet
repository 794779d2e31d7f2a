// The controls for seasoning the new bar.
import icons { Icon }
import ../rules/groove { Hit }
import ../rules/journey { Journey }
import ../rules/plating { Dish }
import ../state/counter
import ../state/history
import ../state/shaker { Tool }
import ./advice
import ./glyph { Glyph }
import ./scale { Scale }
import ./season_grid { SeasonGrid }

pub view SeasonPad(dish: Dish, scale: Scale, is_close_up: Bool, ...div) {
  <div ...>
    <div class="rack">
      <h3 id="season-label">"Season it"</h3>
      <div class="choices" role="group" aria-labelledby="season-label">
        <ToolButton tool={:move}><Icon name={icons.move_horizontal}/>"Move"</ToolButton>
        <ToolButton tool={:drop}><Icon name={icons.x}/>"Drop"</ToolButton>
        <ToolButton tool={:rescue}><Icon name={icons.life_buoy}/>"Rescue"</ToolButton>
        <ToolButton tool={:add(:soft)}>"Add soft"</ToolButton>
        <ToolButton tool={:add(:medium)}>"Add mid"</ToolButton>
        <ToolButton tool={:add(:loud)}>"Add loud"</ToolButton>
      </div>
      <button class="steady" disabled={not shaker.can_season} on.click={shaker.steady_spatula()}>
        "Steady spatula"
      </button>
      <button
        class="link reset"
        disabled={not counter.order.is_seasoned()}
        on.click={history.unseason()}
      >
        "As the cook made it"
      </button>
    </div>
    if shaker.can_season and shaker.tool is not none {
      if is_close_up {
        <p class="swipe">
          "Swipe this close-up, or tap the bar above to jump."
          <button class="link" on.click={shaker.choose_tool(none)}>"Done"</button>
        </p>
      }
      <SeasonGrid dish={dish} scale={scale} is_close_up={is_close_up}/>
    }
    <div class="advice" class.objection={shaker.complaint is not none}>
      <p role="status">"{advice.text()}"</p>
      if shaker.held is not none {
        <button class="link" on.click={shaker.let_go()}>"Cancel"</button>
      }
    </div>
    if shaker.can_season and shaker.tool == :rescue { <DroppedHits/> }
  </div>
}

view ToolButton(tool: Tool, children: view()) {
  <button
    aria-pressed={shaker.can_season and shaker.tool == tool}
    disabled={not shaker.can_season}
    on.click={shaker.choose_tool(tool)}
  >
    if tool is :add(accent) {
      <span class="sample"><Glyph voice={:spatula} hit={Hit { accent }}/></span>
    }
    children()
  </button>
}

view DroppedHits() {
  fn rescue(trip: Journey) {
    if shaker.rescue(trip.voice, trip.from) is some(step) { season_grid.focus(trip.voice, step) }
  }

  <div class="choices scraps" role="group" aria-label="Dropped hits">
    for trip in counter.journeys if trip.fate == :dropped key trip.id() {
      <button
        aria-label="Rescue the {trip.voice.name} from {journey.count_name(trip.from)}"
        aria-pressed={shaker.held == :dropped(trip.voice, trip.from)}
        on.click={rescue(trip)}
      >
        <span class="sample"><Glyph voice={trip.voice} hit={Hit { accent: :loud }}/></span>
        "from {journey.count_name(trip.from)}"
      </button>
    }
  </div>
}
