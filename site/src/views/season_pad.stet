// The controls for seasoning the new bar.
import icons { Icon }
import ../rules/groove { Hit }
import ../rules/plating { Dish }
import ../state/counter
import ../state/diner
import ../state/shaker { Tool }
import ./glyph { Glyph }
import ./scale { Scale }
import ./season_grid { SeasonGrid }

pub view SeasonPad(dish: Dish, scale: Scale, ...div) {
  <div ...>
    <div class="rack">
      <h3 id="season-label">"Season it"</h3>
      <div class="choices" role="group" aria-labelledby="season-label">
        <ToolButton tool={:drop}><Icon name={icons.x}/>"Drop"</ToolButton>
        <ToolButton tool={:add(:soft)}>"Add soft"</ToolButton>
        <ToolButton tool={:add(:medium)}>"Add mid"</ToolButton>
        <ToolButton tool={:add(:loud)}>"Add loud"</ToolButton>
      </div>
      <button
        class="link reset"
        disabled={not counter.order.is_seasoned()}
        on.click={diner.unseason()}
      >
        "As the cook made it"
      </button>
    </div>
    if shaker.can_season and shaker.tool is not none { <SeasonGrid dish={dish} scale={scale}/> }
    <p class="advice" class.objection={shaker.complaint is not none} role="status">
      "{shaker.complaint else advice()}"
    </p>
  </div>
}

view ToolButton(tool: Tool, children: view()) {
  <button
    aria-pressed={shaker.can_season and shaker.tool == tool}
    disabled={not shaker.can_season}
    on.click={shaker.choose_tool(tool)}
  >
    if tool is :add(accent) {
      <span class="sample"><Glyph voice={:spatula} hit={Hit { accent }}/></span>
    }
    children()
  </button>
}

fn advice() -> Text {
  if not shaker.can_season {
    return "4/4 is always your own bar, so it can't be seasoned."
  }

  match shaker.tool {
    none => "Nearly right? Choose a tool, and change the new bar by hand."
    some(:drop) => "Tap a hit to drop it, or an added stroke to take it away."
    some(:add(_)) =>
      "Tap a silent place to add a stroke. Tap an added one to change it or take it away."
  }
}
