// The controls for changing the groove.
import icons { Icon }
import ../rules/groove { Hit }
import ../rules/platter { Platter }
import ../rules/specials { Special }
import ../state/counter
import ../state/editor { Tool }
import ../state/history
import ../state/recents
import ./glyph { Glyph }

pub view GrooveMenu() {
  live platter = counter.order.platter
  live current = Special.all.first_where(special => Platter(special.groove()) == @platter)
  live current_recent = recents.entries.first_where(entry => entry.platter.value == @platter)

  fn pick(name: Str) {
    if Special.from_name(name) is some(special) {
      editor.pick(Platter(special.groove()))
    } else if recents.entries.first_where(it => it.letter.name == name) is some(entry) {
      editor.pick(entry.platter.value)
    }
  }

  <div class="groove-menu">
    <select
      aria-label="Today's specials"
      value={@current?.name else @current_recent?.letter.name else ""}
      on.change={pick(value)}
    >
      <option value="" disabled>
        if @platter.is_seasoned() { "Your own, seasoned" } else { "Your own groove" }
      </option>
      for special in Special.all { <option value={special.name}>{special.label}</option> }
      if not recents.entries.is_empty() {
        <optgroup label="Recent">
          for entry in recents.entries {
            <option value={entry.letter.name}>{entry.label()}</option>
          }
        </optgroup>
      }
    </select>
    <button
      class="ghost icon"
      aria-label="Undo"
      disabled={not history.can_undo}
      on.click={history.undo_change()}
    >
      <Icon name={icons.undo_2}/>
    </button>
    <button
      class="ghost icon"
      aria-label="Redo"
      disabled={not history.can_redo}
      on.click={history.redo_change()}
    >
      <Icon name={icons.redo_2}/>
    </button>
    <button
      class="ghost"
      disabled={@platter.groove.is_empty() and not @platter.is_seasoned()}
      on.click={editor.clear()}
    >
      "Clear"
    </button>
  </div>
}

pub view ToolPad(...div) {
  <div ...>
    <p id="tool-label">"Tap a step to place"</p>
    <div class="choices" role="group" aria-labelledby="tool-label">
      <ToolButton tool={:strike(:soft)} label="Soft" sample={Hit { accent: :soft }}/>
      <ToolButton tool={:strike(:medium)} label="Mid" sample={Hit { accent: :medium }}/>
      <ToolButton tool={:strike(:loud)} label="Loud" sample={Hit { accent: :loud }}/>
      <ToolButton tool={:pin} label="Pin" sample={Hit { accent: :medium, is_pinned: true }}/>
    </div>
    <PinButtons/>
  </div>
}

view PinButtons() {
  live groove = counter.order.groove()

  <div class="all-pins">
    <button
      class="link"
      disabled={@groove.with_all_pins(true) == @groove}
      on.click={editor.set_all_pins(true)}
    >
      "Pin all"
    </button>
    <button
      class="link"
      disabled={@groove.pinned_steps() == 0}
      on.click={editor.set_all_pins(false)}
    >
      "Unpin all"
    </button>
  </div>
}

view ToolButton(tool: Tool, label: Str, sample: Hit) {
  <button aria-pressed={editor.tool == tool} on.click={editor.choose_tool(tool)}>
    <span class="sample"><Glyph voice={:shell} hit={sample}/></span>{label}
  </button>
}
