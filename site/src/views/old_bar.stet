// The four-beat groove, as a grid of buttons. It's one stop for Tab, and the arrows move within it.
import ../rules/groove { Hit, Step, Voice, groove_steps, steps_per_beat }
import ../rules/journey
import ../state/counter
import ../state/editor
import ../state/player
import ../state/pointing
import ./counts { Counts }
import ./glyph { Glyph }
import ./grid_keys
import ./scale { Scale }

var tab_stop: (Voice, Step) = (:bell, 0)

pub view OldBar(scale: Scale) {
  <div
    class="old-bar"
    role="group"
    aria-label="Your groove"
    style.width="{scale.old_span(groove_steps)}%"
    on.keydown={move_focus(event)}
  >
    <Counts side={:old_bar} steps={groove_steps} steps_per_count={steps_per_beat}/>
    for voice in Voice.all {
      <div class="lane voice-{voice.name}">
        <span class="name"><b>{voice.label}</b><small>" {voice.drum}"</small></span>
        for step in 0..groove_steps { <Cell voice={voice} step={step}/> }
      </div>
    }
  </div>
}

view Cell(voice: Voice, step: Step) {
  live hit = counter.order.groove().hit(voice, step)

  <button
    id="cell-{Int(voice)}-{step}"
    class="cell plain"
    class.on-beat={step % steps_per_beat == 0}
    class.struck={@hit is not none and player.is_at(:old_bar, step)}
    aria-label="{voice.label} on {journey.count_name(step)}: {describe(@hit)}"
    tabindex={if @tab_stop == (voice, step) { 0 } else { -1 }}
    on.focus={
      @tab_stop = (voice, step)
      pointing.arrive(:focus, voice, step)
    }
    on.blur={pointing.leave(:focus)}
    on.pointerenter={pointing.arrive(:pointer, voice, step)}
    on.pointerleave={pointing.leave(:pointer)}
    on.click={tap(voice, step)}
  >
    if @hit is some(hit) { <Glyph voice={voice} hit={hit}/> }
  </button>
}

fn tap(voice: Voice, step: Step) {
  editor.use_tool(voice, step)
  if counter.order.groove().hit(voice, step) is some(hit) {
    player.audition(:stroke(voice, hit.accent))
  }
}

fn describe(place: Hit?) -> Text {
  hit = place else return "rest"
  if hit.is_pinned { "{hit.accent.name}, pinned" } else { hit.accent.name }
}

fn move_focus(event: KeyEvent) {
  (lane, step) = grid_keys.follow(event, @tab_stop.0, @tab_stop.1, groove_steps) else return
  Window.focus("cell-{lane}-{step}")
  event.prevent_default()
}
