// The four-beat groove.
import ../rules/groove { Step, Voice, groove_steps, steps_per_beat }
import ../rules/journey
import ../state/diner
import ./counts { Counts }
import ./glyph { Glyph }
import ./scale { Scale }

pub view OldBar(scale: Scale) {
  <div
    class="old-bar"
    role="group"
    aria-label="Your groove"
    style.width="{scale.old_span(groove_steps)}%"
  >
    <Counts steps={groove_steps} steps_per_count={steps_per_beat}/>
    for voice in Voice.all {
      <div class="lane voice-{voice.name}">
        <span class="name"><b>{voice.label}</b><small>{voice.drum}</small></span>
        for step in 0..groove_steps { <Cell voice={voice} step={step}/> }
      </div>
    }
  </div>
}

view Cell(voice: Voice, step: Step) {
  live hit = diner.order.groove.hit(voice, step)

  <span
    class="cell"
    class.on-beat={step % steps_per_beat == 0}
    title="{voice.label} on {journey.count_name(step)}"
  >
    if @hit is some(hit) { <Glyph voice={voice} hit={hit}/> }
  </span>
}
