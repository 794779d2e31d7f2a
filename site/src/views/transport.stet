import icons { Icon }
import ../sound/setlist { Routine }
import ../state/player

pub view Transport() {
  <section class="panel" aria-label="Playing">
    <div class="top">
      <PlayButton/>
      <div class="choices" role="group" aria-label="What to play">
        for routine in Routine.all {
          <button aria-pressed={routine == player.routine} on.click={player.set_routine(routine)}>
            {routine.label}
          </button>
        }
      </div>
    </div>
    <div class="bottom">
      <span class="tempo">"{player.tempo} bpm"</span>
      <input
        type="range"
        aria-label="Tempo"
        min="50"
        max="180"
        value={player.tempo}
        on.input={player.set_tempo(value)}
      />
      <label>
        <input
          type="checkbox"
          role="switch"
          checked={player.taps_the_count}
          on.change={player.set_taps_the_count(checked)}
        />
        "Tap the count"
      </label>
    </div>
  </section>
}

pub view PlayButton() {
  <button class="primary play" on.click={player.play_or_stop()}>
    <Icon name={if player.is_playing { icons.square } else { icons.play }}/>
    if player.is_playing { "Stop" } else { "Play" }
  </button>
}
