// The cook, in the kitchen's coordinates. His body is behind the counter and his arms are over it.
import ../state/counter
import ../state/player

pub view Body() {
  live is_on_count = player.cue is some(cue) and cue.is_on_count()

  <g class="cook">
    <path class="whites" d="M136 232c-4-52 8-80 44-86h40c36 6 48 34 44 86z"/>
    <path class="apron" d="M168 180h64l8 52h-80zM170 180l6-32M230 180l-6-32"/>
    <path class="whites" d="M200 192c7-2 9 4 13 7s2 10-3 13-16 4-20-3 3-15 10-17z"/>
    <circle class="yolk" cx="201" cy="203" r="5"/>
    <path class="scarf" d="M176 146h48l-20 19 10 13-14-6-14 6 10-13z"/>
    <g class="head" class.nodding={@is_on_count}><Head/></g>
  </g>
}

view Head() {
  live is_refusing = counter.outcome is :refused(_)
  live is_in_the_groove = player.cue?.position.side == :new_bar

  <circle class="skin" cx="162" cy="116" r="8"/>
  <circle class="skin" cx="238" cy="116" r="8"/>
  <path class="skin" d="M164 84h72v34c0 50-72 50-72 0z"/>
  <path class="whites" d="M166 72c-30-8-20-48 10-40 8-22 42-22 50 0 30-8 38 32 8 40z"/>
  <path class="fold" d="M184 70l-3-18M200 70V48M216 70l3-18"/>
  <rect class="whites" x="162" y="70" width="76" height="18" rx="4"/>
  <circle class="cheek" cx="175" cy="121" r="7"/>
  <circle class="cheek" cx="225" cy="121" r="7"/>
  if @is_in_the_groove {
    <path class="feature" d="M179 111q6-8 12 0M209 111q6-8 12 0"/>
    <path class="mouth" d="M189 135h22c-1 17-21 17-22 0z"/>
  } else {
    <circle class="hair" cx="185" cy="109" r="2.6"/>
    <circle class="hair" cx="215" cy="109" r="2.6"/>
    <path class="feature" d={if @is_refusing { "M192 146q8-6 16 0" } else { "M191 141q9 7 18 0" }}/>
  }
  <path
    class="feature"
    d={
      if @is_refusing { "M177 101l14-6M223 101l-14-6" } else { "M177 99q7-5 14-2M223 99q-7-5-14-2" }
    }
  />
  <path class="hair" d="M200 124c-14-6-18 8-31 2 4 14 24 13 31 6 7 7 27 8 31-6-13 6-17-8-31-2z"/>
  <ellipse class="skin" cx="200" cy="119" rx="8" ry="7"/>
}

// Each arm is keyed by its count of strokes, so that its animation starts again with every one.
pub view Arms() {
  live scrapes = player.strokes_heard(:spatula)
  live cracks = player.strokes_heard(:shell)

  <g class="cook spatula-arm" class.moving={@scrapes > 0} key={@scrapes}>
    <path class="handle" d="M110 184l12 32"/>
    <path class="blade" d="M112 215h20l12 19h-32z"/>
    <path class="slots" d="M118 220l1 9M124 220l3 9M129 220l6 9"/>
    <path class="whites" d="M166 151c-26-4-50 4-64 22l18 16c10-10 22-13 36-11"/>
    <circle class="skin" cx="110" cy="186" r="12"/>
    <path class="flash" d="M102 228l-12-6M104 220l-8-10M152 228l10-7"/>
  </g>
  <g class="cook egg-arm" class.moving={@cracks > 0} key={@cracks}>
    <path class="whites" d="M234 151c22-8 42-6 58 6l-12 21c-12-6-22-5-36 0"/>
    <ellipse class="egg" cx="282" cy="189" rx="11" ry="14"/>
    <path class="fracture" d="M272 193l6 3 4-5 4 6 6-5"/>
    <circle class="skin" cx="287" cy="173" r="12"/>
    <path class="flash" d="M264 198l-9 2M300 198l9 3M266 188l-9-4"/>
  </g>
}
