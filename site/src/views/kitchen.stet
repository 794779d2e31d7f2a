// The scene behind the counter.
import ../rules/meter { Meter, Signature }
import ../sound/setlist { Side }
import ../state/counter
import ../state/player
import ./cook

pub view Kitchen() {
  <svg class="kitchen" viewBox="0 0 400 284" role="img" aria-label="The cook at his griddle">
    <Wall/>
    <OrderSlip side={:old_bar} meter={Signature.four_four.usual_meter()} x={68}/>
    <OrderSlip side={:new_bar} meter={counter.order.way.meter} x={332}/>
    <cook.Body/>
    <Counter/>
    <Bell/>
    <Toaster/>
    <Eggs/>
    <cook.Arms/>
  </svg>
}

view Wall() {
  <defs>
    <pattern id="tiles" width="44" height="40" patternUnits="userSpaceOnUse">
      <path class="grout" d="M0 1h44M0 21h44M1 1v20M23 21v20"/>
    </pattern>
  </defs>
  <rect class="wall" width="400" height="284"/>
  <rect width="400" height="284" fill="url(#tiles)" stroke="none"/>
  <rect class="steel" x="-4" y="16" width="408" height="8"/>
}

// A slip hangs on the rail for each bar, and the one that's being played lights up.
view OrderSlip(side: Side, meter: Meter, x: Int) {
  <g transform="translate({x} 20)">
    <g class="slip" class.playing={player.cue?.position.side == side}>
      <path class="paper" d="M-40 0h80v92l-8-5-8 5-8-5-8 5-8-5-8 5-8-5-8 5-8-5-8 5z"/>
      <text y="23">
        if side == :old_bar { "THE USUAL" } else { "THE SPECIAL" }
      </text>
      <text class="meter" y="56">{meter.signature.label()}</text>
      <text class="grouping" y="76">{meter.grouping_label()}</text>
      if side == :new_bar and counter.outcome is :refused(_) {
        <path class="struck-out" d="M-30 30l60 36M30 30l-60 36"/>
      }
    </g>
    <rect class="steel" x="-12" y="-8" width="24" height="15" rx="3"/>
  </g>
}

view Counter() {
  <rect class="steel" x="-4" y="228" width="408" height="30"/>
  <rect class="front" x="-4" y="258" width="408" height="30"/>
  <path class="griddle" d="M92 220h204l14 30H78z"/>
  <rect class="steel" x="78" y="250" width="232" height="24" rx="3"/>
  for x in [110, 166, 222, 278] {
    <circle class="front" cx={x} cy="262" r="6"/>
    <path d="M{x} 262l3-4"/>
  }
  <path class="bacon" d="M158 232q6-6 12 0t12 0 12 0M152 242q6-6 12 0t12 0 12 0"/>
  <path class="fat" d="M158 232q6-6 12 0t12 0 12 0M152 242q6-6 12 0t12 0 12 0"/>
}

view Eggs() {
  live cracks = player.strokes_heard(:shell)

  <g class="fried" class.moving={@cracks > 0} key={@cracks}>
    <path class="paper" d="M228 232c4-10 22-7 32-7s28 2 26 11-20 8-30 9-32-2-28-13z"/>
    <path class="yolk" d="M246 236c-2-15 24-15 22 0-4 4-18 4-22 0z"/>
  </g>
}

view Bell() {
  live dings = player.strokes_heard(:bell)

  <g class="service-bell voice-bell" class.moving={@dings > 0} key={@dings}>
    <path
      class="rings"
      d="M14 208q4-10 14-14M62 208q-4-10-14-14M6 202q6-14 18-18M70 202q-6-14-18-18"
    />
    <path d="M38 214v-8M32 205h12"/>
    <path class="dome" d="M16 238c0-33 44-33 44 0z"/>
    <path class="shine" d="M24 230q2-8 9-10"/>
    <rect class="griddle" x="12" y="238" width="52" height="7" rx="3"/>
  </g>
}

view Toaster() {
  live pops = player.strokes_heard(:toaster)

  <g class="toaster" class.moving={@pops > 0} key={@pops}>
    <path class="toast" d="M337 220v-28c-8-4-5-14 5-14h24c10 0 13 10 5 14v28z"/>
    <path class="front" d="M322 242v-28q0-16 16-16h32q16 0 16 16v28z"/>
    <path class="shine" d="M330 230v-15q0-9 9-9"/>
    <circle class="steel" cx="368" cy="228" r="5"/>
    <rect class="griddle" x="386" y="212" width="9" height="6" rx="2"/>
    <rect class="steel" x="319" y="240" width="70" height="7" rx="3"/>
  </g>
}
