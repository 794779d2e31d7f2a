.glyph {
  display: block;
  flex: none;
  width: 30px;
  height: 30px;
  max-width: max(125%, 18px);
  overflow: visible;
  stroke: var(--ink);
  stroke-width: 1.3;
  stroke-linejoin: round;
  stroke-linecap: round;
  pointer-events: none;
  transition: scale 0.25s ease-out;
}

:global(.struck) > .glyph { scale: 1.55; transition-duration: 0.03s; filter: drop-shadow(0 0 4px var(--yolk)) }

.food { transform-origin: 12px 12px }
.medium .food { scale: 0.78 }
.soft .food { scale: 0.56 }
.solid { fill: var(--voice) }
.slots { stroke: white }
.yolk { fill: var(--yolk); stroke: var(--voice) }
.crumb { fill: #f3c987; stroke: none }
.needle { stroke-width: 1.8 }
.pin { fill: #ee2d2a; stroke: white }
.ring { fill: #eef8e8; stroke: #2f7d32; stroke-dasharray: 2.6 2.5; stroke-linecap: butt }
.ring + .food { opacity: 0.75; transform: scale(0.82) }
