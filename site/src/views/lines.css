.lines { position: relative; height: var(--lines); margin-block: 2px }
svg { display: block; width: 100%; height: 100% }
path { transition: d 0.35s ease }
.ribbon { fill: var(--mint); opacity: 0.4 }
.line { fill: none; stroke: var(--voice); vector-effect: non-scaling-stroke; opacity: 0.8 }
.lit { opacity: 1; stroke-width: 7; filter: saturate(1.5) }
.dropped { stroke-dasharray: 3 3 }

.cross {
  position: absolute;
  translate: -50% -30%;
  color: var(--voice);
  font-size: 1.3rem;
  font-weight: 800;
  line-height: 1;
}
