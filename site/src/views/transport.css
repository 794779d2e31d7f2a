.top, .bottom { display: flex; align-items: center; gap: 0.5rem }
.bottom { margin-top: 0.6rem; font-size: 0.85rem; white-space: nowrap }
.play { flex: none; width: 6.2rem; height: 44px; border-radius: 22px; font: 700 1.1rem var(--font-heading) }
.play :global(svg) { fill: currentColor }
.choices { flex: 1 }
.choices > button { padding-inline: 0.3rem; font-size: 0.8rem }
.tempo { flex: none; width: 3.7rem; font-weight: 700 }
input[type="range"] { flex: 1; min-width: 0 }
label { flex: none; font-size: 0.85rem }
