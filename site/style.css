@import "stet/look";

@palette { color: #c9302c; gray: warm }

/* Each view has its own sheet beside it. This one has the colors and the parts that they share. */
:root {
  --ink: #33221c;
  --faded-ink: #705a4d;
  --cream: #fff8e7;
  --crust: #f0e2c2;
  --night: #10343a;
  --mint: #bfe5d6;
  --cherry: #c9302c;
  --yolk: #f7b319;
  --font-heading: Rockwell, "Roboto Slab", Georgia, "DejaVu Serif", serif;
  --radius: 8px;
}

body { background: var(--night); color: var(--ink) }

.voice-bell { --voice: #7c53b8 }
.voice-spatula { --voice: #17868c }
.voice-shell { --voice: #dc9400 }
.voice-toaster { --voice: #a9501e }

.panel {
  background: var(--cream);
  border-radius: 14px;
  box-shadow: 0 4px 0 #0004;
  padding: 0.8rem 1rem;
  min-width: 0;
}

h2 { font-family: var(--font-heading); font-size: 1.05rem; margin: 0 }

.choices { display: flex; flex-wrap: wrap; gap: 0.3rem }

.choices > button {
  flex: 1 1 auto;
  padding-inline: 0.55rem;
  border: 1.5px solid var(--ink);
  background: white;
  color: var(--ink);
  font-weight: 700;
}

.choices > button:hover { background: var(--crust) }
.choices > button[aria-pressed="true"] { background: var(--night); color: var(--cream) }

@media (max-width: 640px) {
  .panel { padding-inline: 0.55rem }
}

@media (prefers-reduced-motion: reduce) {
  * { animation: none !important; transition: none !important }
}
