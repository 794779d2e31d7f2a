.diner {
  min-height: 100dvh;
  padding: 16px 1.1rem 2rem;
  color: var(--ink);
  background:
    repeating-conic-gradient(var(--cream) 0 25%, var(--cherry) 0 50%) top left / 16px 16px repeat-x,
    var(--night);
}

header, main { max-width: 1400px; margin-inline: auto }
header { display: flex; flex-wrap: wrap; align-items: center; gap: 0.2rem 1.4rem; padding-block: 0.65rem }
header p { flex: 1 1 16rem; margin: 0; color: var(--mint) }

.extras { display: flex; gap: 0.4rem }
.extras > :global(button) { border: 1.5px solid #5fa99a; background: none; color: var(--cream) }
.extras > :global(button:hover) { background: #ffffff22 }

h1 {
  margin: 0;
  font-size: clamp(1.6rem, 7vw, 2.15rem);
  font-style: italic;
  color: #fff4cf;
  text-shadow: 0 0 4px var(--yolk), 0 0 18px #f78c19;
}

h1 span { color: #ffe3e6; font-size: 0.7em; text-shadow: 0 0 4px #ff5d73, 0 0 16px #ff2d4d }

main { display: grid; grid-template-columns: 372px minmax(0, 1fr); gap: 0.9rem; align-items: start; padding: 0 }
.kitchen-side, .counter-side { display: grid; grid-template-columns: minmax(0, 1fr); gap: 0.9rem }

@media (max-width: 1060px) {
  main { grid-template-columns: minmax(0, 1fr) }
  .kitchen-side { grid-template-columns: minmax(0, 1fr) minmax(372px, 1.4fr) }
  .scene { grid-row: span 2 }
}

@media (max-width: 760px) {
  .kitchen-side { grid-template-columns: minmax(0, 1fr) }
  .diner { padding-inline: 0.45rem }
}
