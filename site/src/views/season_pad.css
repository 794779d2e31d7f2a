.rack { position: relative; display: flex; flex-wrap: wrap; align-items: center; gap: 0.3rem 0.8rem; margin-top: 0.4rem }
h3 { position: absolute; right: 100%; width: var(--gutter); margin: 0; font: 700 0.85rem var(--font-heading) }
.rack .choices { flex: 1 1 auto; flex-wrap: nowrap }
.rack .choices > button { gap: 0.25rem; padding-inline: 0.3rem; font-size: 0.8rem }
.sample { display: flex; width: 20px }
.sample :global(.glyph) { max-width: 100% }
.steady { padding-inline: 0.5rem; border: 1.5px solid var(--ink); background: var(--mint); color: var(--ink); font-size: 0.8rem; font-weight: 700 }
.steady:enabled:hover { background: var(--crust) }
.reset { font-size: 0.8rem }
.advice { display: flex; align-items: center; justify-content: space-between; gap: 0.6rem; min-height: 26px; margin: 0.35rem 0 0; padding: 0.15rem 0.5rem; border-radius: 6px; background: var(--crust); font-size: 0.8rem }
.advice p { margin: 0 }
.advice button { flex: none; font-size: inherit }

/* A refusal stays in sight, even if the close-up is at the foot of the screen. */
.objection { position: sticky; bottom: 0; background: #fdebe2; box-shadow: inset 0 0 0 1.5px var(--cherry); color: #9c1f1c; font-weight: 600 }

.swipe { display: flex; align-items: center; justify-content: space-between; margin: 0.3rem 0 0; color: var(--faded-ink); font-size: 0.75rem }
.scraps { margin-top: 0.35rem }
.choices.scraps > button { flex: none; gap: 0.2rem; padding-inline: 0.4rem; font-size: 0.8rem }

@media (max-width: 640px) {
  h3 { position: static; flex: 1; width: auto; font-size: 1rem }
  .rack .choices { order: 1; flex-basis: 100%; gap: 0.2rem }
  .rack .choices > button { flex: 1 1 0; flex-direction: column; gap: 0; min-width: 0; height: 48px; padding: 0; font-size: 0.72rem }
  .steady { height: 40px }
  .sample { height: 22px; align-items: center }
  .advice { min-height: calc(2lh + 0.3rem) }
}
