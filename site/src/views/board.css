.board { --gutter: 4.6rem; --lane: 34px; --lines: 88px }
header { display: flex; flex-wrap: wrap; align-items: center; gap: 0.4rem 0.6rem }
h2 small { font: 400 0.8rem var(--font-sans); color: var(--faded-ink) }

/* The tools share a row with the old bar, which grows if they need it to, so nothing lies over them. */
.bars { display: grid; grid-template-columns: minmax(0, 1fr); align-items: end; margin: 0.3rem 0 0 var(--gutter) }
.tool-pad, .bars > :global(.old-bar) { grid-area: 1 / 1 }
.tool-pad { place-self: start end; width: calc(20% - 0.8rem) }

.outcome { display: block; margin: 0; padding: 0 }
.served { position: relative }

.signature {
  position: absolute;
  right: 100%;
  width: var(--gutter);
  height: calc(4 * var(--lane));
  display: grid;
  align-content: center;
}

.signature b { color: var(--cherry); font-size: 1.9rem }

.within-reach { display: none }

/* Here the other Play is above the board and not beside it. This one and Undo stay in sight. */
@media (max-width: 1060px) {
  header { position: sticky; top: 0; z-index: 2; margin-block: -0.3rem 0; padding-block: 0.3rem; background: var(--cream) }
  .within-reach { display: block }
  .within-reach :global(.play) { height: 40px }
  .bars :global(button) { scroll-margin-block: 6rem 4.5rem }
}

@media (max-width: 640px) {
  .board { --gutter: 0px; --lane: 36px; --lines: 70px }
  .bars { display: block }
  .tool-pad { position: relative; place-self: auto; width: auto; margin-bottom: 0.3rem }
  .served { display: flex; flex-direction: column }
  .signature { position: static; order: 1; width: auto; height: auto; display: flex; gap: 0.6rem; align-items: baseline }
  .signature b { font-size: 1.2rem }
  .season-pad { order: 2 }
  .within-reach { margin-left: auto }
}
