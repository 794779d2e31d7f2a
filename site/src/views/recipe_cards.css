.recipes :global([role="tablist"]) {
  display: grid;
  grid-template-columns: repeat(3, minmax(0, 1fr));
  gap: 0.6rem;
  width: auto;
  overflow: visible;
  border: 0;
  box-shadow: none;
}

.recipes :global([role="tab"]) {
  display: block;
  height: auto;
  padding: 0.5rem 0.7rem;
  border: 3px solid transparent;
  border-radius: 14px;
  background: #d3e5dc;
  box-shadow: 0 4px 0 #0004;
  color: var(--ink);
  text-align: left;
  white-space: normal;
}

.recipes :global([role="tab"]:hover) { background: var(--cream) }
.recipes :global([role="tab"][aria-selected="true"]) { background: var(--cream); border-color: var(--yolk) }

.recipe { display: flex; flex-direction: column; gap: 0.25rem; height: 100%; font-size: 0.8rem; line-height: 1.25 }
.title { display: flex; flex-wrap: wrap; align-items: center; justify-content: space-between }
.title b { font: 700 1.05rem var(--font-heading) }
.verb { padding: 0.1rem 0.5rem; border-radius: 1rem; background: white; font-size: 0.72rem; font-weight: 700 }
:global([aria-selected="true"]) .verb { background: var(--yolk) }
.blurb { min-height: 2.5em; color: var(--faded-ink); font-weight: 400 }
.tally { font-weight: 600 }
.seasoned { align-self: start; padding: 0.1rem 0.5rem; border-radius: 1rem; background: #2f7d32; color: white; font-size: 0.72rem; font-weight: 700 }
.same { color: var(--faded-ink); font-style: italic; font-weight: 600 }
.recipe svg { width: 100%; height: auto }
rect { fill: white }
circle { fill: var(--voice) }

@media (max-width: 640px) {
  .recipes :global([role="tablist"]) { gap: 0.35rem }
  .recipes :global([role="tab"]) { padding: 0.35rem }
  .title { flex-direction: column; align-items: start; gap: 0.2rem }
  .title b { font-size: 0.78rem }
  .blurb { display: none }
  .tally, .same { font-size: 0.72rem }
}
