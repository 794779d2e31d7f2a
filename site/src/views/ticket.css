.ticket { border: 0 }
summary { padding: 0; font: 700 1.05rem var(--font-heading) }
p { margin-block: 0.5rem; color: var(--faded-ink) }
.heft { display: inline-block; padding-inline: 5px; border-radius: 4px; background: var(--yolk); font-weight: 700 }
.ticket :global(th), .ticket :global(td) { padding-inline: 10px }
