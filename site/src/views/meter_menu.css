.choices.signatures { display: grid; grid-template-columns: repeat(4, 1fr); margin-top: 0.5rem }
.signatures button { font-family: var(--font-heading); font-size: 1.1rem }
.signatures .home { grid-area: 1 / 4 / 3; height: auto; font-size: 0.85rem; white-space: normal }
h3 { margin: 0.6rem 0 0.25rem; font: 600 0.8rem var(--font-sans); color: var(--faded-ink) }
.choices.groupings button { padding-inline: 0.15rem; font-size: 0.8rem }
