h2 { margin-bottom: 0.7rem; color: var(--cherry); font-size: 1.4rem; outline: none }
li + li { margin-top: 0.4rem }
h3 { margin-top: 1rem; font: 700 1.1rem var(--font-heading) }
