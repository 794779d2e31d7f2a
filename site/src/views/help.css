h2 { margin-bottom: 0.7rem; color: var(--cherry); font-size: 1.4rem }
li + li { margin-top: 0.4rem }
