.speech {
  position: relative;
  margin-top: 0.5rem;
  padding: 0.4rem 0.3rem;
  border-radius: 20px;
  background: white;
  box-shadow: 0 4px 0 #0004;
  text-align: center;
}

.speech::before {
  content: "";
  position: absolute;
  bottom: 100%;
  left: calc(50% - 16px);
  border: 11px solid transparent;
  border-bottom: 18px solid white;
}

small { color: var(--faded-ink) }
p { display: flex; flex-wrap: wrap; justify-content: center; gap: 0.2rem 0.55em; margin: 0; font: 700 1.1rem / 28px var(--font-sans) }
.long { column-gap: 0.45em; font-size: 0.88rem }
.word { padding-inline: 0.35em; border-radius: 8px; background: var(--crust) }
.word span { padding-block: 2px; border-radius: 5px }
.word span:first-child { color: var(--cherry) }
.word span.spoken { background: var(--yolk); color: var(--ink) }
