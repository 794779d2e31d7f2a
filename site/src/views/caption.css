.caption { margin: 0.4rem 0 0; color: var(--faded-ink); font-size: 0.8rem; text-align: center }
b { color: var(--ink) }

/* The room is kept for the longest caption, so that the cards below don't move under a finger. */
@media (max-width: 760px) {
  .caption { min-height: 3lh }
}
