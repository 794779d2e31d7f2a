.counts { display: flex; color: var(--faded-ink); font-size: 0.72rem; line-height: 22px }
span { flex: 1 1 0; min-width: 0; text-align: center; border-radius: 11px }
.count { color: var(--ink); font-size: 0.9rem; font-weight: 800 }
.now { background: var(--cherry); color: white }

@media (max-width: 640px) {
  .crowded span:not(.count) { font-size: 0 }
}
