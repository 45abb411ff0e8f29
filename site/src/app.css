header { display: flex; align-items: center; justify-content: space-between; gap: 0.5rem; padding: 1rem 2rem }

/* The name has a twin of its own. */
.wordmark { font: italic 1.5rem var(--font-heading); text-shadow: 0.2em 0.24em 0 #6cc8e03d; white-space: nowrap }

nav { display: flex; gap: 0.25rem; margin-inline-start: auto }
.tally { color: var(--gold); font-variant-numeric: tabular-nums }

/* Four icons are hard to tell apart, so it's the words that stay on a narrow screen. */
@media (max-width: 58rem) {
  header { padding: 0.6rem 0.5rem 0.6rem 1rem }
  .wordmark { font-size: 1.2rem }
  nav { gap: 0 }
  nav > * { min-width: 0; width: auto; padding-inline: 0.55rem }
  nav :global(svg) { display: none }
}

@media (max-width: 38rem) {
  header { flex-wrap: wrap; gap: 0; padding-block: 0.3rem 0.5rem }
  nav { order: 1; flex: 100%; flex-wrap: wrap; justify-content: space-between; margin-inline-start: -0.4rem }
  nav > * { padding-inline: 0.4rem; font-size: clamp(0.75rem, 3.8vw, 0.95rem) }
}
