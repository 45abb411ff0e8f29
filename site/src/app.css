header { display: flex; align-items: center; justify-content: space-between; gap: 0.5rem; padding: 1rem 2rem }

/* The name has a twin of its own. */
.wordmark { font: italic 1.5rem var(--font-heading); text-shadow: 0.2em 0.24em 0 #6cc8e03d; white-space: nowrap }

nav { display: flex; gap: 0.25rem }
.tally { color: var(--gold); font-variant-numeric: tabular-nums }
.alert { width: fit-content; margin: 0 auto 1rem }

@media (max-width: 50rem) {
  .label { position: absolute; width: 1px; height: 1px; overflow: hidden; clip-path: inset(50%) }
  nav { gap: 0 }
  nav > * { min-width: 0; width: auto; padding-inline: 0.55rem }
  header { padding: 0.6rem 0.5rem 0.6rem 1rem }
  .wordmark { font-size: clamp(0.85rem, 4.4vw, 1.4rem) }
}
