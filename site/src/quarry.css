main { display: grid; gap: 2rem; max-width: 62rem; margin: 0 auto; padding: 0.5rem clamp(1rem, 3vw, 2rem) 3rem }
hgroup { text-align: center }
.inset { max-width: calc(100% - 2rem) }

section { display: grid; grid-template-columns: 1fr auto; align-items: center; gap: 0.3rem 1rem }
section > .story, ol { grid-column: 1 / -1 }
h2 { display: flex; align-items: baseline; gap: 0.8rem; font: 1.6rem/2.6rem var(--font-heading) }
.count { font: 1rem var(--font-sans); font-variant-numeric: tabular-nums; color: var(--gold) }

ol { display: grid; grid-template-columns: repeat(10, 1fr); gap: 0.5rem; margin: 0.5rem 0 0; padding: 0; list-style: none }
li { display: grid; margin: 0 }

/* A tile is rough stone until it's solved, and then it's paper. */
.tile {
  position: relative;
  aspect-ratio: 5 / 6;
  border-radius: 4px;
  color: var(--cream);
  background: #ffffff14;
  text-decoration: none;
  transition: transform 0.2s;
}

.tile:hover { transform: translateY(-3px) rotate(-1deg) }
.tile.solved { color: var(--ink); background: var(--paper-lit) }
.tile > * { position: absolute }

b { inset: 0.2rem auto auto 0.4rem; font: 1rem/1.2 var(--font-heading) }
svg { inset: auto 0 4%; width: 100%; height: 76% }
.figure { opacity: 0.45 }
.figure :global(.edge) { stroke: none }
.solved :global(.scrawl) { stroke-width: 6; animation: none }

small { inset: auto 0 0; border-radius: 0 0 4px 4px; font-size: 0.8rem; text-align: center; color: var(--ink); background: var(--gold) }

@media (max-width: 44rem) {
  ol { grid-template-columns: repeat(5, 1fr) }
  section > .story { font-size: 1rem; line-height: 1.35 }
}

@media (forced-colors: active) {
  .tile { border: 1px dashed }
  .figure { opacity: 1 }
  .figure :global(.letter .wash) { stroke: LinkText }
  .tile.solved { forced-color-adjust: none; border: 3px solid CanvasText; outline-color: Highlight }
  .solved :global(.scrawl) { stroke-width: 14 }
}
