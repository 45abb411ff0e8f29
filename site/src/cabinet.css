main { max-width: 76rem; margin: 0 auto; padding: 0.5rem clamp(1rem, 3vw, 2rem) 3rem }
hgroup { text-align: center }

ol {
  display: grid;
  grid-template-columns: repeat(auto-fill, minmax(min(10.5rem, 40vw), 1fr));
  gap: 1rem;
  margin: 1.5rem 0 0;
  padding: 0;
  list-style: none;
}

li { display: grid; margin: 0 }

a {
  display: grid;
  align-content: start;
  justify-items: center;
  padding: 0 0.4rem 0.7rem;
  border-radius: 4px;
  color: var(--ink);
  background: var(--paper-lit);
  box-shadow: 0 6px 18px #0007;
  text-align: center;
  text-decoration: none;
  transition: transform 0.2s;
}

a:hover { transform: translateY(-4px) rotate(-1deg) }

svg { width: 88% }
b { font: 1rem/1.25 var(--font-heading) }
small { color: #66583e }

.slab { fill: var(--tint); fill-opacity: 0.35; stroke: var(--tint); stroke-width: 3 }
.figure :global(.edge) { stroke: #4d4029; stroke-width: 20 }
.figure { transition: opacity 0.3s }
.solved .figure { opacity: 0.12 }
.solved:is(:hover, :focus-visible) .figure { opacity: 1 }

@media (forced-colors: active) {
  svg { margin-bottom: 0.4rem; border-radius: 4px; background: var(--paper-lit); box-shadow: 0 0 0 1px CanvasText }
  .figure :global(.edge) { stroke: var(--ink); stroke-width: 24 }
  .solved .figure { opacity: 0.55 }
  .solved .slab { display: none }
  .solved :global(.scrawl) { stroke-width: 8 }
}
