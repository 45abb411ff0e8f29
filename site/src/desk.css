.desk {
  display: grid;
  grid-template: "page title" auto "page notes" 1fr / minmax(0, max(100dvh - 7.5rem, 20rem)) 22rem;
  justify-content: center;
  gap: 1.5rem 3rem;
  padding: 0.5rem 2rem 2rem;
}

hgroup { grid-area: title }
h1 { outline: none }
.page { grid-area: page }
.notes { grid-area: notes; display: flex; flex-direction: column; gap: 1.4rem }

.gauges { display: grid; gap: 1rem }
.gauge { display: grid; grid-template-columns: 1fr auto; align-items: baseline; gap: 0.3rem }
.reading { color: var(--soft); font-variant-numeric: tabular-nums }
.reading b { font: 1.4rem/1 var(--font-heading); color: var(--cream) }
.bars { grid-column: 1 / -1; display: flex; gap: 2px; height: 0.8rem; transform: skewX(-15deg) }
.bars span { flex: 1; background: #ffffff1f; transition: background 0.2s }
.of-drops .full { background: var(--cream) }
.of-steps .full { background: var(--gold) }

/* It keeps room for two lines, so that the buttons below it stay put. */
.remark { min-height: 2.8em; font: italic 1.1rem/1.4 var(--font-heading); color: var(--gold) }
.remark.amiss { color: #ff9d8f }

.buttons { display: flex; flex-wrap: wrap; gap: 0.5rem }
.buttons.tools { display: grid; grid-template-columns: 1fr 1fr }
.buttons > * { flex: auto; min-height: 2.8rem }
.buttons > :not(.primary) { background: #ffffff14; border: 1px solid #ffffff24 }
.buttons > :not(.primary, :disabled):hover { background: #ffffff26 }

.hint { color: var(--soft) }
.onward { display: grid; grid-auto-rows: 2.8rem; margin-top: -0.4rem }

.slabs { display: flex; flex-wrap: wrap; gap: 0.4rem; margin: 0.5rem 0 0; padding: 0; list-style: none }

.slabs li {
  display: flex;
  align-items: center;
  gap: 0.25rem;
  padding: 0.25rem 0.7rem;
  font-size: 0.95em;
  color: var(--tint);
  background: color-mix(in srgb, var(--tint) 16%, transparent);
  clip-path: polygon(0.5rem 0, 100% 0, calc(100% - 0.5rem) 100%, 0 100%);
}

@media (max-height: 46rem) {
  .desk { row-gap: 1rem; padding-bottom: 1rem }
  .notes, .gauges { gap: 0.8rem }
}

@media (max-width: 44rem), (max-aspect-ratio: 1) {
  .desk {
    grid-template: "title" "page" "notes" / minmax(0, max(60dvh, 22rem));
    gap: 1rem;
    padding: 0 1rem 2rem;
  }

  hgroup { gap: 0.25rem }
  h1 { font-size: 1.6rem }
  .story { font-size: 1rem; line-height: 1.35 }
  .notes { gap: 0.7rem }
  .gauges { grid-template-columns: 1fr 1fr }
  .bars { gap: 1px; height: 0.5rem }
  .remark { font-size: 1rem }
  .legend { order: 1 }
  .onward { margin-top: 0 }
}
