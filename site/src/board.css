.paper {
  --line-width: 7.5px;
  border-radius: 6px;
  background: var(--paper-lit);
  box-shadow: 3px 3px 0 #cdbf9f, 6px 6px 0 #968a70, 0 24px 60px #000a;
}

svg { display: block; width: 100%; overflow: visible; cursor: crosshair; touch-action: none; user-select: none }
svg:focus:not(:focus-visible) { outline: none }
svg > :global(*) { pointer-events: none }

/* Once the figure is whole, the ink swells to fill it, and the twins can't be told from the stroke. */
.solved { --line-width: 13px; --twin-ink: var(--ink) }
.solved svg { cursor: default; touch-action: auto }

/* It's painted after the slabs to keep it sharp, and blended so that it seems to be under them. */
.figure { mix-blend-mode: multiply }
.dots { stroke: #4d4029; stroke-width: 3.4; opacity: 0.7 }

/* The twins leave with the slabs, and then the stroke is written out again by hand. */
.figure, .slab-marks, .twins, .dots, .line { transition: opacity 0.9s 0.3s, visibility 1.2s }
.lifted { --write-after: 1.3s }
.lifted .figure, .lifted .slab-marks, .lifted .twins { opacity: 0; visibility: hidden }
.lifted .dots { opacity: 0.25 }
.lifted .line { opacity: 0; transition: opacity 2.2s 1.1s cubic-bezier(0, 0.9, 0.4, 0.85) }

@media (forced-colors: active) {
  svg { border-radius: inherit; background: var(--paper-lit); box-shadow: 0 0 0 1px CanvasText; outline-color: Highlight }
  .dots, .lifted .dots { stroke: var(--ink); opacity: 1 }
}
