.crystal {
  transform-box: fill-box;
  transform-origin: center;
  transition: transform 1.3s cubic-bezier(0.5, 0, 0.3, 1), opacity 1.3s cubic-bezier(0.8, 0, 0.6, 1);

  @starting-style { opacity: 0; transform: translateY(-24px) scale(1.08) }
}

.crystal.lifted { opacity: 0; transform: translate(30px, -110px) rotate(7deg) scale(1.35) }
.crystal.lifted:nth-child(even) { transform: translate(-30px, -110px) rotate(-6deg) scale(1.35) }

.shadow { fill: none; stroke: var(--tint-deep); stroke-width: 5; opacity: 0.35; translate: 2px 4px; filter: blur(3px) }
.body { fill: var(--tint); opacity: 0.34 }
.rim { fill: none; stroke: var(--tint-deep); stroke-width: 1.6; opacity: 0.85 }
.cracks { fill: none; stroke: #fff; stroke-width: 0.7; opacity: 0.65 }
.grain { fill: none; stroke: var(--tint-deep); stroke-width: 1.1; opacity: 0.75 }

/* The light comes from the top left. */
.facet { fill: #fff; fill-opacity: 0.55; stroke: #fff; stroke-opacity: 0.7; stroke-width: 0.6 }
.side-7 { fill-opacity: 0.75 }
.side-1, .side-5 { fill: var(--tint); fill-opacity: 0.25 }
.side-2, .side-4 { fill: var(--tint); fill-opacity: 0.5 }
.side-3 { fill: var(--tint-deep); fill-opacity: 0.3 }

.mark-face rect { fill: #fff; stroke: var(--tint-deep); stroke-width: 1.4 }
.mark-face text { fill: var(--ink); font: 700 23px var(--font-sans); text-anchor: middle }
.tie { stroke: var(--ink); stroke-width: 2.5 }

.mark-icon { width: 1.3em }
.shift-arrow { width: 1.1em; fill: none; stroke: currentColor; stroke-width: 2.2 }
