.stroke, .twin, .stray { fill: none; stroke-width: var(--line-width); transition: stroke-width 0.7s, stroke 0.7s }
.stroke { stroke: var(--ink) }
.twin { stroke: var(--twin-ink, var(--tint-deep)); animation: soak 0.25s }
.stray { stroke: var(--stray) }

.cross circle { fill: var(--stray) }
.cross path { stroke: #fff; stroke-width: 1.6 }

.nib { fill: var(--ink); transition: translate 0.07s }
.steel { fill: var(--gold); stroke: var(--ink); stroke-width: 1 }
.aim { fill: none; stroke: var(--ink); stroke-width: 1.5 }

.ray { stroke: var(--tint-deep); animation: soak 0.25s }
.ray circle { fill: var(--tint); stroke-width: 2 }
.beam { stroke-width: 1.6; stroke-dasharray: 0 5 }
.landing { fill: var(--tint); fill-opacity: 0.1; stroke-opacity: 0.5; stroke-width: 0.8; stroke-dasharray: 4 4 }

.pencil { fill: none; stroke: var(--ink); stroke-width: 2; stroke-dasharray: 3 5 }
.pencil circle { transform-box: fill-box; transform-origin: center; animation: home-in 0.7s ease-out }
.halo { stroke: #fff; stroke-width: 4.5 }

@keyframes home-in { from { opacity: 0; transform: scale(4) } }
@keyframes soak { from { opacity: 0 } }

@media (forced-colors: active) {
  .pencil circle { stroke-width: 3.5; stroke-dasharray: 5 6 }
  .aim { stroke-width: 2.5 }
}
