.scrawl {
  fill: none;
  stroke: var(--ink);
  stroke-width: 2.2;
  stroke-dasharray: 1 2;
  animation: write 2s var(--write-after, 0s) ease-in-out backwards;
}

@keyframes write { from { stroke-dashoffset: 1.01 } }
