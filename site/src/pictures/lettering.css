.letter { fill: none }
.edge { stroke: #7d6a48; stroke-width: 14.5 }
.wash { stroke: #e6d2a0; stroke-width: 12.5 }

/* Letters that cross are easier to read in different tones. */
.letter-1 .wash { stroke: #cfd2d6 }
