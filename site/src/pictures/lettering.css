.letter { fill: none }
.edge { stroke: #4a4f5c; stroke-width: 14.5 }

/* The slabs have all the hues, so the letters are gray. Those that cross differ in tone. */
.wash { stroke: #adbad2; stroke-width: 12.5 }
.letter-1 .wash { stroke: #dfe1e4 }

@media (forced-colors: active) {
  .edge { stroke-width: 17.5 }
  .wash { stroke: #f2f2f2 }
  .letter-1 .wash { stroke: #fff }
}
