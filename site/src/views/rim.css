.band { fill: none; stroke-width: 46 }
.key { stroke: oklch(0.76 0.14 var(--hue)); stroke-width: 10 }
.edge, .ticks { fill: none; stroke: #4a3513; stroke-width: 1.5 }

.letter {
  fill: #3a290d;
  font: 700 28px var(--font-heading);
  text-anchor: middle;
  dominant-baseline: central;
}
