.shadow { fill: rgb(10 14 24 / 0.3) }
.steel { fill: #e8ebf0; stroke: #2b3147; stroke-width: 1.5 }
.north { fill: #d3303a }
.south { fill: #2563c9 }
.copper { fill: #b4601f }
.glint, .arrow, .force { fill: none; stroke-linecap: round; stroke-linejoin: round }
.glint { stroke: rgb(255 255 255 / 0.5); stroke-width: 3 }
.arrow { stroke: #fff; stroke-width: 4 }
.force { stroke: rgb(30 36 60 / 0.6); stroke-width: 2.5; stroke-dasharray: 1 8 }
.base { fill: #27304a; stroke: var(--brass); stroke-width: 3 }
.carried .base { fill: var(--brass); stroke: #27304a }
.beyond-rim { opacity: 0.45 }

/* On a small table it takes two lines, to stay between the corner buttons. */
.refusal { position: absolute; inset: auto 2.75rem 0; margin: 0; text-align: center; pointer-events: none }

.refusal span {
  display: inline-block;
  padding: 0.1rem 0.75rem;
  border: 1px solid var(--brass);
  border-radius: 1rem;
  background: #10161f;
  color: var(--foreground);
  font-size: 0.85rem;
}

text {
  fill: #fff;
  font: 700 26px var(--font-heading);
  text-anchor: middle;
  dominant-baseline: central;
}
