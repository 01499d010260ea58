.chart { display: block; width: 100%; scroll-margin-block: 0.25rem }
.paper { fill: #f3ecdc }
.grid { stroke: #e2d8c0 }
.axes { stroke: #bfb08c }
.trace { fill: none; stroke: #27304a; stroke-width: 1.8; stroke-linejoin: round }
.earlier, .swatch { fill: none; stroke: #a3a5b0; stroke-width: 1.4; stroke-linejoin: round }
.now { fill: #d3303a; stroke: #fff; stroke-width: 1.5 }
text { fill: var(--muted-foreground); font-size: 11.5px; text-anchor: middle }
.legend { fill: #62667a; font-size: 10px; text-anchor: start }

/* A label has a halo of paper, so it can be read over the lines and the dot. */
.cascade { fill: #b3202c; stroke: #f3ecdc; stroke-width: 3; paint-order: stroke; font-weight: 700; text-anchor: end }
.cascade.falling { text-anchor: start }
