.borders { fill: none; stroke: #fffaf0; stroke-width: 3; stroke-linecap: round }
.grain { fill: none; stroke: rgb(60 40 30 / 0.3); stroke-width: 1.2 }
