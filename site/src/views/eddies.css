/* It fades in after a pause, so one that lasts only for a moment is never seen. */
.whirlpool { animation: appear 0.3s 0.1s backwards }
.whirlpool circle { fill: #27304a; stroke: #fffaf0; stroke-width: 1.5 }
.whirlpool path { fill: none; stroke: #ffd98a; stroke-width: 2; stroke-linecap: round }

@keyframes appear { from { opacity: 0 } }
