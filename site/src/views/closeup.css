.closeup { display: grid; grid-template-columns: 8rem 1fr; gap: 1rem; align-items: center }
.closeup dl { display: grid; gap: 0.15rem; margin: 0; font-size: 0.9rem }
.doing { display: block; color: var(--foreground) }

.from-neighbors { --ink: #14a06f }
.from-iron { --ink: #b06ae0 }
.from-planet { --ink: #2f8df0 }
.from-magnet { --ink: #f0642f }
.from-combined { --ink: #161c2e }

.part { display: flex; justify-content: space-between }
.part dt { display: flex; gap: 0.4em; align-items: center; color: inherit; font-size: inherit }
.part dd { margin: 0; font-variant-numeric: tabular-nums }
.part.from-combined { padding-top: 0.15rem; border-top: 1px solid rgb(255 255 255 / 0.2); font-weight: 700 }

.way { width: 1.1em; height: 1.1em; fill: none; stroke: var(--ink); stroke-width: 2.2; stroke-linecap: round }
.from-combined .way { stroke: currentColor }

.lens { fill: #f3ecdc; stroke: var(--brass); stroke-width: 2 }
.pin { fill: var(--brass); stroke: #4a3513 }
.arrow { fill: none; stroke: var(--ink); stroke-width: 2.4; stroke-linecap: round; stroke-linejoin: round }
.arrow.from-combined { stroke-width: 3.6 }
