.figures { display: flex; justify-content: space-between; gap: 0.5rem; margin: 0 }
.figures div { display: flex; flex: 1 1 0; flex-direction: column-reverse; justify-content: flex-end }
.figures dd { margin: 0; font: 600 1.5rem / 1.1 var(--font-heading); font-variant-numeric: lining-nums tabular-nums }
.figures dt { color: var(--muted-foreground); font-size: 0.78rem; line-height: 1.2 }
