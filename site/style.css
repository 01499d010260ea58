@import "stet/look";

@palette { color: #d9b566; gray: cool }

:root {
  --font-heading: "Iowan Old Style", "Palatino Linotype", Palatino, Georgia, serif;
  --font-size: 14px;
  --brass: #e2c27c;
}

body {
  display: grid;
  align-content: center;
  min-height: 100dvh;
  background: radial-gradient(circle at 50% 45%, #263545, #10161f 75%) fixed #10161f;
}

.room {
  display: grid;
  grid-template:
    "title table right" min-content
    "left table right" 1fr
    / 19rem minmax(0, calc(100dvh - 2.5rem)) 19rem;
  gap: 0.9rem 1.75rem;
  justify-content: center;
  padding: 1.25rem 1.5rem;
  background: none;
  overflow-x: clip;
}

.title { grid-area: title }

/* The table is centered beside the panels, and stays in the window if they're taller than that.
   views/planet.stet reads its position, and scrolls to the chart only where that's sticky. */
.table {
  position: sticky;
  inset-block: 1.25rem;
  grid-area: table;
  align-self: center;
  container-type: inline-size;
}

.title h1 { margin: 0; color: var(--brass); font-size: 1.9rem; line-height: 1.1 }
.title h1 small { display: block; color: inherit; font-size: 1.1rem; font-style: italic; font-weight: 400 }
.title p { margin: 0.5rem 0 0; color: var(--muted-foreground) }

.side { position: relative; display: flex; flex-direction: column; gap: 0.9rem; min-width: 0 }
.left { grid-area: left }
.right { grid-area: right }

.side section {
  display: grid;
  gap: 0.5rem;
  padding-top: 0.75rem;
  border-top: 1px solid rgb(226 194 124 / 0.22);
}

.side h2 {
  margin: 0;
  color: var(--brass);
  font: 600 0.78rem var(--font-sans);
  letter-spacing: 0.12em;
  text-transform: uppercase;
}

.hint { margin: 0; color: var(--muted-foreground); font-size: 0.9rem; line-height: 1.35 }

/* A hint that changes keeps its height, so the controls under it stay where they are. */
.two-lines { min-height: 2lh }

/* A row of buttons, of which one is chosen. */
.choices { display: flex; gap: 0.25rem }

.choices button {
  flex: 1 1 auto;
  flex-direction: column;
  gap: 0.15rem;
  min-width: 0;
  height: auto;
  padding: 0.4rem 0;
  border: 1px solid transparent;
  background: rgb(255 255 255 / 0.05);
  box-shadow: none;
  font-size: 0.75rem;
}

.choices button:hover { background: rgb(255 255 255 / 0.1) }
.choices button[aria-pressed="true"] { border-color: var(--brass); background: rgb(226 194 124 / 0.14); color: var(--brass) }
.choices svg { width: 2.4rem; height: 2.4rem }

/* In a narrower window the controls share one column, and the table stays in view beside them. */
@media (width < 1150px) {
  .room {
    grid-template:
      "table title" auto
      "table left" auto
      "table right" 1fr
      / minmax(0, calc(100dvh - 2.5rem)) 19rem;
  }

  .table { align-self: start }
}

@media (width < 700px), (width < 1150px) and (orientation: portrait) {
  .room {
    grid-template: "title title" "table table" "left right" 1fr / 1fr 1fr;
    padding: 1rem 0.75rem 2rem;
  }

  .table { position: relative; inset-block: 0; justify-self: center; width: min(100%, 75dvh) }
}

/* A phone on its side has no room for the title above the table. */
@media (width < 700px) and (height < 560px) {
  .room { grid-template-areas: "table table" "title title" "left right" }
  .table { order: -1 }
}

/* On a phone the controls form one list, which starts with the magnet and the planet. */
@media (width < 620px) {
  .room { display: flex; flex-direction: column; justify-content: start }
  .table { align-self: center }
  .side { display: contents }
  .side section { order: 2 }
  .side section:first-child { order: 1 }
}

/* If there's room, that list scrolls under the table, so the birds are in sight of every control. */
@media (width < 620px) and (height >= 550px) {
  .table {
    position: sticky;
    inset-block: 0.5rem auto;
    z-index: 1;
    width: min(100%, 50dvh);
  }

  /* This spans the window, and both hides the list and takes the touches that would reach it. */
  .backdrop { position: absolute; inset: -0.5rem calc(50% - 50vw); background: #10161f }

  /* Its shadow would fall on the chart. */
  .room .table .stage { box-shadow: none }

  /* The whole chart fits in the half of the window that's left. */
  .chart { max-height: calc(50dvh - 1.75rem) }

  body { background: #10161f }

  /* Whatever is scrolled into view stops just below the table. */
  :root { scroll-padding-top: calc(min(100vw - 1.5rem, 50dvh) + 1.25rem) }
}
