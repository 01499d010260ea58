@import "stet/look";

@palette { color: #d9b566; gray: cool }

:root {
  --font-heading: "Iowan Old Style", "Palatino Linotype", Palatino, Georgia, serif;
  --font-size: 14px;
  --brass: #e2c27c;
}

body {
  background: radial-gradient(circle at 50% 45%, #263545, #10161f 75%) fixed #10161f;
}

.room {
  display: grid;
  grid-template:
    "title table right" auto
    "left table right" 1fr
    / minmax(16rem, 19rem) minmax(0, calc(100dvh - 2.5rem)) minmax(16rem, 19rem);
  gap: 1rem 2rem;
  justify-content: center;
  min-height: 100dvh;
  padding: 1.25rem 1.5rem;
  background: none;
}

.title { grid-area: title }
.table { grid-area: table; align-self: center }

.title h1 { margin: 0; color: var(--brass); font-size: 1.9rem; line-height: 1.1 }
.title h1 small { display: block; color: inherit; font-size: 1.1rem; font-style: italic; font-weight: 400 }
.title p { margin: 0.5rem 0 0; color: var(--muted-foreground) }

.side { display: flex; flex-direction: column; gap: 1rem; min-width: 0 }
.left { grid-area: left }
.right { grid-area: right }

.side section {
  display: grid;
  gap: 0.5rem;
  padding-top: 0.75rem;
  border-top: 1px solid rgb(226 194 124 / 0.22);
}

.side h2 {
  margin: 0;
  color: var(--brass);
  font: 600 0.78rem var(--font-sans);
  letter-spacing: 0.12em;
  text-transform: uppercase;
}

.hint { margin: 0; color: var(--muted-foreground); font-size: 0.9rem; line-height: 1.35 }

/* A hint that changes keeps its height, so the controls under it stay where they are. */
.two-lines { min-height: 2lh }

/* A row of buttons, of which one is chosen. */
.choices { display: flex; gap: 0.25rem }

.choices button {
  flex: 1 1 auto;
  flex-direction: column;
  gap: 0.15rem;
  min-width: 0;
  height: auto;
  padding: 0.4rem 0;
  border: 1px solid transparent;
  background: rgb(255 255 255 / 0.05);
  box-shadow: none;
  font-size: 0.78rem;
}

.choices button:hover { background: rgb(255 255 255 / 0.1) }
.choices button[aria-pressed="true"] { border-color: var(--brass); background: rgb(226 194 124 / 0.14); color: var(--brass) }
.choices svg { width: 2.4rem; height: 2.4rem }

.buttons { display: flex; gap: 0.3rem }
.buttons button { flex: 1 1 auto }
