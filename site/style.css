@import "stet/look";

@palette { color: #d9b566; gray: cool }

:root {
  --font-heading: "Iowan Old Style", "Palatino Linotype", Palatino, Georgia, serif;
  --font-size: 14px;
  --brass: #e2c27c;
}

body {
  background: radial-gradient(circle at 50% 45%, #263545, #10161f 75%) fixed #10161f;
}

.room {
  display: grid;
  grid-template:
    "title table right" auto
    "left table right" 1fr
    / minmax(16rem, 19rem) minmax(0, calc(100dvh - 2.5rem)) minmax(16rem, 19rem);
  gap: 1rem 2rem;
  justify-content: center;
  min-height: 100dvh;
  padding: 1.25rem 1.5rem;
  background: none;
}

.title { grid-area: title }
.table { grid-area: table; align-self: center }

.title h1 { margin: 0; color: var(--brass); font-size: 1.9rem; line-height: 1.1 }
.title h1 small { display: block; color: inherit; font-size: 1.1rem; font-style: italic; font-weight: 400 }
.title p { margin: 0.5rem 0 0; color: var(--muted-foreground) }
