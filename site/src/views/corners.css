.corner { position: absolute; border-radius: 2rem }
.corner[aria-pressed="true"] { color: var(--brass) }
.top { top: 0 }
.bottom { bottom: 0 }
.start { left: 0 }
.finish { right: 0 }

/* A small table's corners have room for just the icons. Screen readers still get the words. */
@container (width < 38rem) {
  .corner { width: 2.75rem; height: 2.75rem; padding: 0 }
  .corner span { position: absolute; width: 1px; height: 1px; overflow: hidden; clip-path: inset(50%) }
}
