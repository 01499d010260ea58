.about { width: min(36rem, 100vw - 2rem) }
h2 { margin: 0 0 0.5rem; outline: none; color: var(--brass); font-size: 1.5rem }
h3 { margin: 1rem 0 0.2rem; color: var(--brass); font-size: 1.1rem }
p { margin: 0; color: var(--foreground); line-height: 1.5 }
p + p { margin-top: 0.5rem }
button { margin-top: 1.25rem }
