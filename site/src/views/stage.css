.stage {
  position: relative;
  aspect-ratio: 1;
  border-radius: 50%;
  background: #f3ecdc;
  cursor: crosshair;
  touch-action: none;
  user-select: none;
  -webkit-user-select: none;
  box-shadow: 0 1.5rem 4rem rgb(0 0 0 / 0.55);
}

/* Each drawing is a layer of its own, so that one which moves doesn't repaint the others. */
.stage > svg {
  position: absolute;
  inset: 0;
  width: 100%;
  height: 100%;
  will-change: transform;
  pointer-events: none;
}

/* The side that the planet's field points to lights up. */
.glow { position: absolute; inset: 0; border-radius: 50%; will-change: opacity; pointer-events: none }
.glow.north { box-shadow: 2.2rem 0 2.4rem -1.2rem #ff7a5c }
.glow.south { box-shadow: -2.2rem 0 2.4rem -1.2rem #35b6ff }

.ring { fill: #fffaf0; stroke: #a87a24; stroke-width: 3.5 }
