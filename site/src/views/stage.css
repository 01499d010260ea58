.stage {
  position: relative;
  aspect-ratio: 1;
  border-radius: 50%;
  background: #f3ecdc;
  cursor: crosshair;
  touch-action: none;
  user-select: none;
  -webkit-user-select: none;
  box-shadow: 0 1.5rem 4rem rgb(0 0 0 / 0.55);
}

/* Each drawing is a layer of its own, so that one which moves doesn't repaint the others. */
.stage > svg {
  position: absolute;
  inset: 0;
  width: 100%;
  height: 100%;
  will-change: transform;
  pointer-events: none;
}
