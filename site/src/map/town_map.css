.map {
  position: relative;
  aspect-ratio: 960 / 600;
  outline: 2px solid var(--ink);
}

canvas {
  position: absolute;
  inset: 0;
  width: 100%;
  height: 100%;
}
