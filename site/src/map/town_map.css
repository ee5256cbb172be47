.map {
  position: relative;
  aspect-ratio: 960 / 600;
  outline: 2px solid var(--ink);
}

canvas {
  position: absolute;
  inset: 0;
  width: 100%;
  height: 100%;
}

.can-pick { cursor: pointer; }

/* On a phone, the map stays in view while the desk scrolls under it. */
@media (max-width: 560px) and (min-height: 600px) {
  .map-and-caption {
    position: sticky;
    top: 0;
    z-index: 1;
    margin-inline: -12px;
    padding-bottom: 5px;
    border-bottom: 1px solid var(--hairline);
    background: var(--page);
  }
}
