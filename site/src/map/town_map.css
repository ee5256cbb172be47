.map {
  position: relative;
  aspect-ratio: 960 / 600;
  outline: 2px solid var(--ink);
}

canvas {
  position: absolute;
  inset: 0;
  width: 100%;
  height: 100%;
}

#town:focus-visible { outline: 4px solid var(--bugle); }
#town:not(:focus-visible) + #map-keys { display: none; }

#map-keys {
  position: absolute;
  top: 0;
  margin: 0;
  padding: 1px 8px;
  background: var(--bugle);
  color: white;
  font-size: 0.85rem;
}

.can-pick { cursor: pointer; }

/* On a phone, the map stays in view while the desk scrolls under it. */
@media (max-width: 560px) and (min-height: 600px) {
  .map-and-caption {
    position: sticky;
    top: 0;
    z-index: 1;
    margin-inline: -12px;
    padding-bottom: 5px;
    border-bottom: 1px solid var(--hairline);
    background: var(--page);
  }
}
