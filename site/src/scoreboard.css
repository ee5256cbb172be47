.papers {
  grid-area: papers;
  display: grid;
  grid-template-columns: repeat(auto-fit, minmax(190px, 1fr));
  align-content: start;
  gap: 10px;
  margin-inline: -2px;
}

.paper {
  display: grid;
  gap: 5px;
  padding: 5px 10px 10px;
  border: 1px solid var(--hairline);
  border-top: 5px solid var(--paper);
  background: var(--newsprint);
}

header { display: flex; align-items: center; justify-content: space-between; }
h2 { margin: 0; color: var(--paper-text); font-size: 1.15rem; font-weight: 700; line-height: 1.1; }

h2 small {
  display: block;
  color: var(--faded-ink);
  font-size: 0.8rem;
  font-style: italic;
  font-weight: 400;
}

.has-turn { outline: 2px solid var(--paper); }
.turn { padding: 0 6px; background: var(--paper-text); color: white; font-style: normal; }

.score { font-size: 2rem; font-weight: 700; line-height: 1; }

ul {
  display: flex;
  flex-wrap: wrap;
  justify-content: space-between;
  margin: 0;
  padding: 0;
  list-style: none;
}

li { display: flex; align-items: center; gap: 3px; margin: 0; font-size: 0.82rem; }
li :global(svg) { width: 13px; height: 13px; }

.printed {
  container-type: inline-size;
  display: grid;
  grid-template-columns: repeat(6, minmax(0, 1fr));
  gap: 5px;
}

.printed > * {
  display: flex;
  flex-direction: column;
  align-items: center;
  justify-content: center;
  gap: 0;
  height: 46px;
  padding: 0;
  border-radius: 4px;
}

.slot { border: 1px dashed var(--hairline); color: var(--faded-ink); font-size: 0.7rem; }

button {
  position: relative;
  border: 1.5px solid var(--paper-text);
  background: var(--card-back), var(--paper-text);
  color: white;
  font-size: 1.1rem;
  font-weight: 700;
  animation: lay-down 0.35s;
}

button small { color: inherit; font-size: 0.7rem; }
.claim { display: flex; align-items: center; gap: 1px; }

/* This shrinks with the cards, which are narrowest where two papers only just fit side by side. */
.was {
  font-size: min(0.7rem, 5.3cqi);
  font-weight: 400;
  line-height: 1;
  white-space: nowrap;
}

.cleared { border-color: currentColor; background: #e9f3e2; color: var(--green-ink); }
.exposed { border-color: var(--ink); background: var(--ink); color: #ffb09c; }

/* The white band sets the red apart from every paper's color, and above all the Comet's. */
.red-corner {
  position: absolute;
  top: -1px;
  right: -1px;
  width: min(19px, 55%);
  aspect-ratio: 1;
  border-top-right-radius: 4px;
  background: linear-gradient(to bottom left, #f01000 38%, white 40% 50%, transparent 52%);
}

@keyframes lay-down { from { opacity: 0; translate: 0 -14px; rotate: -12deg; } }

/* These colors carry meaning, so they outlast a high-contrast theme, as the map's own do. */
@media (forced-colors: active) {
  .red-corner, .paper { forced-color-adjust: none; }
  .paper > * { forced-color-adjust: auto; }

  .paper {
    padding-top: 2px;
    border-color: var(--paper) CanvasText CanvasText;
    border-top-width: 10px;
    outline-color: CanvasText;
    background: Canvas;
    color: CanvasText;
  }
}
