.clipping {
  display: flex;
  gap: 11px;
  padding: 9px;
  border: 1px solid var(--hairline);
  background: var(--newsprint);
  font-size: 0.9rem;
  line-height: 1.25;
}

.clipping:hover, .clipping:focus-within { border-color: var(--paper); }

.story-card {
  display: grid;
  flex: none;
  place-items: center;
  width: 54px;
  height: 76px;
  border-radius: 6px;
  outline: 1px solid #fffa;
  outline-offset: -4px;
  background: var(--card-back), var(--paper);
  color: white;
}

.story-card :global(svg) { width: 28px; height: 28px; stroke-width: 1.6; }

.face-up {
  align-content: center;
  gap: 4px;
  border: 2px solid var(--paper);
  background: white;
  color: var(--ink);
  font-size: 0.6rem;
  animation: turn-over 0.5s;
}

@keyframes turn-over {
  0%, 50% { background: var(--paper); color: transparent; }
  50% { scale: 0 1; }
  51% { background: white; color: var(--ink); }
}

.words { display: grid; flex: 1; align-content: start; gap: 3px; min-width: 0; }

.byline {
  display: flex;
  justify-content: space-between;
  color: var(--paper-text);
  font-size: 0.85rem;
  font-weight: 700;
}

h3 { margin: 0; font-size: 1.1rem; font-weight: 700; line-height: 1.1; }
