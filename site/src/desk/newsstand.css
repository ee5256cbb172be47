.clipping {
  display: flex;
  gap: 11px;
  padding: 9px;
  border: 1px solid var(--hairline);
  background: var(--newsprint);
  font-size: 0.9rem;
  line-height: 1.25;
}

.clipping:hover, .clipping:focus-within { border-color: var(--paper); }

.back {
  display: grid;
  flex: none;
  place-items: center;
  width: 54px;
  height: 76px;
  border-radius: 6px;
  outline: 1px solid #fffa;
  outline-offset: -4px;
  background: var(--card-back), var(--paper);
  color: white;
}

.words { display: grid; flex: 1; align-content: start; gap: 3px; min-width: 0; }
.byline { display: flex; justify-content: space-between; color: var(--paper-text); font-size: 0.85rem; font-weight: 700; }
h3 { margin: 0; font-size: 1.1rem; font-weight: 700; line-height: 1.1; }
