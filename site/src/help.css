.lead { font-size: 1.15rem; font-style: italic; }

.rules {
  display: grid;
  grid-template-columns: repeat(auto-fit, minmax(14rem, 1fr));
  gap: 20px 26px;
}

h3 {
  margin: 0 0 4px;
  padding-top: 6px;
  border-top: 3px double var(--ink);
  font-size: 1.1rem;
  font-weight: 700;
}

.rules p { margin: 0; font-size: 0.95rem; line-height: 1.4; }

.deck { display: flex; flex-wrap: wrap; gap: 5px; margin-block: 8px; font-size: 0.8rem; }
.deck :global(.stars) { padding: 3px 7px; border: 1px solid var(--ink); border-radius: 4px; }
