.outcome {
  display: grid;
  gap: 8px;
  padding: 8px 14px 14px;
  border: 1px solid var(--ink);
  background: var(--newsprint);
  box-shadow: 3px 3px 0 var(--hairline);
  text-align: center;
  text-wrap: balance;
}

.outcome :global(h2) {
  font-family: var(--font-banner);
  font-size: 2.6rem;
  line-height: 1;
  text-transform: uppercase;
}

.kicker {
  border-bottom: 3px double var(--ink);
  font-size: 0.8rem;
  letter-spacing: 0.2em;
  text-transform: uppercase;
}

.burner { font-style: italic; }

.ranking {
  display: grid;
  gap: 8px;
  margin: 4px 0;
  padding: 0;
  list-style: none;
  font-size: 0.92rem;
}

.ranking li {
  margin: 0;
  padding-left: 10px;
  text-wrap: pretty;
  border-left: 4px solid var(--paper);
}

.ranking b { display: block; color: var(--paper-text); font-size: 1.05rem; }

button { min-height: 44px; font-weight: 700; }
footer button { flex: 1; }
