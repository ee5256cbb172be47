.cover {
  display: grid;
  gap: 10px;
  place-content: center;
  min-height: 150px;
  padding: 20px;
  border-radius: 8px;
  outline: 1px solid #fffa;
  outline-offset: -6px;
  background: var(--card-back), var(--paper-text);
  color: white;
  text-align: center;
  text-wrap: balance;
}

.cover :global(h2) { color: inherit; font-size: 1.9rem; }

button { width: 100%; min-height: 44px; font-size: 1.05rem; font-weight: 700; }
