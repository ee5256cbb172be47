.evidence { display: flex; align-items: center; justify-content: space-between; gap: 10px; }
button { flex: none; border: 1px solid var(--ink); background: none; font-weight: 700; }
button:hover:enabled { background: var(--ink); color: white; }
