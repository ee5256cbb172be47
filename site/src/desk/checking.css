.evidence { display: flex; align-items: center; justify-content: space-between; gap: 10px; }
button { flex: none; font-weight: 700; }
