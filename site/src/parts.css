.stars { white-space: nowrap; }
.invented { color: var(--invented, var(--red-ink)); }

h2 { margin: 0; font-size: 1.4rem; font-weight: 700; line-height: 1.1; outline: none; }
