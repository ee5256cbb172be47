small { display: block; color: var(--faded-ink); font-style: italic; }
.title { color: var(--paper-text); font-weight: 700; }
