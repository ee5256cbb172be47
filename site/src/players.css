fieldset { display: flex; flex-flow: row wrap; gap: 4px 24px; }
legend { color: var(--paper-text); font-size: 1.15rem; font-weight: 700; }
label { min-height: 36px; align-items: center; }
