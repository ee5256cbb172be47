.desk { grid-area: desk; display: flex; flex-direction: column; gap: 11px; }
.desk :global(p) { margin: 0; }
.desk :global(footer) { display: flex; gap: 8px; margin-top: auto; }
