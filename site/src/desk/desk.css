.desk { grid-area: desk; display: flex; flex-direction: column; gap: 11px; line-height: 1.35; }
.desk :global(p) { margin: 0; }

.desk :global(footer) {
  position: sticky;
  bottom: 6px;
  display: flex;
  gap: 8px;
  margin-top: auto;
  background: var(--page);
  box-shadow: 0 0 0 6px var(--page);
}

.desk :global(.pile) { display: grid; align-content: start; gap: 8px; }

@media (min-width: 901px) {
  .desk :global(.pile) { flex: 1 1 0; min-height: 340px; overflow-y: auto; }
}

@media (max-height: 780px) {
  .desk { gap: 7px; }
}
