.caption {
  display: flex;
  flex-wrap: wrap;
  justify-content: center;
  gap: 0 24px;
  margin: 7px 0 0;
  color: var(--faded-ink);
  font-size: 0.85rem;
  line-height: 1.25;
  text-align: center;
}

.caption :global(svg) { display: inline; width: 13px; height: 13px; vertical-align: -1px; }
b { color: var(--ink); }
