h3 { margin: 0 0 8px; font-size: 0.95rem; font-style: italic; font-weight: 400; }

.hand {
  display: grid;
  grid-template-columns: repeat(3, minmax(0, 1fr));
  gap: 10px;
  padding-top: 4px;
}

.hand button {
  display: grid;
  grid-template-rows: auto auto 1fr;
  gap: 3px;
  place-items: center;
  min-height: 150px;
  padding: 10px 9px;
  border: 1px solid var(--ink);
  border-radius: 8px;
  background: var(--newsprint);
  box-shadow: inset 0 0 0 3px var(--newsprint), inset 0 0 0 4px var(--hairline), 0 2px 3px #0002;
  text-align: center;
  white-space: normal;
  transition: translate 0.15s, rotate 0.15s;
}

.hand button:first-child { rotate: -2deg; }
.hand button:last-child { rotate: 2deg; }
.hand button:hover { translate: 0 -2px; }

.hand button[aria-pressed="true"] {
  rotate: 0deg;
  translate: 0 -5px;
  border-color: var(--paper);
  box-shadow: inset 0 0 0 3px var(--paper), 0 7px 10px #0003;
}

.hand :global(svg) { width: 34px; height: 34px; stroke-width: 1.3; }
.truth { font-size: 0.95rem; font-weight: 700; line-height: 1.15; text-wrap: balance; }

.claims { display: flex; border: 1px solid var(--ink); border-bottom: 0; }

.claims button {
  flex: auto;
  min-height: 38px;
  padding: 0 8px;
  border-radius: 0;
  font-size: 0.85rem;
  text-align: center;
}

.claims button + button { border-left: 1px solid var(--ink); }
.claims button:hover { background: var(--newsprint); }
.claims button[aria-pressed="true"] { background: var(--ink); color: white; --invented: white; }
.claims .lie[aria-pressed="true"] { background: var(--red-ink); }

.front-page {
  display: grid;
  grid-template-rows: auto 1fr;
  align-items: center;
  min-height: 122px;
  padding: 4px 12px;
  border: 1px solid var(--ink);
  background: var(--newsprint);
  box-shadow: 3px 3px 0 var(--hairline);
  text-align: center;
}

.nameplate {
  border-bottom: 3px double var(--paper);
  color: var(--paper-text);
  font-style: italic;
  font-weight: 700;
}

.front-page strong {
  font-weight: 700;
  line-height: 1.02;
  text-wrap: balance;
  transition: font-size 0.15s;
}

.front-page .loudness-1 { font-size: 1rem; font-style: italic; font-weight: 400; }
.loudness-2 { font-size: 1.15rem; }
.loudness-3 { font-size: 1.4rem; }
.loudness-4 { font-size: 1.45rem; text-transform: uppercase; }

.loudness-5 {
  font-family: var(--font-banner);
  font-size: 2.05rem;
  text-transform: uppercase;
}

.doorstep { display: flex; align-items: center; justify-content: space-between; gap: 8px; }
.doorstep h3 { margin: 0; }
.doorstep select { width: 8.5rem; background-color: var(--newsprint); }

.figures {
  display: flex;
  margin: 0;
  padding: 6px 0;
  border-block: 1px solid var(--hairline);
  text-align: center;
}

.figures div { flex: 1; }
.figures dt { color: var(--faded-ink); font-size: 0.82rem; white-space: nowrap; }
.figures dd { margin: 0; font-size: 1.6rem; font-weight: 700; line-height: 1.1; }

.advice { font-size: 0.92rem; line-height: 1.3; }

@media (max-height: 780px) {
  h3 { margin-bottom: 4px; }
  .hand button { min-height: 112px; padding-block: 6px; }
  .hand :global(svg) { width: 22px; height: 22px; }
  .front-page { min-height: 104px; }
  .figures { padding: 2px 0; }
}

/* What's chosen takes both of the theme's colors, since half of a pair may not show on the other. */
@media (forced-colors: active) {
  .hand button[aria-pressed="true"], .claims button.plain[aria-pressed="true"] {
    forced-color-adjust: none;
    border-color: Highlight;
    background: Highlight;
    box-shadow: none;
    color: HighlightText;
    --invented: HighlightText;
  }
}
