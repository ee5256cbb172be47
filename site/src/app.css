/* The width follows the window's height, so that the map and the scores fit without scrolling. */
.page {
  max-width: max(1170px, (100dvh - 272px) * 1.6 + 450px);
  margin: 0 auto;
  padding: 8px 20px 12px;
}

header {
  display: flex;
  flex-wrap: wrap;
  align-items: center;
  justify-content: space-between;
  gap: 4px 16px;
  margin-bottom: 14px;
}

h1 {
  margin: 0;
  font-size: clamp(1.5rem, 6.6vw, 2.5rem);
  font-weight: 900;
  line-height: 1.15;
  letter-spacing: -0.02em;
}

h1 em { font-weight: 400; }

.tools { display: flex; flex-wrap: wrap; }

.dateline {
  display: flex;
  flex-basis: 100%;
  align-items: center;
  justify-content: space-between;
  border-top: 4px double var(--ink);
  border-bottom: 1px solid var(--ink);
  font-size: 0.78rem;
  letter-spacing: 0.1em;
  text-transform: uppercase;
}

ol { display: flex; margin: 0; padding: 0; list-style: none; }
li { margin: 0; padding: 2px 12px; color: var(--faded-ink); }
li[aria-current="date"] { background: var(--ink); color: var(--newsprint); font-weight: 700; }

main {
  display: grid;
  grid-template: "map desk" auto "papers desk" 1fr / minmax(0, 1fr) 390px;
  gap: 7px 22px;
}

@media (max-width: 900px) {
  .page { padding-inline: 12px; }
  main { display: flex; flex-direction: column; gap: 14px; }
  .tools button { padding-inline: 7px; }
  li:not([aria-current="date"]) { display: none; }
}

/* Without their icons, the tools fit on one line of a phone. */
@media (max-width: 460px) {
  .tools button:not(.icon) :global(svg) { display: none; }
}

@media (min-width: 901px) and (max-height: 780px) {
  h1 { font-size: 1.7rem; }
  header { margin-bottom: 10px; }
}

@media (forced-colors: active) {
  li[aria-current="date"] { forced-color-adjust: none; background: CanvasText; color: Canvas; }
}
