@import "stet/look";

@palette { color: #2160c4; gray: warm; buttons: ink }

:root {
  --ink: #29231e;
  --faded-ink: #665c50;
  --newsprint: #fffaf0;
  --page: #f5eedd;
  --hairline: #cdc2aa;
  --red-ink: #b3261e;
  --green-ink: #23693c;
  --bugle: #2160c4;
  --card-back: repeating-linear-gradient(45deg, #fff2 0 1px, transparent 1px 6px),
    repeating-linear-gradient(-45deg, #fff2 0 1px, transparent 1px 6px);
  --radius: 3px;
  --font-sans: Georgia, "Times New Roman", serif;
  --font-heading: Georgia, "Times New Roman", serif;
  --font-banner: Impact, "Arial Narrow", "Liberation Sans Narrow", sans-serif;
  --font-size: 16px;
}

html, body, .page { background: var(--page); color: var(--ink); }
body { font-variant-numeric: lining-nums; }

.outlined { border: 1px solid var(--ink); background: none; }
.outlined:hover:enabled { background: var(--ink); color: white; }

dialog {
  --row-background: var(--newsprint);
  --background: var(--newsprint);
  --card: var(--newsprint);
  --popover: var(--newsprint);
  border: 2px solid var(--ink);
  background: var(--newsprint);
  color: var(--ink);
}

dialog.wide { width: min(58rem, 100vw - 24px); max-width: none; }
dialog > header { display: flex; align-items: center; justify-content: space-between; gap: 12px; }
dialog > header h2 { margin: 0; font-size: 1.6rem; font-weight: 700; }

/* In its usual corner, a toast would cover the desk's main button. */
.toasts { --toasts-inset: 3.5rem 1rem auto auto; }

.true { color: var(--green-ink); }
.false { color: var(--red-ink); }

/* The map has the same three colors, in src/rules/paper.stet. */
.bugle { --paper: var(--bugle); --paper-text: #1c54ad; }
.comet { --paper: #cc2f62; --paper-text: #b52354; }
.lantern { --paper: #e0a010; --paper-text: #946200; }

@media (prefers-reduced-motion: reduce) {
  * { animation: none !important; transition: none !important; }
}

/* These keep whatever has the focus out from under the desk's main button, and a phone's map. */
html { scroll-padding-bottom: 60px; }

@media (max-width: 560px) and (min-height: 600px) {
  html { scroll-padding-top: calc(62.5vw + 70px); }
}
