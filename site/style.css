@import "stet/look";

@palette { color: #2160c4; gray: warm; buttons: ink }

:root {
  --ink: #29231e;
  --faded-ink: #665c50;
  --newsprint: #fffaf0;
  --hairline: #cdc2aa;
  --red-ink: #b3261e;
  --green-ink: #23693c;
  --bugle: #2160c4;
  --radius: 3px;
  --font-sans: Georgia, "Times New Roman", serif;
  --font-heading: Georgia, "Times New Roman", serif;
  --font-size: 16px;
}

html, body, .page { background: #f5eedd; color: var(--ink); }
body { font-variant-numeric: lining-nums; }

.true { color: var(--green-ink); }
.false { color: var(--red-ink); }
