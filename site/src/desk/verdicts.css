.finding { padding-block: 5px; }

.stamp {
  display: inline-block;
  margin-right: 6px;
  padding: 1px 7px;
  border: 4px double currentColor;
  border-radius: 4px;
  font-family: "Courier New", monospace;
  font-size: 1.05rem;
  font-weight: 700;
  letter-spacing: 0.06em;
  text-transform: uppercase;
  rotate: -4deg;
  animation: stamp 0.22s 0.45s backwards ease-in;
}

.earlier {
  padding-top: 6px;
  border-top: 1px solid var(--hairline);
  color: var(--faded-ink);
  font-size: 0.9rem;
}

@keyframes stamp { from { opacity: 0; scale: 3; } }
