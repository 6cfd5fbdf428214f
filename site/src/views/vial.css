.vial {
  position: relative;
  display: inline-grid;
  flex: none;
  place-items: center;
  width: var(--vial, 2rem);
  height: var(--vial, 2rem);
  border-radius: 50%;
  font: 700 calc(var(--vial, 2rem) * 0.34) / 1 var(--font-sans);
  vertical-align: middle;
  background-image: radial-gradient(circle at 32% 24%, #fff5, transparent 48%);
  box-shadow: inset 0 0 0 0.16em #fff6, 0 0 0 1px #0003, 0 0.12em 0.25em #0004;
  print-color-adjust: exact;
}

.hole { background: var(--hole); box-shadow: inset 0 0.15em 0.35em #0004; }
.blank { background-color: #eaf6fa; color: #2f7590; }
.blank :global(svg) { width: 1.3em; height: 1.3em; }
.sample { color: #fff; }
.sample.pale { color: #1d1712; }

/* A standard has a dark cap in a brass collar, so that no pigment can be mistaken for one. */
.standard {
  border-radius: 30%;
  background-color: #2b2723;
  color: #f6e3b0;
  font-size: calc(var(--vial, 2rem) * 0.44);
  font-family: var(--font-heading);
  box-shadow: inset 0 0 0 0.14em var(--brass), 0 0.1em 0.2em #0005;
  scale: 0.92;
}

.strong::after, .faint::after {
  position: absolute;
  bottom: 0.45em;
  font-size: 0.55em;
}
.strong::after { content: "▲"; }
.faint::after { content: "▽"; }
